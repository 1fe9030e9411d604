import random
import ./pattern { Cell, Pattern }
import ./samples { glider, packed }

fn untrimmed(pattern: Pattern) -> Frame {
  var frame = Frame {}
  for cell in pattern.cells { frame.rows[cell.y] |= Row.only(cell.x).folded() }
  frame
}

test "trimming moves any pattern into the corner, unless it's empty or too large" (seed: u32) {
  var rng = random.new(seed)
  (width, height) = (rng.between(1, 64), rng.between(1, 64))
  pattern = Pattern(List.filled_by(rng.below(40), _ => {
    Cell { y: 63 - rng.below(height), x: 63 - rng.below(width) }
  })).moved(Cell { y: -rng.below(65 - height), x: -rng.below(65 - width) })

  bounds = pattern.bounds()
  var frame = untrimmed(pattern)
  margin = frame.trim(64)
  if not (1 <= max(bounds.width, bounds.height) <= 62) {
    expect margin is none
    return
  }

  expect margin == Margin { left: bounds.corner.x, top: bounds.corner.y }
  expect (frame.width, frame.height) == (bounds.width, bounds.height)
  expect frame.shape() == packed(pattern)
  expect frame.rows[frame.height..frame.height.round_up(8)].all(row => row == 0)
}

test "rows past the count are ignored" {
  var frame = untrimmed(Pattern.union([glider, glider.moved(Cell { y: each(4, 9, 60), x: 0 })]))
  expect frame.trim(4) == Margin { left: 0, top: 0 }
  expect frame.shape() == packed(glider)
}

test "a Shape is at most 62 cells each way" {
  (length, is_tall) = (each(62, 63, 64), each(false, true))
  far = if is_tall { Cell { y: length - 1, x: 0 } } else { Cell { y: 0, x: length - 1 } }
  var frame = untrimmed(Pattern([Cell { y: 0, x: 0 }, far]))
  expect (frame.trim(64) is none) == (length > 62)
}
