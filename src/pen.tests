import random
import ./pattern { Cell, Orientation, Pattern }
import ./rule { Rule }
import ./samples { drawn, glider, life, packed }

test "spaceships travel, in every direction" {
  way = each(Orientation.all)
  ship = each(glider, samples.heavyweight).oriented(way)
  expect travel_period(packed(ship), Circuit(life), 4) == 4
  expect travel_period(packed(ship), Circuit(life), 3) is none
  expect travel_period(packed(samples.moon.oriented(way)), Circuit(samples.seeds), 9) == 1
}

test "nothing else does" {
  becomes_glider = drawn(".o...o/..o/ooo")
  other = each(samples.block, samples.blinker, samples.r_pentomino, drawn("o"), becomes_glider)
  expect travel_period(packed(other), Circuit(life), Int.max_value()) is none
}

test "a traveler may be 62 cells across in any phase, but no more" {
  way = each(Orientation.all)
  for (lag, expected) in [(0, 4), (2, 0)] {
    companion = samples.evolved(glider, life, lag).at_origin().moved(Cell { y: 0, x: 59 })
    pair = Pattern.union([glider, companion]).oriented(way)
    widest = [0, 1, 2, 3].map(age => {
      bounds = samples.evolved(pair, life, age).bounds()
      max(bounds.width, bounds.height)
    })

    expect (widest.max() == 62) == (expected == 4)
    expect (travel_period(packed(pair), Circuit(life), 9) else 0) == expected
  }
}

test "each generation in the pen matches a plain simulation" (any_rule: Rule, seed: u32) {
  set_time_limit(120s)
  rule = samples.huntable(any_rule)
  var rng = random.new(seed)
  var plain = samples.from_bits(rng.next() | 1)
  var pen = Pen(packed(plain)), scratch: Scratch = [u64.max_value(); 128]
  for _ in 0..40 {
    plain = plain.next(rule)
    bounds = plain.bounds()
    fits = 1 <= max(bounds.width, bounds.height) <= 62
    expect pen.advance(Circuit(rule), edit scratch) == fits
    if not fits { return }
    expect pen == Pen { ..Pen(packed(plain)), x: bounds.corner.x, y: bounds.corner.y }
    expect packed(plain).unpacked() == plain.at_origin()
  }
}
