import random
import ./samples { drawn, evolved, glider, life, packed, seeds }

fn is_escaping(pattern: Pattern, rule: Rule) -> Bool {
  Escape.under(rule).is_under_way(Frame.of(packed(pattern)))
}

test "each kind of escape has its own rules" {
  (notation, escape) = each(
    ("B2/S", Escape.fronts),
    ("B2345678/S012345678", Escape.fronts),
    ("B12/S", Escape.nothing_known),
    ("B3/S23", Escape.glider),
    ("B3678/S023678", Escape.glider),
    ("B3/S235", Escape.nothing_known),
    ("B3/S234", Escape.nothing_known),
    ("B3/S123", Escape.nothing_known),
    ("B34/S23", Escape.nothing_known),
    ("B35/S23", Escape.nothing_known),
  )

  expect Escape.under(Rule.parse(notation)) == escape
}

// Counts the sides on which the outermost row has a lone pair.
fn plain_fronts(pattern: Pattern) -> Int {
  [Orientation.unchanged, :quarter_turn, :half_turn, :three_quarter_turn].count(way => {
    turned = pattern.oriented(way).at_origin()
    turned.cells.any(cell => {
      [-2, -1, 0, 1, 2, 3].all(dx => turned.has(Cell { y: 0, x: cell.x + dx }) == (0 <= dx <= 1))
    })
  })
}

test "fronts are found as a plain search finds them, and they last" (any_rule: Rule, seed: u32) {
  rule = Rule { ..any_rule, birth: (any_rule.birth & 0b1_1111_1000) | 0b100 }
  var rng = random.new(seed)
  (width, height) = (rng.between(2, 61), rng.between(2, 61))
  var cells = List<Cell>()
  for _ in 0..rng.between(1, 20) {
    (x, y) = (rng.below(width - 1), rng.below(height - 1))
    (top, left) = (rng.below(2) * (height - 1), rng.below(2) * (width - 1))
    cells.extend([Cell { y: top, x }, Cell { y: top, x: x + 1 }][..rng.below(3)])
    cells.extend([Cell { y, x: left }, Cell { y: y + 1, x: left }][..rng.between(1, 2)])
  }

  pattern = Pattern(cells)
  expect is_escaping(pattern, rule) == (plain_fronts(pattern) >= 2)
  expect plain_fronts(pattern.next(rule)) >= plain_fronts(pattern)
}

test "a traveler at the speed of light has only one front" {
  expect not is_escaping(samples.moon.oriented(each(Orientation.all)), seeds)
}

test "a glider escapes just if it's heading away with a head start" {
  (way, phase) = (each(Orientation.all), each(0..4))
  ship = evolved(glider, life, phase).at_origin()
  expect not is_escaping(ship.oriented(way), life)
  for y in -11..=11 {
    for x in -11..=11 {
      if -3 < y < 5 and -3 < x < 5 { continue }
      both = Pattern.union([ship, Pattern([Cell { y, x }])])
      expect is_escaping(both.oriented(way), life) == (x + y <= -8)
    }
  }
}

test "whatever is behind an escaping glider never comes within its reach" (seed: u32, phase: u8) {
  set_time_limit(120s)
  var rng = random.new(seed)
  rule = Rule {
    birth: life.birth | u16(rng.below(8) << 6),
    survival: life.survival | u16(rng.below(8) << 6) | u16(rng.below(2)),
  }

  var ship = evolved(glider, life, phase % 4).at_origin()
  var rest = Pattern(List.filled_by(30, _ => {
    x = rng.between(-8, 2)
    Cell { y: -8 - x - rng.below(4), x }
  }))

  for _ in 0..16 {
    (ship, rest) = (ship.next(rule), rest.next(rule))
    rear = ship.cells.map(cell => cell.x + cell.y).min() else panic("it flies")
    expect rest.cells.all(cell => cell.x + cell.y <= rear - 7)
  }

  expect ship.at_origin() == evolved(glider, life, phase % 4).at_origin()
}
