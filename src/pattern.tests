import ./samples { blinker, block, drawn, evolved, glider, life, moon, seeds }

test "well-known patterns do what they're known for" {
  expect block.next(life) == block
  expect blinker.next(life) == drawn("o/o/o").moved(Cell { y: -1, x: 1 })
  expect evolved(glider, life, 4) == glider.moved(Cell { y: 1, x: 1 })
  expect moon.next(seeds) == moon.moved(Cell { y: 0, x: 1 })
  expect drawn("oo").next(life).population() == 0
}

test "each cell follows the rule" (any_rule: Rule, bits: u64) {
  rule = samples.huntable(any_rule)
  before = samples.from_bits(bits)
  var expected = List<Cell>()
  for y in -2..10 {
    for x in -2..10 {
      neighbors = before.cells.count(cell => max((cell.x - x).abs(), (cell.y - y).abs()) == 1)
      if rule.lives(before.cells.has(Cell { y, x }), neighbors) { expected.push(Cell { y, x }) }
    }
  }

  expect before.next(rule).cells == expected
}

test "a lopsided pattern has eight different orientations" {
  expect Set.of(Orientation.all.map(way => glider.oriented(way).at_origin())).size == 8
  expect drawn("ooo/o..").oriented(:quarter_turn).at_origin() == drawn("oo/.o/.o")
}

test "bounds fit tightly" {
  expect drawn("/...o/..o..o").bounds()
    == Bounds { corner: Cell { y: 1, x: 2 }, width: 4, height: 2 }
  expect drawn("").bounds().width == 0
}
