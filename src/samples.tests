// Well-known rules and patterns, for the tests to share.
import ./circuit { Circuit }
import ./clumps { Reach }
import ./flock
import ./frame { Frame }
import ./pattern { Cell, Pattern }
import ./row { Row }
import ./rule { Rule }
import ./shape { Shape }
import ./species { Species }
import ./world { World }

pub const life = Rule { birth: 0b1000, survival: 0b1100 }
pub const seeds = Rule { birth: 0b100, survival: 0 }

// In Life, the glider heads southeast and the other two spaceships head east.
pub const glider = drawn(".o./..o/ooo")
pub const lightweight = drawn("o..o./....o/o...o/.oooo")
pub const heavyweight = drawn("..oo.../o....o./......o/o.....o/.oooooo")
pub const block = drawn("oo/oo")
pub const blinker = drawn("ooo")
pub const r_pentomino = drawn(".oo/oo./.o.")

// In Life, two lightweight spaceships escort this west, with a period of 12.
pub const schick_engine = drawn(
  ".o..o/o/o...o/oooo.........oo/......ooo.....oo/......oo.oo......ooo/"
    + "......ooo.....oo/oooo.........oo/o...o/o/.o..o"
)

// In Seeds, this moves one cell east in every generation.
pub const moon = drawn("o./.o/.o/o.")

// Under its rule, this takes 5,648 generations to move one cell south.
pub const slow_rule = Rule { birth: 0b1011_1000, survival: 0b1_0111_0000 }

pub const slow_ship = drawn(
  "....o..o/....oooo/..oooooooo/..oo.oo.oo/o.o.o..o.o.o/oo.oooooo.oo/o.ooo..ooo.o/"
    + "ooo.oooo.ooo/oo.oooooo.oo/.ooo....ooo/.ooo....ooo/...oo..oo/...o....o/.....oo"
)

// Reads a drawing in which o is a live cell and a slash ends a row.
pub fn drawn(drawing: Str) -> Pattern {
  var cells = List<Cell>()
  for y, row in drawing.split('/').list() {
    for x, symbol in row.bytes {
      if symbol == 'o' { cells.push(Cell { y, x }) }
    }
  }

  Pattern(cells)
}

pub fn evolved(take pattern: Pattern, rule: Rule, generations: Int) -> Pattern {
  for _ in 0..generations { pattern = pattern.next(rule) }
  pattern
}

// The verdict of a trial that takes no shortcuts.
pub fn plain_period(start: Pattern, rule: Rule, max_period: Int) -> Int? {
  var now = copy start
  for period in 1..=max_period {
    now = now.next(rule)
    bounds = now.bounds()
    if max(bounds.width, bounds.height) > 62 { return none }
    if now.at_origin() == start.at_origin() {
      return if now == start { none } else { period }
    }
  }

  none
}

pub fn species_of(ship: Pattern, rule: Rule = life, max_period: Int = 4) -> Species {
  Species.identify(ship, rule, max_period) else panic("it travels")
}

// Returns the species of each creature in a pattern. It's empty if the pattern doesn't travel.
pub fn members(seen: Pattern, rule: Rule, max_period: Int) -> List<Species> {
  flock.split(Species.identify(seen, rule, max_period) else return [])
}

// Makes a generated rule into one that can be hunted, by taking away birth on 0 neighbors.
pub fn huntable(rule: Rule) -> Rule { Rule { ..rule, birth: rule.birth & 0b1_1111_1110 } }

// Makes a pattern of up to 8 by 8 cells from a generated number.
pub fn from_bits(bits: u64) -> Pattern {
  var cells = List<Cell>()
  for i in 0..64 {
    if (bits >> i) & 1 == 1 { cells.push(Cell { y: i / 8, x: i % 8 }) }
  }

  Pattern(cells)
}

pub fn packed(pattern: Pattern) -> Shape {
  var rows = List.filled(pattern.bounds().height, u64(0))
  for cell in pattern.at_origin().cells { rows[cell.y] |= Row.only(cell.x).folded() }
  Shape { rows }
}

pub fn world_of(pattern: Pattern) -> World {
  var world = World()
  for cell in pattern.cells {
    world.set_alive(cell.x.floor_mod(128), cell.y.floor_mod(128))
  }

  world
}

pub fn cells_of(world: World) -> Pattern {
  var cells = List<Cell>()
  for y in 0..128 {
    row = world.row(y)
    for x in 0..row.width() {
      word = if x % 2 == 0 { row.even } else { row.odd }
      if (word >> (x / 2)) & 1 == 1 { cells.push(Cell { y, x }) }
    }
  }

  Pattern(cells)
}

// Returns the clumps that a census is given, or else its wide groups of several clumps.
pub fn stirring(now: World, earlier: World, reach: Reach = :clump) -> List<Shape> {
  var found = List<Shape>(), frame = Frame {}
  clumps.each_stirring(now, earlier, false, edit frame, (shape, least) => {
    if least == reach { found.push(shape.shape()) }
  })

  found
}

// Returns each set of a world's cells that's linked by steps of at most `max_step` each way, if it
// fits in 62 by 62. It follows one cell at a time, and doesn't wrap the positions that it keeps.
pub fn plain_groups(pattern: Pattern, max_step: Int) -> List<Pattern> {
  var left = List.filled(128 * 128, false), found = List<Pattern>()
  for cell in pattern.cells { left[cell.y * 128 + cell.x] = true }
  for first in pattern.cells {
    if not replace(edit left[first.y * 128 + first.x], false) { continue }
    var cells: List<Cell> = [first], done = 0
    while done < cells.size {
      from = cells[done]
      for y in from.y - max_step..=from.y + max_step {
        for x in from.x - max_step..=from.x + max_step {
          if replace(edit left[(y & 127) * 128 + (x & 127)], false) { cells.push(Cell { y, x }) }
        }
      }

      done += 1
    }

    group = Pattern(cells)
    if max(group.bounds().width, group.bounds().height) <= 62 { found.push(group) }
  }

  found
}

// Brings each cell around the edges and into the world.
pub fn wrapped(pattern: Pattern) -> Pattern {
  Pattern(pattern.cells.map(cell => Cell { y: cell.y.floor_mod(128), x: cell.x.floor_mod(128) }))
}

pub fn advanced(before: World, rule: Rule, generations: Size) -> World {
  var after = World(), scratch = World()
  after.succeed(before, Circuit(rule), generations, edit scratch)
  after
}
