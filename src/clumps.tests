import random
import ./pattern { Cell, Orientation, Pattern }
import ./samples { block, drawn, glider, packed, stirring, world_of }
import ./shape { Shape }

fn all_clumps(pattern: Pattern) -> List<Shape> { stirring(world_of(pattern), World()) }

test "a clump comes out whole, even across the edges or the middle" {
  place = Cell { y: each(-2, -1, 0, 50), x: each(-2, -1, 0, 62, 63, 64) }
  expect all_clumps(glider.moved(place)) == [packed(glider)]
}

test "a gap of one cell joins, and a gap of two separates" {
  expect all_clumps(drawn(each("o.o", "o//o", "o//..o", "..o//o"))).size == 1
  expect all_clumps(drawn(each("o..o", "o///o", "o//...o"))).size == 2
}

test "a clump that hasn't changed is left out, and one that has is kept whole" {
  far_block = block.moved(Cell { y: 1, x: 20 })
  now = world_of(Pattern.union([glider, far_block]))
  earlier = world_of(Pattern.union([drawn(".o./..o/oo."), far_block]))
  expect stirring(now, earlier) == [packed(glider)]
}

test "a clump over 62 cells across is left out" {
  length = each(62, 63, 64, 65, 127, 128)
  line = drawn("o".repeat(length)).oriented(each(Orientation.all)).moved(Cell { y: 100, x: 100 })
  expect all_clumps(line).size == Int(length == 62)
}

test "a clump comes out whole, wherever it falls in a window or beyond one" {
  (width, height) = (each(3, 29, 30, 31, 32, 62), each(3, 11, 18, 19, 34, 42, 43, 62))
  corner = Pattern.union([drawn("o".repeat(width)), drawn("o/".repeat(height))])
  for way in [Orientation.unchanged, :half_turn] {
    for y in 123..131 {
      placed = corner.oriented(way).moved(Cell { y, x: 13 * y })
      expect all_clumps(placed) == [packed(placed)]

      // Now the only cell that's stirring is the last.
      all_but_last = Pattern(placed.cells[..placed.population() - 1])
      expect stirring(world_of(placed), world_of(all_but_last)) == [packed(placed)]
    }
  }
}

test "so does a dotted line, which can step over a window's outermost cells" {
  line = drawn("o.".repeat(each(8, 17, 18, 22, 31))).oriented(each(:unchanged, :mirror_diagonal))
  for offset in 120..128 {
    placed = line.moved(Cell { y: offset, x: offset })
    for seed in placed.cells {
      all_but_seed = Pattern(placed.cells.filter(cell => cell != seed))
      expect stirring(world_of(placed), world_of(all_but_seed)) == [packed(placed)]
    }
  }
}

// The plain version follows one cell at a time, and doesn't wrap the positions that it keeps.
fn plain_clumps(pattern: Pattern) -> List<Pattern> {
  var left = Set.of(pattern.cells), found = List<Pattern>()
  for first in pattern.cells {
    if not left.has(first) { continue }
    left.swap_remove(first)
    var cells: List<Cell> = [first], done = 0
    while done < cells.size {
      for i in 0..25 {
        near = cells[done].plus(Cell { y: i / 5 - 2, x: i % 5 - 2 })
        in_world = Cell { y: near.y.floor_mod(128), x: near.x.floor_mod(128) }
        if left.has(in_world) {
          left.swap_remove(in_world)
          cells.push(near)
        }
      }

      done += 1
    }

    clump = Pattern(cells)
    if max(clump.bounds().width, clump.bounds().height) <= 62 { found.push(clump) }
  }

  found
}

test "the clumps are those of a plain search" (seed: u32) {
  set_time_limit(120s)
  var rng = random.new(seed)

  // Toward the top of this range, clumps grow long and winding, and then circle the world.
  scattered =
    Pattern(List.filled_by(rng.below(4000), _ => Cell { y: rng.below(128), x: rng.below(128) }))
  expect all_clumps(scattered).map(shape => shape.rows).sorted()
    == plain_clumps(scattered).map(clump => packed(clump).rows).sorted()
}

test "a clump is only left out if the very same one was there before" (seed: u32) {
  set_time_limit(120s)
  var rng = random.new(seed)
  cells = List.filled_by(rng.below(2000), _ => Cell { y: rng.below(128), x: rng.below(128) })

  // Some of the cells have been born since, and some have died.
  now = Pattern(cells[cells.size / 10..])
  earlier = Pattern(cells[..cells.size - cells.size / 10])
  before = Set.of(plain_clumps(earlier))
  expect stirring(world_of(now), world_of(earlier)).map(shape => shape.rows).sorted()
    == plain_clumps(now).filter(one => not before.has(one)).map(one => packed(one).rows).sorted()
}
