import random
import ./pattern { Cell, Orientation, Pattern }
import ./samples { block, drawn, glider, packed, plain_groups, stirring, world_of, wrapped }
import ./shape { Shape }

fn all_clumps(pattern: Pattern) -> List<Shape> { stirring(world_of(pattern), World()) }

fn all_wide_groups(pattern: Pattern) -> List<Shape> { stirring(world_of(pattern), World(), :wide) }

test "a clump comes out whole, even across the edges or the middle" {
  place = Cell { y: each(-2, -1, 0, 50), x: each(-2, -1, 0, 62, 63, 64) }
  expect all_clumps(glider.moved(place)) == [packed(glider)]
}

test "a gap of one cell joins, and a gap of two separates" {
  expect all_clumps(drawn(each("o.o", "o//o", "o//..o", "..o//o"))).size == 1
  expect all_clumps(drawn(each("o..o", "o///o", "o//...o"))).size == 2
}

test "a clump that hasn't changed is left out, and one that has is kept whole" {
  far_block = block.moved(Cell { y: 1, x: 20 })
  now = world_of(Pattern.union([glider, far_block]))
  earlier = world_of(Pattern.union([drawn(".o./..o/oo."), far_block]))
  expect stirring(now, earlier) == [packed(glider)]
}

test "a clump over 62 cells across is left out" {
  length = each(62, 63, 64, 65, 127, 128)
  line = drawn("o".repeat(length)).oriented(each(Orientation.all)).moved(Cell { y: 100, x: 100 })
  expect all_clumps(line).size == Int(length == 62)
}

test "a clump comes out whole, wherever it falls in a window or beyond one" {
  (width, height) = (each(3, 29, 30, 31, 32, 62), each(3, 11, 18, 19, 34, 42, 43, 62))
  corner = Pattern.union([drawn("o".repeat(width)), drawn("o/".repeat(height))])
  for way in [Orientation.unchanged, :half_turn] {
    for y in 123..131 {
      placed = corner.oriented(way).moved(Cell { y, x: 13 * y })
      expect all_clumps(placed) == [packed(placed)]

      // Now the only cell that's stirring is the last.
      all_but_last = Pattern(placed.cells[..placed.population() - 1])
      expect stirring(world_of(placed), world_of(all_but_last)) == [packed(placed)]
    }
  }
}

test "a dotted line comes out whole, though it can step over a window's outermost cells" {
  line = drawn("o.".repeat(each(8, 17, 18, 22, 31))).oriented(each(:unchanged, :mirror_diagonal))
  for offset in 120..128 {
    placed = line.moved(Cell { y: offset, x: offset })
    for source in placed.cells {
      all_but_source = Pattern(placed.cells.filter(cell => cell != source))
      expect stirring(world_of(placed), world_of(all_but_source)) == [packed(placed)]
    }
  }
}

test "a gap of two cells makes a wide group, and a gap of three doesn't" {
  linked = drawn(each("o..o", "o///o", "o///...o", "...o///o"))
  expect all_wide_groups(linked) == [packed(linked)]
  expect all_wide_groups(drawn(each("o.o", "o...o", "o////o", "o///....o"))).is_empty()
}

test "a wide group comes out whole and once, wherever it falls, and so do its clumps" {
  dots = each(2, 6, 10, 11, 12, 15, 21)
  line = drawn("o..".repeat(dots)).oriented(each(:unchanged, :mirror_diagonal))
  for offset in 120..128 {
    placed = line.moved(Cell { y: offset, x: offset })
    for source in placed.cells {
      (now, earlier) =
        (world_of(placed), world_of(Pattern(placed.cells.filter(cell => cell != source))))
      expect stirring(now, earlier, :wide) == [packed(placed)]
      expect stirring(now, earlier).size == dots
    }
  }
}

test "a wide group over 62 cells across is left out, but its clumps aren't" {
  length = each(62, 63, 64, 125)
  line = drawn("o".repeat(30) + ".." + "o".repeat(length - 32)).oriented(each(Orientation.all))
  expect all_wide_groups(line).size == Int(length == 62)
  expect all_clumps(line).size == if length == 125 { 1 } else { 2 }
}

fn rows_of(groups: [Pattern]) -> List<List<u64>> { groups.map(one => packed(one).rows).sorted() }

fn expect_plain_census(now: Pattern, earlier: Pattern) {
  (all, before) = (plain_groups(now, 2), Set.of(plain_groups(earlier, 2)))
  wide_before = Set.of(plain_groups(earlier, 3))
  wide = plain_groups(now, 3).filter(one => not wide_before.has(one))
  in_wide = Set.of(wide.flat_map(one => wrapped(one).cells))
  expected = all.filter(one => not before.has(one) or in_wide.has(wrapped(one).cells[0]))
  expect stirring(world_of(now), world_of(earlier)).map(shape => shape.rows).sorted()
    == rows_of(expected)

  single = Set.of(all)
  expect stirring(world_of(now), world_of(earlier), :wide).map(shape => shape.rows).sorted()
    == rows_of(wide.filter(one => not single.has(one)))
}

test "the clumps and wide groups are those of a plain search" (seed: u32) {
  set_time_limit(120s)
  var rng = random.new(seed)

  // Toward the top of this range, they grow long and winding, and then circle the world.
  scattered =
    Pattern(List.filled_by(rng.below(4000), _ => Cell { y: rng.below(128), x: rng.below(128) }))
  expect_plain_census(scattered, Pattern([]))
}

test "a clump or a wide group is only left out if the very same one was there before" (seed: u32) {
  set_time_limit(120s)
  var rng = random.new(seed)
  cells = List.filled_by(rng.below(2000), _ => Cell { y: rng.below(128), x: rng.below(128) })

  // Some of the cells have been born since, and some have died.
  expect_plain_census(
    Pattern(cells[cells.size / 10..]),
    Pattern(cells[..cells.size - cells.size / 10]),
  )
}
