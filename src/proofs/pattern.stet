// Why counting on a grid gives the plain simulation's next generation.
part of pattern

spec fn entry_at(cells: [Cell], spot: Spot) -> Int {
  opaque
  neighbors = Int(is_among(cells, spot.plus(-1, -1)))
    + Int(is_among(cells, spot.plus(0, -1)))
    + Int(is_among(cells, spot.plus(1, -1)))
    + Int(is_among(cells, spot.plus(-1, 0)))
    + Int(is_among(cells, spot.plus(1, 0)))
    + Int(is_among(cells, spot.plus(-1, 1)))
    + Int(is_among(cells, spot.plus(0, 1)))
    + Int(is_among(cells, spot.plus(1, 1)))
  2 * neighbors + Int(is_among(cells, spot))
}

// What a cell adds to the entry that's this far after its own.
spec fn weight(distance: Int, width: Int) -> Int {
  if distance == 0 { return 1 }
  if -1 <= distance + width <= 1 or -1 <= distance <= 1 or -1 <= distance - width <= 1 {
    2
  } else {
    0
  }
}

spec fn weight_at(x: Int, y: Int) -> Int {
  if x == 0 and y == 0 { 1 } else if -1 <= x <= 1 and -1 <= y <= 1 { 2 } else { 0 }
}

spec fn are_inside(cells: [Cell], corner: Cell, width: Int, height: Int) -> Bool {
  every cell in cells {
    1 <= cell.x - corner.x < width - 1 and 1 <= cell.y - corner.y < height - 1
  }
}

spec fn has_entries(grid: [u8], cells: [Cell], corner: Cell, width: Int, height: Int) -> Bool {
  grid.size == width * height and every y in 0..height {
    every x in 0..width {
      0 <= y * width + x < grid.size
        and grid[y * width + x] == entry_at(cells, corner.spot().plus(x, y))
    }
  }
}

proof fn entry_grows(cells: [Cell], done: Int, spot: Spot) {
  require is_in_order(cells), 0 <= done < cells.size
  claim entry_at(cells[..done + 1], spot)
    == entry_at(cells[..done], spot) + weight_at(spot.x - cells[done].x, spot.y - cells[done].y)
}

proof fn cell_is_counted(
  before: [u8],
  grid: [u8],
  cells: [Cell],
  done: Int,
  corner: Cell,
  width: Int,
  height: Int,
) {
  require is_in_order(cells), 0 <= done < cells.size, are_inside(cells, corner, width, height)
  require has_entries(before, cells[..done], corner, width, height), grid.size == before.size

  spec at = cells[done].spot().plus(-corner.x, -corner.y)

  require every i in 0..grid.size {
    grid[i] == before[i] + weight(i - (at.y * width + at.x), width)
  }

  claim has_entries(grid, cells[..done + 1], corner, width, height)

  prove every y in 0..height {
    every x in 0..width {
      0 <= y * width + x < grid.size
        and grid[y * width + x] == entry_at(cells[..done + 1], corner.spot().plus(x, y))
    }
  } by {
    entry_grows(cells, done, corner.spot().plus(x, y))
  }
}

pub proof fn starts_as_placed(pattern: Pattern, rule: Rule) {
  claim every spot: Spot {
    pattern.alone(rule).has(spot) == is_among(pattern.cells, spot)
  }
}

proof fn entry_decides(pattern: Pattern, rule: Rule, spot: Spot) {
  require not rule.gives_life(false, 0)

  spec entry = entry_at(pattern.cells, spot)
  claim pattern.alone(rule).later(1).has(spot)
    == (entry != 0 and rule.gives_life(entry % 2 == 1, entry / 2))

  starts_as_placed(pattern, rule)
}

// Whether a spot of the grid comes before (x, y) in reading order.
spec fn is_before(spot: Spot, corner: Cell, width: Int, x: Int, y: Int) -> Bool {
  at = spot.plus(-corner.x, -corner.y)
  0 <= at.x < width and 0 <= at.y and (at.y < y or (at.y == y and at.x < x))
}

spec fn is_listed_before(
  cells: [Cell],
  scene: Scene,
  corner: Cell,
  width: Int,
  x: Int,
  y: Int,
) -> Bool {
  is_in_order(cells)
    and (every cell in cells { is_before(cell.spot(), corner, width, x, y) })
    and every spot: Spot {
      is_among(cells, spot) == (is_before(spot, corner, width, x, y) and scene.has(spot))
    }
}

proof fn listing_goes_on(
  earlier: [Cell],
  cells: [Cell],
  scene: Scene,
  corner: Cell,
  width: Int,
  x: Int,
  y: Int,
) {
  spec here = corner.spot().plus(x, y)

  require is_listed_before(earlier, scene, corner, width, x, y), 0 <= x < width, y >= 0
  require if scene.has(here) {
    cells.size == earlier.size + 1
      and cells[..earlier.size] == earlier
      and cells[earlier.size].spot() == here
  } else {
    cells == earlier
  }

  claim is_listed_before(cells, scene, corner, width, x + 1, y)
}

proof fn all_are_listed(
  pattern: Pattern,
  rule: Rule,
  cells: [Cell],
  corner: Cell,
  width: Int,
  height: Int,
) {
  spec next = pattern.alone(rule).later(1)
  spec listed = Scene { start: cells, rule, age: 0 }

  require not rule.gives_life(false, 0), are_inside(pattern.cells, corner, width, height)
  require is_listed_before(cells, next, corner, width, 0, height)

  claim next.matches(listed, shift(0, 0))
}

proof fn each_is_moved(moved: [Cell], cells: [Cell], motion: Motion) {
  require moved.size == cells.size
  require every i in 0..cells.size { moved[i].spot() == motion.move(cells[i].spot()) }
  claim is_moved(moved, cells, motion)
}

pub proof fn moving_is_matching(pattern: Pattern, moved: Pattern, rule: Rule, motion: Motion) {
  claim is_moved(moved.cells, pattern.cells, motion)
    == pattern.alone(rule).matches(moved.alone(rule), motion)

  if pattern.cells.first() is some(cell) { prove is_among(pattern.cells, cell.spot()) }
  if moved.cells.first() is some(cell) {
    prove motion.move(motion.undone().move(cell.spot())) == cell.spot()
  }
}

pub proof fn same_cells_are_equal(one: Pattern, other: Pattern) {
  require every spot: Spot { is_among(one.cells, spot) == is_among(other.cells, spot) }
  claim one == other

  prove every cell in one.cells { other.cells.has(cell) } by {
    prove is_among(one.cells, cell.spot())
  }

  prove every cell in other.cells { one.cells.has(cell) } by {
    prove is_among(other.cells, cell.spot())
  }
}

pub proof fn corner_moves(
  cells: [Cell],
  moved: [Cell],
  corner: Spot,
  moved_corner: Spot,
  step: Spot,
) {
  require is_moved(moved, cells, shift(step.x, step.y)),
    is_corner(cells, corner),
    is_corner(moved, moved_corner)
  claim moved_corner == corner.plus(step.x, step.y)

  prove every cell in cells {
    cell.x + step.x >= moved_corner.x and cell.y + step.y >= moved_corner.y
  } by {
    prove is_among(cells, cell.spot())
  }

  prove every cell in moved { cell.x - step.x >= corner.x and cell.y - step.y >= corner.y } by {
    prove shift(step.x, step.y).move(cell.spot().plus(-step.x, -step.y)) == cell.spot()
  }
}

// A pattern that has a cell can't be itself in two places at once.
pub proof fn moves_by_one_step(cells: [Cell], moved: [Cell], step: Spot, other: Spot) {
  require not cells.is_empty()
  require is_moved(moved, cells, shift(step.x, step.y)),
    is_moved(moved, cells, shift(other.x, other.y))
  claim step == other

  corner_is_found(cells)
  corner_moves(cells, moved, corner_of(cells), corner_of(moved), step)
  corner_moves(cells, moved, corner_of(cells), corner_of(moved), other)
}

pub spec fn corner_of(cells: [Cell]) -> Spot {
  last = cells.last() else return Spot { x: 0, y: 0 }
  if cells.size == 1 { return last.spot() }
  rest = corner_of(cells[..cells.size - 1])
  Spot { x: min(rest.x, last.x), y: min(rest.y, last.y) }
}

pub proof fn corner_is_found(cells: [Cell]) {
  require not cells.is_empty()
  claim is_corner(cells, corner_of(cells))

  if cells.size > 1 { corner_is_found(cells[..cells.size - 1]) }
}

spec fn far_corner_of(cells: [Cell]) -> Spot {
  claim every cell in cells { cell.x <= result.x and cell.y <= result.y }
  claim cells.is_empty() or any cell in cells { cell.x == result.x }
  claim cells.is_empty() or any cell in cells { cell.y == result.y }

  last = cells.last() else return Spot { x: 0, y: 0 }
  if cells.size == 1 { return last.spot() }
  rest = far_corner_of(cells[..cells.size - 1])
  Spot { x: max(rest.x, last.x), y: max(rest.y, last.y) }
}

pub proof fn moves_through(
  cells: [Cell],
  middle: [Cell],
  moved: [Cell],
  first: Motion,
  second: Motion,
) {
  require is_moved(middle, cells, first), is_moved(moved, middle, second)
  claim is_moved(moved, cells, first.then(second))
}

pub proof fn moves_back(cells: [Cell], moved: [Cell], motion: Motion) {
  require is_moved(moved, cells, motion)
  claim is_moved(cells, moved, motion.undone())
}

pub proof fn traveler_has_a_cell(start: Pattern, rule: Rule, period: Int, step: Spot) {
  require start.alone(rule).has_gait(period, step)
  claim not start.cells.is_empty()

  (scene, back) = (start.alone(rule), shift(-step.x, -step.y))
  if start.cells.is_empty() {
    plane.matches_through(scene, scene, scene.later(period), back, shift(step.x, step.y))
  }
}
