// Live cells on a plane with no edges, simulated one cell at a time.
//
// This is the slow and obvious code, and it has the last word on each creature. It shares nothing
// with the packed simulation that finds them.
part proofs/pattern

import ./plane { Motion, Scene, Spot, is_among, shift }
import ./rule { Rule }

// A position, or the step from one to another. x grows to the east, and y to the south. Cells sort
// in reading order.
pub data Cell { y: Int, x: Int }

pub Cell is Ordered

pub spec fn Cell.spot(self) -> Spot { Spot { x: @x, y: @y } }

pub fn Cell.plus(self, step: Cell) -> Cell { Cell { y: @y + step.y, x: @x + step.x } }
pub fn Cell.minus(self, step: Cell) -> Cell { Cell { y: @y - step.y, x: @x - step.x } }

// Returns the cell and its eight neighbors.
pub fn Cell.block(self) -> [Cell; 9] {
  var cells = [self; 9]
  for i in 0..9 { cells[i] = Cell { y: @y + i / 3 - 1, x: @x + i % 3 - 1 } }
  cells
}

// The eight ways to turn or mirror the plane.
pub table Orientation | swaps_axes: Bool | x_sign: Int | y_sign: Int {
  unchanged           | false            | 1           | 1
  quarter_turn        | true             | -1          | 1
  half_turn           | false            | -1          | -1
  three_quarter_turn  | true             | 1           | -1
  mirror_x            | false            | -1          | 1
  mirror_y            | false            | 1           | -1
  mirror_diagonal     | true             | 1           | 1
  mirror_antidiagonal | true             | -1          | -1
}

pub spec fn Orientation.motion(self) -> Motion {
  Motion { ..shift(0, 0), swaps_axes: @swaps_axes, flips_x: @x_sign < 0, flips_y: @y_sign < 0 }
}

pub fn Cell.oriented(self, orientation: Orientation) -> Cell {
  claim result.spot() == orientation.motion().move(@spot())

  (x, y) = if orientation.swaps_axes { (@y, @x) } else { (@x, @y) }
  Cell { y: y * orientation.y_sign, x: x * orientation.x_sign }
}

pub type Pattern { pub readonly cells: List<Cell> }
  // The cells are sorted and distinct, so that patterns with the same live cells are equal.
  claim is_in_order(@cells)

pub spec fn is_in_order(cells: [Cell]) -> Bool {
  every j in 0..cells.size {
    every i in 0..j { cells[i] < cells[j] }
  }
}

pub spec fn Pattern.alone(self, rule: Rule) -> Scene { Scene { start: @cells, rule, age: 0 } }

// Whether, however it's cut in two, the parts have cells that are at most three apart each way.
// That goes for a clump too.
pub spec fn Pattern.is_wide_group(self) -> Bool {
  opaque
  every part: List<Cell> {
    if @cells.any(cell => part.has(cell)) and @cells.any(cell => not part.has(cell)) {
      any one in @cells {
        any other in @cells {
          part.has(one)
            and not part.has(other)
            and -3 <= one.x - other.x <= 3
            and -3 <= one.y - other.y <= 3
        }
      }
    }
  }
}

pub fn Pattern.new(take cells: List<Cell>) -> Pattern {
  claim result.cells.is_empty() == (old cells).is_empty()
  claim every spot: Spot { is_among(result.cells, spot) == is_among(old cells, spot) }

  cells.sort()
  cells.dedup()
  prove every cell in cells { (old cells).has(cell) }
  Pattern { cells }
}

pub fn Pattern.union(patterns: [Pattern]) -> Pattern {
  Pattern(patterns.flat_map(pattern => pattern.cells))
}

pub fn Pattern.population(self) -> Size { @cells.size }

pub fn Pattern.has(self, cell: Cell) -> Bool {
  @cells.get(@cells.partition_point(other => other < cell)) == cell
}

// The smallest rectangle around a pattern. Its corner is the northwest one.
pub data Bounds { corner: Cell, width: Int, height: Int }

// Whether some cell is in the corner's column, and some in its row, and none is west or north of
// it.
pub spec fn is_corner(cells: [Cell], corner: Spot) -> Bool {
  (every cell in cells { cell.x >= corner.x and cell.y >= corner.y })
    and (any cell in cells { cell.x == corner.x })
    and any cell in cells { cell.y == corner.y }
}

pub spec fn is_moved(moved: [Cell], cells: [Cell], motion: Motion) -> Bool {
  moved.is_empty() == cells.is_empty()
    and every spot: Spot { is_among(cells, spot) == is_among(moved, motion.move(spot)) }
}

pub spec fn Pattern.area(self) -> Int { extent(@cells, true) * extent(@cells, false) }

spec fn extent(cells: [Cell], is_across: Bool) -> Int {
  if cells.is_empty() { return 0 }
  (near, far) = (corner_of(cells), far_corner_of(cells))
  if is_across { far.x - near.x + 1 } else { far.y - near.y + 1 }
}

pub fn Pattern.bounds(self) -> Bounds {
  claim result.width >= 0 and result.height >= 0
  claim result.width == extent(@cells, true) and result.height == extent(@cells, false)
  claim every cell in @cells {
    0 <= cell.x - result.corner.x < result.width and 0 <= cell.y - result.corner.y < result.height
  }

  claim if @cells.is_empty() {
    result.corner == Cell { y: 0, x: 0 }
  } else {
    is_corner(@cells, result.corner.spot())
  }

  first = @cells.first() else return Bounds { corner: Cell { y: 0, x: 0 }, width: 0, height: 0 }
  var west = first.x, east = first.x, south = first.y
  for done, cell in @cells {
    invariant west <= first.x <= east and south == @cells[max(done - 1, 0)].y
    invariant every i in 0..done { west <= @cells[i].x <= east }
    invariant any westmost in @cells { westmost.x == west }
    invariant any eastmost in @cells { eastmost.x == east }

    (west, east, south) = (min(west, cell.x), max(east, cell.x), cell.y)
  }

  proof corner_is_found(@cells)
  Bounds {
    corner: Cell { y: first.y, x: west },
    width: east - west + 1,
    height: south - first.y + 1,
  }
}

pub fn Pattern.moved(self, step: Cell) -> Pattern {
  claim is_moved(result.cells, @cells, shift(step.x, step.y))

  cells = @cells.map(cell => cell.plus(step))

  Pattern { cells }
}

pub fn Pattern.at_origin(self) -> Pattern {
  claim any step: Spot { is_moved(result.cells, @cells, shift(step.x, step.y)) }
  claim @cells.is_empty() or is_corner(result.cells, Spot { x: 0, y: 0 })

  step = Cell { y: 0, x: 0 }.minus(@bounds().corner)
  placed = @moved(step)
  proof if not @cells.is_empty() {
    corner_is_found(placed.cells)
    corner_moves(
      @cells,
      placed.cells,
      Spot { x: -step.x, y: -step.y },
      corner_of(placed.cells),
      step.spot(),
    )
  }

  placed
}

pub fn Pattern.oriented(self, orientation: Orientation) -> Pattern {
  claim is_moved(result.cells, @cells, orientation.motion())

  cells = @cells.map(cell => cell.oriented(orientation))
  proof each_is_moved(cells, @cells, orientation.motion())
  Pattern(cells)
}

pub fn Pattern.next(self, rule: Rule) -> Pattern {
  require not rule.fills_empty_space()
  claim @alone(rule).later(1).matches(result.alone(rule), shift(0, 0))

  // This counts on a grid that has a spare cell around the bounds.
  bounds = @bounds()
  corner = bounds.corner.minus(Cell { y: 1, x: 1 })
  (width, height) = (bounds.width + 2, bounds.height + 2)
  grid = count_neighbors(@cells, corner, width, height)
  spec next = @alone(rule).later(1)
  var cells = List<Cell>()
  cells.reserve(2 * @cells.size)
  for y in 0..height {
    for x, entry in grid[y * width..(y + 1) * width] {
      spec earlier = cells
      proof entry_decides(self, rule, corner.spot().plus(x, y))
      if entry != 0 and rule.lives(entry % 2 == 1, entry / 2) {
        cells.push(corner.plus(Cell { y, x }))
      }

      proof listing_goes_on(earlier, cells, next, corner, width, x, y)
    }
  }

  proof all_are_listed(self, rule, cells, corner, width, height)
  Pattern { cells }
}

// A cell's entry is twice the number of its neighbors, and one more if it's alive.
inline fn count_neighbors(cells: [Cell], corner: Cell, width: Int, height: Int) -> List<u8> {
  proved require is_in_order(cells),
    width >= 2,
    height >= 2,
    are_inside(cells, corner, width, height)
  claim has_entries(result, cells, corner, width, height)

  var grid = List.filled(width * height, u8(0))
  for done, cell in cells {
    spec before = grid
    center = (cell.y - corner.y) * width + cell.x - corner.x
    add_cell(edit grid, center, width)
    proof cell_is_counted(before, grid, cells, done, corner, width, height)
  }

  grid
}

inline fn add_cell(edit grid: List<u8>, center: Int, width: Int) {
  proved require width >= 3
  claim grid.size == old grid.size
  claim every i in 0..grid.size { grid[i] == (old grid)[i] + weight(i - center, width) }

  for step in [-width - 1, -width, -width + 1, -1, 1, width - 1, width, width + 1] {
    grid[center + step] += 2
  }

  grid[center] += 1
}
