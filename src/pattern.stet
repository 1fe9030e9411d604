// Live cells on a plane with no edges, simulated one cell at a time.
//
// This is the slow and obvious code, and it has the last word on each creature. It shares nothing
// with the packed simulation that finds them.
import ./rule { Rule }

// A position, or the step from one to another. x grows to the east, and y to the south. Cells sort
// in reading order.
pub data Cell { y: Int, x: Int }

pub Cell is Ordered

pub fn Cell.plus(self, step: Cell) -> Cell { Cell { y: @y + step.y, x: @x + step.x } }
pub fn Cell.minus(self, step: Cell) -> Cell { Cell { y: @y - step.y, x: @x - step.x } }

// Returns the cell and its eight neighbors.
pub fn Cell.block(self) -> [Cell; 9] {
  var cells = [self; 9]
  for i in 0..9 { cells[i] = Cell { y: @y + i / 3 - 1, x: @x + i % 3 - 1 } }
  cells
}

// The eight ways to turn or mirror the plane.
pub table Orientation | swaps_axes: Bool | x_sign: Int | y_sign: Int {
  unchanged           | false            | 1           | 1
  quarter_turn        | true             | -1          | 1
  half_turn           | false            | -1          | -1
  three_quarter_turn  | true             | 1           | -1
  mirror_x            | false            | -1          | 1
  mirror_y            | false            | 1           | -1
  mirror_diagonal     | true             | 1           | 1
  mirror_antidiagonal | true             | -1          | -1
}

pub fn Cell.oriented(self, orientation: Orientation) -> Cell {
  (x, y) = if orientation.swaps_axes { (@y, @x) } else { (@x, @y) }
  Cell { y: y * orientation.y_sign, x: x * orientation.x_sign }
}

// The cells are sorted and distinct, so that patterns with the same live cells are equal.
pub type Pattern { pub readonly cells: List<Cell> }

pub fn Pattern.new(take cells: List<Cell>) -> Pattern {
  cells.sort()
  cells.dedup()
  Pattern { cells }
}

pub fn Pattern.union(patterns: [Pattern]) -> Pattern {
  Pattern(patterns.flat_map(pattern => pattern.cells))
}

pub fn Pattern.population(self) -> Size { @cells.size }

pub fn Pattern.has(self, cell: Cell) -> Bool {
  @cells.get(@cells.partition_point(other => other < cell)) == cell
}

// The smallest rectangle around a pattern. Its corner is the northwest one.
pub data Bounds { corner: Cell, width: Int, height: Int }

pub fn Pattern.bounds(self) -> Bounds {
  first = @cells.first() else return Bounds { corner: Cell { y: 0, x: 0 }, width: 0, height: 0 }
  var west = first.x, east = first.x, south = first.y
  for cell in @cells {
    (west, east, south) = (min(west, cell.x), max(east, cell.x), cell.y)
  }

  Bounds {
    corner: Cell { y: first.y, x: west },
    width: east - west + 1,
    height: south - first.y + 1,
  }
}

pub fn Pattern.moved(self, step: Cell) -> Pattern {
  Pattern { cells: @cells.map(cell => cell.plus(step)) }
}

pub fn Pattern.at_origin(self) -> Pattern { @moved(Cell { y: 0, x: 0 }.minus(@bounds().corner)) }

pub fn Pattern.oriented(self, orientation: Orientation) -> Pattern {
  Pattern(@cells.map(cell => cell.oriented(orientation)))
}

pub fn Pattern.next(self, rule: Rule) -> Pattern {
  require not rule.fills_empty_space()

  // This counts on a grid that has a spare cell around the bounds. A cell's entry is twice the
  // number of its neighbors, and one more if it's alive.
  bounds = @bounds()
  corner = bounds.corner.minus(Cell { y: 1, x: 1 })
  width = bounds.width + 2
  var grid = List.filled(width * (bounds.height + 2), u8(0))
  for cell in @cells {
    center = (cell.y - corner.y) * width + cell.x - corner.x
    for step in [-width - 1, -width, -width + 1, -1, 1, width - 1, width, width + 1] {
      grid[center + step] += 2
    }

    grid[center] += 1
  }

  var cells = List<Cell>()
  cells.reserve(2 * @cells.size)
  for y in 0..bounds.height + 2 {
    for x, entry in grid[y * width..(y + 1) * width] {
      if entry != 0 and rule.lives(entry % 2 == 1, entry / 2) {
        cells.push(corner.plus(Cell { y, x }))
      }
    }
  }

  Pattern { cells }
}
