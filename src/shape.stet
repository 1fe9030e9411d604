// A small pattern that's packed as bits, with no position.
import ./pattern { Cell, Pattern }
import ./plane { Spot, is_among }
import ./row { column_bits, has_column }

// A row has to fit in a word, with room for a birth at each end.
pub const max_side = 62

// Each row is a folded Row. The first row, the last row and column 0 each have a live cell.
pub data Shape { rows: List<u64> } where 1 <= rows.size <= max_side

pub spec fn rows_have(rows: [u64], spot: Spot) -> Bool {
  0 <= spot.y < rows.size and has_column(rows[spot.y], spot.x)
}

// Returns none if the pattern is empty, or doesn't fit.
pub fn Shape.of(pattern: Pattern) -> Shape? {
  bounds = pattern.bounds()
  if not 1 <= max(bounds.width, bounds.height) <= max_side { return none }
  var rows = List.filled(bounds.height, u64(0))
  for cell in pattern.cells {
    rows[cell.y - bounds.corner.y] |= column_bits[cell.x - bounds.corner.x]
  }

  Shape { rows }
}

pub fn Shape.unpacked(self) -> Pattern {
  claim every spot: Spot { is_among(result.cells, spot) == rows_have(@rows, spot) }

  var cells = List<Cell>()
  for y, row in @rows {
    for bit in 0..row.bit_width() {
      invariant every spot: Spot {
        is_listed = spot.y < y or (spot.y == y and spot.x / 2 + spot.x % 2 * 32 < bit)
        is_among(cells, spot) == (is_listed and rows_have(@rows, spot))
      }

      if (row >> bit) & 1 == 1 {
        cell = Cell { y, x: 2 * (bit % 32) + bit / 32 }
        cells.push(cell)
      }
    }
  }

  Pattern(cells)
}
