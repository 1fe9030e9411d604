// A small pattern that's packed as bits, with no position.
import ./pattern { Cell, Pattern }

// A row has to fit in a word, with room for a birth at each end.
pub const max_side = 62

// Each row is a folded Row. The first row, the last row and column 0 each have a live cell.
pub data Shape { rows: List<u64> } where 1 <= rows.size <= max_side

pub fn Shape.unpacked(self) -> Pattern {
  var cells = List<Cell>()
  for y, row in @rows {
    for bit in 0..row.bit_width() {
      if (row >> bit) & 1 == 1 { cells.push(Cell { y, x: 2 * (bit % 32) + bit / 32 }) }
    }
  }

  Pattern(cells)
}
