// A small pattern that's packed as bits, with no position.
import ./pattern { Cell, Pattern }

// A row has to fit in a word, with room for a birth at each end.
pub const max_side = 62

// Column x is bit x of a row. The first row, the last row and column 0 each have a live cell.
pub data Shape { rows: List<u64> } where 1 <= rows.size <= max_side

pub fn Shape.unpacked(self) -> Pattern {
  var cells = List<Cell>()
  for y, row in @rows {
    for x in 0..row.bit_width() {
      if (row >> x) & 1 == 1 { cells.push(Cell { y, x }) }
    }
  }

  Pattern(cells)
}
