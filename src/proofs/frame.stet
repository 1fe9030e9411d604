// Why trimming keeps a pattern's cells.
part of frame

spec fn is_too_large(rows: [u64]) -> Bool {
  any one: Spot {
    any other: Spot {
      rows_have(rows, one)
        and rows_have(rows, other)
        and max(other.x - one.x, other.y - one.y) >= max_side
    }
  }
}

spec fn is_survey(rows: [u64], union: u64, live_rows: u64) -> Bool {
  (every y in 0..64 { has_bit(live_rows, y) == (y < rows.size and rows[y] != 0) })
    and every bit in 0..64 {
      has_bit(union, bit) == any y in 0..rows.size { has_bit(rows[y], bit) }
    }
}

// Whether these are the first column and row that have a cell, and the ones after the last.
spec fn are_bounds(rows: [u64], left: Int, right: Int, top: Int, end: Int) -> Bool {
  0 <= left < right <= 64
    and 0 <= top < end <= rows.size
    and rows[top] != 0
    and rows[end - 1] != 0
    and (every y in 0..rows.size { top <= y < end or rows[y] == 0 })
    and (every y in 0..rows.size {
      every x in 0..64 {
        if has_column(rows[y], x) { left <= x < right }
      }
    })
    and (any y in top..end { has_column(rows[y], left) })
    and any y in top..end { has_column(rows[y], right - 1) }
}

// Some column that has a cell, if any has.
pub spec fn live_column(row: u64) -> Int {
  claim (row != 0) == has_column(row, result)

  bit = row.trailing_zeros()
  if bit < 32 { 2 * bit } else { 2 * bit - 63 }
}

proof fn survey_finds_bounds(rows: [u64], union: u64, live_rows: u64, left: Int, right: Int) {
  spec top = live_rows.trailing_zeros()
  spec end = live_rows.bit_width()

  require rows.size <= 64, is_survey(rows, union, live_rows), live_rows != 0
  require has_column(union, left), has_column(union, right - 1)
  require every x in 0..64 {
    if has_column(union, x) { left <= x < right }
  }

  claim are_bounds(rows, left, right, top, end)
  claim if right - left > max_side or end - top > max_side { is_too_large(rows) }

  prove has_bit(live_rows, top) and has_bit(live_rows, end - 1)
  prove every y in 0..64 {
    if has_bit(live_rows, y) { top <= y < end }
  }

  prove rows_have(rows, Spot { x: live_column(rows[top]), y: top })
  prove rows_have(rows, Spot { x: live_column(rows[end - 1]), y: end - 1 })
  prove every y in 0..rows.size {
    if has_column(rows[y], left) { rows_have(rows, Spot { x: left, y }) }
  }

  prove every y in 0..rows.size {
    if has_column(rows[y], right - 1) { rows_have(rows, Spot { x: right - 1, y }) }
  }
}

proof fn shifts_west(row: u64, left: Int, right: Int, shift: Shift) {
  require 0 <= left < 64, right - left <= max_side, shift == Shift(-left)
  require every x in 0..64 {
    if has_column(row, x) { left <= x < right }
  }

  claim every x in 0..64 {
    has_column(shift.folded(row), x) == has_column(row, x + left)
  }

  claim row != 0 or shift.folded(row) == 0

  prove every x in 0..64 {
    has_column(shift.folded(row), x) == (x < 63 and has_column(row, (x + left) % 64))
      or x + left > 63
  }
}

proof fn is_trimmed_to_bounds(frame: Frame, rows: [u64], left: Int, top: Int) {
  require are_bounds(rows, left, left + frame.width, top, top + frame.height)
  require every y in frame.height..(frame.height + 7) / 8 * 8 { frame.rows[y] == 0 }
  require every y in 0..frame.height {
    every x in 0..64 {
      has_column(frame.rows[y], x) == has_column(rows[top + y], x + left)
    }
  }

  claim frame.is_trimmed()
  claim every spot: Spot { frame.has(spot) == rows_have(rows, spot.plus(left, top)) }

  prove has_column(frame.rows[0], live_column(rows[top]) - left)
  prove has_column(frame.rows[frame.height - 1], live_column(rows[top + frame.height - 1]) - left)
}
