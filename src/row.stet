// One row of a world: a ring of 128 cells, in two words.

pub const side = 128

pub type Coordinate = Int where 0 <= it < side

// A coordinate's neighbors, where the ends meet.
pub spec fn preceding(at: Coordinate) -> Coordinate {
  if at == 0 { side - 1 } else { at - 1 }
}

pub spec fn following(at: Coordinate) -> Coordinate {
  if at == side - 1 { 0 } else { at + 1 }
}

// Column x is bit x / 2 of the even or the odd word. So one of a cell's two neighbors is already in
// line with it, and it takes one rotation to line up the other.
pub data Row { even: u64 = 0, odd: u64 = 0 }

pub spec fn Row.has(self, x: Int) -> Bool {
  if x % 2 == 0 { has_bit(@even, x / 2) } else { has_bit(@odd, x / 2) }
}

// Returns a row with one live cell.
pub fn Row.only(x: Coordinate) -> Row {
  if x % 2 == 0 { Row { even: u64(1) << (x / 2) } } else { Row { odd: u64(1) << (x / 2) } }
}

pub fn Row.is_empty(self) -> Bool { @even | @odd == 0 }

pub fn Row.first_column(self) -> Coordinate? {
  claim if result is some(first) {
    @has(first) and every x in 0..first { not @has(x) }
  } else {
    @even | @odd == 0
  }

  Coordinate.of(min(2 * @even.trailing_zeros(), 2 * @odd.trailing_zeros() + 1))
}

// Counts the columns up to the last live cell.
pub fn Row.width(self) -> Int {
  claim 0 <= result <= side and (result == 0 or @has(result - 1))
  claim every x in result..side { not @has(x) }

  max(2 * @even.bit_width() - 1, 2 * @odd.bit_width())
}

pub fn Row.union(self, other: Row) -> Row {
  Row { even: @even | other.even, odd: @odd | other.odd }
}

// Turns the ring so that column x becomes column 0.
pub inline fn Row.starting_at(self, x: Coordinate) -> Row {
  (first, second) = if x % 2 == 0 { (@even, @odd) } else { (@odd, @even) }
  Row { even: first.rotate_right(x / 2), odd: second.rotate_right((x + 1) / 2 % 64) }
}

// Returns the first 64 columns in one word, whose low half has the even ones.
pub inline fn Row.folded(self) -> u64 { (@even & 0xffff_ffff) | (@odd <<% 32) }

pub spec fn has_column(folded: u64, x: Int) -> Bool {
  0 <= x < 64 and has_bit(folded, if x % 2 == 0 { x / 2 } else { 32 + x / 2 })
}

pub inline fn Row.unfolded(word: u64) -> Row {
  claim every x in 0..side { result.has(x) == has_column(word, x) }

  Row { even: word & 0xffff_ffff, odd: word >> 32 }
}

// Each column's bit in a folded row.
pub const column_bits = List.filled_by(64, x => Row.only(x).folded())

pub proof fn column_bit_selects(x: Int) {
  require 0 <= x < 64
  claim column_bits[x] == u64(1) << (x / 2 + x % 2 * 32)
  claim every folded: u64 { (folded & column_bits[x] != 0) == has_column(folded, x) }
}
