// One row of a world: a ring of 128 cells, in two words.

pub const side = 128

pub type Coordinate = Int where 0 <= it < side

// Column x is bit x of the west half, or bit x - 64 of the east half.
pub data Row { west: u64 = 0, east: u64 = 0 }

// Returns a row with one live cell.
pub fn Row.only(x: Coordinate) -> Row {
  if x < 64 { Row { west: u64(1) << x } } else { Row { east: u64(1) << (x - 64) } }
}

pub fn Row.is_empty(self) -> Bool { @west | @east == 0 }

pub fn Row.first_column(self) -> Coordinate? {
  if @west != 0 { return @west.trailing_zeros() }
  if @east != 0 { return 64 + @east.trailing_zeros() }
  none
}

pub fn Row.union(self, other: Row) -> Row {
  Row { west: @west | other.west, east: @east | other.east }
}

pub fn Row.intersection(self, other: Row) -> Row {
  Row { west: @west & other.west, east: @east & other.east }
}

pub fn Row.without(self, other: Row) -> Row {
  Row { west: @west & ~other.west, east: @east & ~other.east }
}

// Adds the cells on both sides of each live one.
pub fn Row.widened(self) -> Row { @union(@starting_at(1)).union(@starting_at(side - 1)) }

// Turns the ring so that column x becomes column 0.
pub inline fn Row.starting_at(self, x: Coordinate) -> Row {
  (first, second) = if x < 64 { (@west, @east) } else { (@east, @west) }
  shift = x % 64
  if shift == 0 { return Row { west: first, east: second } }
  Row {
    west: (first >> shift) | (second <<% (64 - shift)),
    east: (second >> shift) | (first <<% (64 - shift)),
  }
}
