// A world of 128 by 128 cells, packed as bits. Its edges wrap around, so that no cell is special.
import ./adder { Circuit, Sum }
import ./row { Coordinate, Row, side }

pub const cell_count = side * side

// One half of every row. The halves are stored apart, so that a vector holds the same columns of
// several rows, and no bit ever has to move between its lanes.
type Half = [u64; side]

pub type World { west: Half = [0; side], east: Half = [0; side] }

pub fn World.new() -> World { World {} }

pub fn World.row(self, y: Coordinate) -> Row { Row { west: @west[y], east: @east[y] } }

pub fn World.set_row(edit self, y: Coordinate, row: Row) {
  @west[y] = row.west
  @east[y] = row.east
}

pub fn World.set_alive(edit self, x: Coordinate, y: Coordinate) {
  @set_row(y, @row(y).union(Row.only(x)))
}

pub simd fn World.population(self) -> Int {
  var total = 0
  for y in 0..side { total += @west[y].count_ones() + @east[y].count_ones() }
  total
}

pub simd fn World.advance(edit self, circuit: Circuit, generations: Size) {
  var west_sums = RowSums {}, east_sums = RowSums {}
  for _ in 0..generations {
    west_sums.fill(@west, @east)
    east_sums.fill(@east, @west)
    update(edit @west, west_sums, circuit)
    update(edit @east, east_sums, circuit)
  }
}

// For each cell of a Half, how many are alive of itself and the two beside it. Row y is at y + 1,
// and each end has a copy of the row that's across the world's edge.
type RowSums { ones: [u64; side + 2] = [0; side + 2], twos: [u64; side + 2] = [0; side + 2] }

inline fn RowSums.fill(edit self, half: Half, other_half: Half) {
  for y in 0..side { @set(y + 1, adder.add_across(half[y], other_half[y])) }
  @set(0, @at(side))
  @set(side + 1, @at(1))
}

inline fn RowSums.at(self, index: Size) -> Sum {
  require index < side + 2

  Sum { ones: @ones[index], twos: @twos[index] }
}

inline fn RowSums.set(edit self, index: Size, sum: Sum) {
  require index < side + 2

  @ones[index] = sum.ones
  @twos[index] = sum.twos
}

inline fn update(edit half: Half, sums: RowSums, circuit: Circuit) {
  for y in 0..side {
    half[y] = circuit.next(half[y], sums.at(y), sums.at(y + 1), sums.at(y + 2))
  }
}
