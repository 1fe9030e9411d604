// A world of 128 by 128 cells, packed as bits. Its edges wrap around, so that no cell is special.
import ./circuit { Circuit }
import ./row { Coordinate, Row, side }
import ./strip { Strip, lane_count, words }

pub const cell_count = side * side

// Each lane has a band of this many rows, so that no bit has to move between lanes inside a band.
pub const band_height = side / lane_count

pub type Bands = [Strip; band_height]

// A band's rows are in strips 1 to 16. The first and last strips are copies of the rows beside it.
pub type World { pub readonly strips: [Strip; band_height + 2] = [Strip {}; band_height + 2] }

pub fn World.new() -> World { World {} }

pub inline fn World.row(self, y: Coordinate) -> Row {
  @strips[y % band_height + 1].row(y / band_height)
}

pub inline fn World.set_row(edit self, y: Coordinate, row: Row) {
  (band, level) = (y / band_height, y % band_height)
  @strips[level + 1].set_row(band, row)
  if level == 0 {
    @strips[band_height + 1].set_row((band + lane_count - 1) % lane_count, row)
  }

  if level == band_height - 1 { @strips[0].set_row((band + 1) % lane_count, row) }
}

pub fn World.set_alive(edit self, x: Coordinate, y: Coordinate) {
  @set_row(y, @row(y).union(Row.only(x)))
}

pub simd fn World.population(self) -> Int {
  var counts = words(_ => 0)
  for strip in @strips[1..=band_height] {
    counts = words(k => counts[k] + u64(strip.even[k].count_ones() + strip.odd[k].count_ones()))
  }

  Int(counts.sum())
}

pub simd fn World.advance(edit self, circuit: Circuit, generations: Size) {
  var between = World {}
  for _ in 0..generations / 2 {
    between.follow(self, circuit)
    @follow(between, circuit)
  }

  if generations % 2 == 1 {
    between.follow(self, circuit)
    @strips = between.strips
  }
}

// Becomes the generation after `before`.
inline fn World.follow(edit self, before: World, circuit: Circuit) {
  circuit.advance(before.strips, edit @strips)
  @strips[0] = @strips[band_height].lanes_turned(1)
  @strips[band_height + 1] = @strips[1].lanes_turned(lane_count - 1)
}
