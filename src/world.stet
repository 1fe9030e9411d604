// A world of 128 by 128 cells, packed as bits. Its edges wrap around, so that no cell is special.
import ./circuit { Circuit }
import ./row { Coordinate, Row, side }
import ./strip { Strip, lane_count, lanes_where, words }

pub const cell_count = side * side

// Each lane has a band of this many rows, so that no bit has to move between lanes inside a band.
pub const band_height = side / lane_count

pub type Bands = [Strip; band_height]

// A band's rows are in strips 1 to 16. The first and last strips are copies of the rows beside it.
pub type World { pub readonly strips: [Strip; band_height + 2] = [Strip {}; band_height + 2] }

pub fn World.new() -> World { World {} }

pub inline fn World.bands(self) -> [Strip] { @strips[1..=band_height] }

// Returns the rows at a level that may be a little above or below the bands.
pub inline fn across_bands(bands: [Strip], level: Int) -> Strip {
  require bands.size == band_height

  if level < 0 { return bands[level + band_height].lanes_turned(1) }
  if level >= band_height {
    return bands[level - band_height].lanes_turned(lane_count - 1)
  }

  bands[level]
}

pub inline fn World.row(self, y: Coordinate) -> Row {
  @strips[y % band_height + 1].row(y / band_height)
}

pub inline fn World.set_row(edit self, y: Coordinate, row: Row) {
  (band, level) = (y / band_height, y % band_height)
  @strips[level + 1].set_row(band, row)
  if level == 0 {
    @strips[band_height + 1].set_row((band + lane_count - 1) % lane_count, row)
  }

  if level == band_height - 1 { @strips[0].set_row((band + 1) % lane_count, row) }
}

pub fn World.set_alive(edit self, x: Coordinate, y: Coordinate) {
  @set_row(y, @row(y).union(Row.only(x)))
}

pub inline fn World.population(self) -> Int {
  var counts = words(_ => 0)
  for strip in @bands() {
    counts = words(k => counts[k] + u64(strip.even[k].count_ones() + strip.odd[k].count_ones()))
  }

  Int(counts.sum())
}

pub inline fn World.is_same_as(self, other: World) -> Bool {
  for level in 1..=band_height by 4 {
    var differences = words(_ => 0)
    for i in level..level + 4 {
      (one, another) = (@strips[i], other.strips[i])
      differences =
        words(k => differences[k] | (one.even[k] ^ another.even[k]) | (one.odd[k] ^ another.odd[k]))
    }

    if lanes_where(k => differences[k] != 0) != 0 { return false }
  }

  true
}

// Becomes what `before` will be in some generations. They take turns in this world and the scratch.
pub simd fn World.succeed(
  edit self,
  before: World,
  circuit: Circuit,
  generations: Size,
  edit scratch: World,
) {
  if generations == 0 {
    @strips = before.strips
    return
  }

  if generations % 2 == 1 {
    @follow(before, circuit)
  } else {
    scratch.follow(before, circuit)
    @follow(scratch, circuit)
  }

  for _ in 0..(generations - 1) / 2 {
    scratch.follow(self, circuit)
    @follow(scratch, circuit)
  }
}

// Becomes the generation after `before`.
inline fn World.follow(edit self, before: World, circuit: Circuit) {
  circuit.advance(before.strips, edit @strips)
  @strips[0] = @strips[band_height].lanes_turned(1)
  @strips[band_height + 1] = @strips[1].lanes_turned(lane_count - 1)
}
