// A world of 128 by 128 cells, packed as bits. Its edges wrap around, so that no cell is special.
part proofs/world

import ./circuit { Circuit, follows }
import ./row { Coordinate, Row, following, preceding, side }
import ./rule { Rule }
import ./strip { Strip, is_turned, lane_count, lanes_where, words }

pub const cell_count = side * side

// Each lane has a band of this many rows, so that no bit has to move between lanes inside a band.
pub const band_height = side / lane_count

pub type Bands = [Strip; band_height]

// A band's rows are in strips 1 to 16.
pub type World { pub readonly strips: [Strip; band_height + 2] = [Strip {}; band_height + 2] }
  // The first and last strips are copies of the rows beside each band.
  claim is_turned(@strips[0], @strips[band_height], 1)
  claim is_turned(@strips[band_height + 1], @strips[1], lane_count - 1)

pub fn World.new() -> World { World {} }

pub spec fn World.has(self, x: Coordinate, y: Coordinate) -> Bool {
  @strips[y % band_height + 1].has(y / band_height, x)
}

// The plain simulation: whether one cell is alive after some generations.
pub spec fn World.will_have(self, rule: Rule, age: Int, x: Coordinate, y: Coordinate) -> Bool {
  opaque

  decreases age

  if age <= 0 { return @has(x, y) }
  (west, east, north, south) = (preceding(x), following(x), preceding(y), following(y))
  neighbors = Int(@will_have(rule, age - 1, west, north))
    + Int(@will_have(rule, age - 1, x, north))
    + Int(@will_have(rule, age - 1, east, north))
    + Int(@will_have(rule, age - 1, west, y))
    + Int(@will_have(rule, age - 1, east, y))
    + Int(@will_have(rule, age - 1, west, south))
    + Int(@will_have(rule, age - 1, x, south))
    + Int(@will_have(rule, age - 1, east, south))
  rule.gives_life(@will_have(rule, age - 1, x, y), neighbors)
}

// Whether every cell is what the plain simulation makes of `start` in that many generations.
pub spec fn World.is_after(self, start: World, rule: Rule, age: Int) -> Bool {
  opaque
  every y in 0..side {
    every x in 0..side { @has(x, y) == start.will_have(rule, age, x, y) }
  }
}

pub inline fn World.bands(self) -> [Strip] { @strips[1..=band_height] }

// Whether a cell is alive, where the coordinates may have gone around the edges.
pub spec fn bands_have(bands: [Strip], x: Int, y: Int) -> Bool {
  opaque
  (column, row) = (x.floor_mod(side), y.floor_mod(side))
  bands.size == band_height and bands[row % band_height].has(row / band_height, column)
}

// Whether each lane has the row that's at this level of its band.
pub spec fn is_level(strip: Strip, bands: [Strip], level: Int) -> Bool {
  every lane in 0..lane_count {
    every x in 0..side {
      strip.has(lane, x) == bands_have(bands, x, band_height * lane + level)
    }
  }
}

// Returns the rows at a level that may be a little above or below the bands.
pub inline fn across_bands(bands: [Strip], level: Int) -> Strip {
  require bands.size == band_height
  claim is_level(result, bands, level)

  if level < 0 { return bands[level + band_height].lanes_turned(1) }
  if level >= band_height {
    return bands[level - band_height].lanes_turned(lane_count - 1)
  }

  bands[level]
}

// Returns the rows at a level, joined with the two above and the two below.
pub inline fn within_two_rows(bands: Bands, level: Int) -> Strip {
  claim every lane in 0..lane_count {
    every x in 0..side {
      result.has(lane, x)
        == any down in -2..3 { bands_have(bands, x, band_height * lane + level + down) }
    }
  }

  var near = Strip {}
  for step in -2..3 {
    invariant every lane in 0..lane_count {
      every x in 0..side {
        near.has(lane, x)
          == any down in -2..step { bands_have(bands, x, band_height * lane + level + down) }
      }
    }

    near = near.union(across_bands(bands, level + step))
  }

  near
}

pub inline fn World.row(self, y: Coordinate) -> Row {
  @strips[y % band_height + 1].row(y / band_height)
}

pub inline fn World.set_row(edit self, y: Coordinate, row: Row) {
  (band, level) = (y / band_height, y % band_height)
  @strips[level + 1].set_row(band, row)
  if level == 0 {
    @strips[band_height + 1].set_row((band + lane_count - 1) % lane_count, row)
  }

  if level == band_height - 1 { @strips[0].set_row((band + 1) % lane_count, row) }
}

pub fn World.set_alive(edit self, x: Coordinate, y: Coordinate) {
  @set_row(y, @row(y).union(Row.only(x)))
}

pub inline fn World.population(self) -> Int {
  claim result >= 0

  var counts = words(_ => 0)
  for strip in @bands() {
    counts = words(k => counts[k] + u64(strip.even[k].count_ones() + strip.odd[k].count_ones()))
  }

  Int(counts.sum())
}

pub inline fn World.is_same_as(self, other: World) -> Bool {
  claim result == (self == other)

  for level in 1..=band_height by 4 {
    invariant every i in 1..level { @strips[i] == other.strips[i] }

    var differences = words(_ => 0)
    for i in level..level + 4 {
      invariant every k in 0..lane_count {
        (differences[k] == 0) == every j in level..i {
          @strips[j].even[k] == other.strips[j].even[k]
            and @strips[j].odd[k] == other.strips[j].odd[k]
        }
      }

      (one, another) = (@strips[i], other.strips[i])
      differences =
        words(k => differences[k] | (one.even[k] ^ another.even[k]) | (one.odd[k] ^ another.odd[k]))
    }

    // This step spares the prover a long search.
    prove if self == other {
      every k in 0..lane_count { differences[k] == 0 }
    } by {
      prove every j in level..level + 4 { @strips[j] == other.strips[j] }
    }

    if lanes_where(k => differences[k] != 0) != 0 { return false }
  }

  true
}

// Becomes what `before` will be in some generations. They take turns in this world and the scratch.
pub simd fn World.succeed(
  edit self,
  before: World,
  circuit: Circuit,
  generations: Size,
  edit scratch: World,
) {
  claim @is_after(before, circuit.rule, generations)

  proof is_after_none(before, circuit.rule)
  if generations == 0 {
    @strips = before.strips
    return
  }

  if generations % 2 == 1 {
    @follow(before, circuit)
  } else {
    scratch.follow(before, circuit)
    @follow(scratch, circuit)
    proof ages_add_up(before, scratch, self, circuit.rule, 1, 1)
  }

  for pairs in 0..(generations - 1) / 2 {
    spec age = 2 - generations % 2 + 2 * pairs

    scratch.follow(self, circuit)
    proof ages_add_up(before, self, scratch, circuit.rule, age, 1)
    @follow(scratch, circuit)
    proof ages_add_up(before, scratch, self, circuit.rule, age + 1, 1)
  }
}

// Becomes the generation after `before`.
inline fn World.follow(edit self, before: World, circuit: Circuit) {
  claim @is_after(before, circuit.rule, 1)

  circuit.advance(before.strips, edit @strips)
  @strips[0] = @strips[band_height].lanes_turned(1)
  @strips[band_height + 1] = @strips[1].lanes_turned(lane_count - 1)
  prove every y in 0..side {
    every x in 0..side { @has(x, y) == before.will_have(circuit.rule, 1, x, y) }
  } by {
    cell_follows(before, @strips[y % band_height + 1], circuit.rule, x, y)
  }
}
