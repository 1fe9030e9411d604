// What the vector code works on: eight unrelated rows of cells, one in each lane.
import ./row { Coordinate, Row, following, preceding, side }

pub const lane_count = 8

pub type Lane = Int where 0 <= it < lane_count

// This fills the widest vector.
pub type Words = [u64; lane_count]

// Computes a vector, in one instruction for each operator in `word`. A loop that makes several
// vectors at once isn't always vectorized whole, so each gets a call of its own.
pub inline fn words(word: fn(Lane) -> u64) -> Words {
  claim every lane in 0..lane_count { result[lane] == word(lane) }

  var all: Words = [0; lane_count]
  for lane in 0..lane_count { all[lane] = word(lane) }
  all
}

// Each lane has the two words of a Row.
pub data Strip { even: Words = [0; lane_count], odd: Words = [0; lane_count] }

pub spec fn Strip.has(self, lane: Lane, x: Int) -> Bool {
  if x % 2 == 0 { has_bit(@even[lane], x / 2) } else { has_bit(@odd[lane], x / 2) }
}

// Counts a cell and the two beside it, in a row whose ends meet.
pub spec fn Strip.three_across(self, lane: Lane, x: Coordinate) -> Int {
  Int(@has(lane, preceding(x))) + Int(@has(lane, x)) + Int(@has(lane, following(x)))
}

pub spec fn Strip.five_across(self, lane: Lane, x: Coordinate) -> Int {
  Int(@has(lane, preceding(preceding(x))))
    + @three_across(lane, x)
    + Int(@has(lane, following(following(x))))
}

pub inline fn Strip.row(self, lane: Lane) -> Row { Row { even: @even[lane], odd: @odd[lane] } }

pub inline fn Strip.set_row(edit self, lane: Lane, row: Row) {
  @even[lane] = row.even
  @odd[lane] = row.odd
}

pub inline fn Strip.live_lanes(self) -> u8 { lanes_where(k => @even[k] | @odd[k] != 0) }

pub inline fn Strip.union(self, other: Strip) -> Strip {
  claim every lane in 0..lane_count {
    every x in 0..side { result.has(lane, x) == (@has(lane, x) or other.has(lane, x)) }
  }

  Strip { even: words(k => @even[k] | other.even[k]), odd: words(k => @odd[k] | other.odd[k]) }
}

pub inline fn Strip.intersection(self, other: Strip) -> Strip {
  claim every lane in 0..lane_count {
    every x in 0..side {
      result.has(lane, x) == (@has(lane, x) and other.has(lane, x))
    }
  }

  Strip { even: words(k => @even[k] & other.even[k]), odd: words(k => @odd[k] & other.odd[k]) }
}

pub inline fn Strip.without(self, other: Strip) -> Strip {
  Strip { even: words(k => @even[k] & ~other.even[k]), odd: words(k => @odd[k] & ~other.odd[k]) }
}

// Adds the two cells on each side of every live one.
pub inline fn Strip.within_two_columns(self) -> Strip {
  claim every lane in 0..lane_count {
    every x in 0..side { result.has(lane, x) == (@five_across(lane, x) > 0) }
  }

  pairs = words(k => @even[k] | @odd[k])
  Strip {
    even: words(k => pairs[k] | pairs[k].rotate_left(1) | @even[k].rotate_right(1)),
    odd: words(k => pairs[k] | pairs[k].rotate_right(1) | @odd[k].rotate_left(1)),
  }
}

// Adds the three cells on each side of every live one.
pub inline fn Strip.within_three_columns(self) -> Strip {
  pairs = words(k => @even[k] | @odd[k])
  six = words(k => pairs[k] | pairs[k].rotate_left(1) | pairs[k].rotate_right(1))
  Strip {
    even: words(k => six[k] | @odd[k].rotate_left(2)),
    odd: words(k => six[k] | @even[k].rotate_right(2)),
  }
}

pub spec fn is_turned(turned: Strip, strip: Strip, distance: Lane) -> Bool {
  every lane in 0..lane_count {
    from = if lane < distance { lane + lane_count - distance } else { lane - distance }
    turned.even[lane] == strip.even[from] and turned.odd[lane] == strip.odd[from]
  }
}

// Moves each row to a later lane, and the last ones around to the first.
pub inline fn Strip.lanes_turned(self, distance: Lane) -> Strip {
  claim is_turned(result, self, distance)

  Strip {
    even: words(lane => @even[(lane + lane_count - distance) % lane_count]),
    odd: words(lane => @odd[(lane + lane_count - distance) % lane_count]),
  }
}

// Returns a bit for each lane that passes the test.
pub inline fn lanes_where(test: fn(Lane) -> Bool) -> u8 {
  claim every lane in 0..lane_count { has_bit(result, lane) == test(lane) }
  claim (result == 0) == every lane in 0..lane_count { not test(lane) }

  var found: u8 = 0
  for lane in 0..lane_count {
    found |= if test(lane) { u8(1) << lane } else { 0 }
  }

  found
}

pub inline fn union_of(all: Words) -> u64 {
  claim every bit in 0..64 {
    has_bit(result, bit) == any lane in 0..lane_count { has_bit(all[lane], bit) }
  }

  var union: u64 = 0
  for lane in 0..lane_count { union |= all[lane] }
  union
}

// Returns the lanes of `first` from `start` on, and then those of `second`.
pub inline fn spliced(first: Words, second: Words, start: Lane) -> Words {
  words(k => if start + k < lane_count { first[start + k] } else { second[start + k - lane_count] })
}

// Returns the vectors whose lane i is from `vector(i)`.
pub inline fn transposed(vector: fn(Lane) -> Words) -> [Words; lane_count] {
  var all = [words(_ => 0); lane_count]
  for i in 0..lane_count { all[i] = vector(i) }
  zipped(zipped(zipped(all)))
}

// Interleaves each of the first four vectors with one of the last four.
inline fn zipped(all: [Words; lane_count]) -> [Words; lane_count] {
  var mixed = [words(_ => 0); lane_count]
  for i in 0..lane_count {
    (first, second, start) = (all[i / 2], all[i / 2 + 4], i % 2 * 4)
    mixed[i] = words(k => if k % 2 == 0 { first[start + k / 2] } else { second[start + k / 2] })
  }

  mixed
}

// Makes a vector of words that are far apart in memory. Storing them side by side and then loading
// them together would stall the processor.
pub inline fn gathered(word: fn(Lane) -> u64) -> Words {
  var all = words(_ => 0)
  for lane in 0..lane_count {
    one = word(lane)
    all = words(k => all[k] | (one & only_lane[lane][k]))
  }

  all
}

const only_lane: [Words; lane_count] = [
  [~u64(0), 0, 0, 0, 0, 0, 0, 0],
  [0, ~u64(0), 0, 0, 0, 0, 0, 0],
  [0, 0, ~u64(0), 0, 0, 0, 0, 0],
  [0, 0, 0, ~u64(0), 0, 0, 0, 0],
  [0, 0, 0, 0, ~u64(0), 0, 0, 0],
  [0, 0, 0, 0, 0, ~u64(0), 0, 0],
  [0, 0, 0, 0, 0, 0, ~u64(0), 0],
  [0, 0, 0, 0, 0, 0, 0, ~u64(0)],
]
