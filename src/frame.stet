// A scratch copy of a small pattern, which can be examined without allocating a Shape.
part proofs/frame

import ./pattern { Pattern }
import ./plane { Spot, is_among }
import ./row { Row, has_column }
import ./shape { Shape, max_side, rows_have }
import ./strip { Words, lane_count, words }

pub const frame_side = 64

pub const even_columns: u64 = 0xffff_ffff

// Each row is a folded Row. Once it's trimmed, the first `height` rows are those of a Shape, and
// the rest of their last vector is empty.
pub data Frame {
  rows: Rows = [0; frame_side + lane_count],
  width: Extent = 1,
  height: Extent = 1,
  columns: u64 = 0,  // This is the union of the rows.
}

pub type Rows = [u64; frame_side + lane_count]
pub type Extent = Int where 1 <= it <= max_side

pub spec fn Frame.has(self, spot: Spot) -> Bool { rows_have(@rows[..@height], spot) }

pub spec fn Frame.shows(self, pattern: Pattern) -> Bool {
  every spot: Spot { is_among(pattern.cells, spot) == @has(spot) }
}

// Whether its cells touch all four sides and stay inside them, and its last vector has no others.
pub spec fn Frame.is_trimmed(self) -> Bool {
  (every y in 0..@height {
    every x in @width..64 { not has_column(@rows[y], x) }
  })
    and (every y in @height..(@height + 7) / 8 * 8 { @rows[y] == 0 })
    and @rows[0] != 0
    and @rows[@height - 1] != 0
    and (any y in 0..@height { has_column(@rows[y], 0) })
    and any y in 0..@height { has_column(@rows[y], @width - 1) }
}

// How many empty columns and rows were trimmed from the west and the north.
pub data Margin { left: Int, top: Int }

// Moves the cells of the first `row_count` rows into the corner. Returns none if there aren't any,
// or if they're too far apart for a Shape.
pub inline fn Frame.trim(edit self, row_count: Size) -> Margin? {
  require row_count <= frame_side
  spec before = (old @rows)[..row_count]
  claim if result is some(margin) {
    @is_trimmed() and every spot: Spot {
      @has(spot) == rows_have(before, spot.plus(margin.left, margin.top))
    }
  } else {
    (every row in before { row == 0 }) or is_too_large(before)
  }

  for k in 0..lane_count { @rows[row_count + k] = 0 }
  spec padded = @rows
  (union, live_rows) = survey(@rows, row_count)
  if live_rows == 0 { return none }
  columns = Row.unfolded(union)
  left = columns.first_column() else panic("a live row has a live column")
  (top, end) = (live_rows.trailing_zeros(), live_rows.bit_width())
  right = columns.width()
  proof survey_finds_bounds(before, union, live_rows, left, right)
  @width = try Extent.of(right - left)
  @height = try Extent.of(end - top)
  shift = Shift(-left)
  @columns = shift.folded(union)
  move_rows(edit @rows, top, @height, shift)
  prove every y in 0..(@height + 7) / 8 * 8 {
    (y < @height or @rows[y] == 0) and every x in 0..64 {
      has_column(@rows[y], x) == has_column(padded[top + y], x + left)
    }
  } by {
    shifts_west(padded[top + y], left, right, shift)
  }

  proof is_trimmed_to_bounds(self, before, left, top)
  Margin { left, top }
}

pub fn Frame.of(shape: Shape) -> Frame {
  claim result.is_trimmed()

  var frame = Frame {}
  frame.rows[..shape.rows.size].copy_from(shape.rows)
  _ = frame.trim(shape.rows.size) else panic("a Shape fits a frame")
  frame
}

// Returns the union of the rows, and a bit for each that has a cell.
inline fn survey(rows: Rows, row_count: Size) -> (u64, u64) {
  require row_count <= frame_side
  proved require every y in row_count..row_count + lane_count { rows[y] == 0 }
  claim is_survey(rows[..row_count], result.0, result.1)

  var in_lanes = words(_ => 0), live_rows: u64 = 0
  for vector in 0..(row_count + 7) / lane_count {
    invariant every y in 0..64 {
      has_bit(live_rows, y) == (y < lane_count * vector and rows[y] != 0)
    }

    invariant every bit in 0..64 {
      (any k in 0..lane_count { has_bit(in_lanes[k], bit) })
        == any y in 0..lane_count * vector { has_bit(rows[y], bit) }
    }

    at = lane_count * vector
    eight = words(k => rows[at + k])
    prove every y in at..at + lane_count { rows[y] == eight[y - at] }
    in_lanes = words(k => in_lanes[k] | eight[k])
    live_rows = with_byte(live_rows, at, strip.lanes_where(k => eight[k] != 0))
  }

  (strip.union_of(in_lanes), live_rows)
}

pub inline fn with_byte(bits: u64, at: Int, byte: u8) -> u64 {
  require 0 <= at <= 56
  claim every i in 0..64 {
    has_bit(result, i) == (has_bit(bits, i) or has_bit(byte, i - at))
  }

  bits | (u64(byte) << at)
}

// Moves whole vectors of rows up from `top`, and shifts each.
inline fn move_rows(edit rows: Rows, top: Int, height: Extent, shift: Shift) {
  require 0 <= top and top + height <= frame_side
  claim every y in 0..(height + 7) / 8 * 8 { rows[y] == shift.folded((old rows)[top + y]) }

  for vector in 0..(height + 7) / lane_count {
    invariant every y in lane_count * vector..rows.size { rows[y] == (old rows)[y] }

    at = lane_count * vector
    eight = words(k => rows[top + at + k])
    moved = words(k => shift.folded(eight[k]))
    for k in 0..lane_count { rows[at + k] = moved[k] }
  }
}

pub inline fn Frame.live_rows(self) -> [u64] { @rows[..@height] }

pub inline fn Frame.push_rows(self, edit vectors: List<Words>) {
  for at in 0..@height by lane_count { vectors.push(words(k => @rows[at + k])) }
}

pub inline fn Frame.shape(self) -> Shape {
  claim result.rows == @rows[..@height]

  Shape { rows: copy @live_rows() }
}

pub inline fn Frame.is_same_as(self, shape: Shape) -> Bool {
  claim result == (shape.rows == @rows[..@height])

  @height == shape.rows.size and @rows[0] == shape.rows[0] and @live_rows() == shape.rows[..]
}

// Moves a folded row east, or west if the distance is negative. These are the rotations that bring
// its new even columns, and its new odd ones, to the low half of a word.
pub data Shift { to_even: Rotation, to_odd: Rotation }

type Rotation = Int where 0 <= it < 64

pub inline fn Shift.new(distance: Int) -> Shift {
  (pairs, is_odd) = (distance >> 1, distance & 1)
  Shift { to_even: (pairs + 33 * is_odd) & 63, to_odd: (pairs + 32 - 32 * is_odd) & 63 }
}

// The cells have to land in columns 0 to 62. Column 63 is dropped, since a step to the west rotates
// a copy of column 1 into it.
pub inline fn Shift.folded(self, row: u64) -> u64 {
  odd_columns: u64 = 0x7fff_ffff_0000_0000
  (row.rotate_left(@to_even) & even_columns) | (row.rotate_left(@to_odd ^ 32) & odd_columns)
}
