// A scratch copy of a small pattern, which can be examined without allocating a Shape.
import ./row { Row }
import ./shape { Shape, max_side }
import ./strip { Words, lane_count, words }

pub const frame_side = 64

pub const even_columns: u64 = 0xffff_ffff

// Each row is a folded Row. Once it's trimmed, the first `height` rows are those of a Shape, and
// the rest of their last vector is empty.
pub data Frame {
  rows: [u64; frame_side + lane_count] = [0; frame_side + lane_count],
  width: Extent = 1,
  height: Extent = 1,
  columns: u64 = 0,  // This is the union of the rows.
}

pub type Extent = Int where 1 <= it <= max_side

// How many empty columns and rows were trimmed from the west and the north.
pub data Margin { left: Int, top: Int }

// Moves the cells of the first `row_count` rows into the corner. Returns none if there aren't any,
// or if they're too far apart for a Shape.
pub inline fn Frame.trim(edit self, row_count: Size) -> Margin? {
  require row_count <= frame_side

  for k in 0..lane_count { @rows[row_count + k] = 0 }
  var in_lanes = words(_ => 0), live_rows: u64 = 0
  for at in 0..row_count by lane_count {
    rows = words(k => @rows[at + k])
    in_lanes = words(k => in_lanes[k] | rows[k])
    live_rows |= u64(strip.lanes_where(k => rows[k] != 0)) << at
  }

  if live_rows == 0 { return none }
  union = strip.union_of(in_lanes)
  columns = Row.unfolded(union)
  left = columns.first_column() else panic("a live row has a live column")
  top = live_rows.trailing_zeros()
  @width = try Extent.of(columns.width() - left)
  @height = try Extent.of(live_rows.bit_width() - top)
  shift = Shift(-left)
  @columns = shift.folded(union)
  for at in 0..@height by lane_count {
    rows = words(k => @rows[top + at + k])
    moved = words(k => shift.folded(rows[k]))
    for k in 0..lane_count { @rows[at + k] = moved[k] }
  }

  Margin { left, top }
}

pub inline fn Frame.live_rows(self) -> [u64] { @rows[..@height] }

pub inline fn Frame.push_rows(self, edit vectors: List<Words>) {
  for at in 0..@height by lane_count { vectors.push(words(k => @rows[at + k])) }
}

pub inline fn Frame.shape(self) -> Shape { Shape { rows: copy @live_rows() } }

pub inline fn Frame.is_same_as(self, shape: Shape) -> Bool {
  @height == shape.rows.size and @rows[0] == shape.rows[0] and @live_rows() == shape.rows[..]
}

// Moves a folded row east, or west if the distance is negative. These are the rotations that bring
// its new even columns, and its new odd ones, to the low half of a word.
pub data Shift { to_even: Rotation, to_odd: Rotation }

type Rotation = Int where 0 <= it < 64

pub inline fn Shift.new(distance: Int) -> Shift {
  (pairs, is_odd) = (distance >> 1, distance & 1)
  Shift { to_even: (pairs + 33 * is_odd) & 63, to_odd: (pairs + 32 - 32 * is_odd) & 63 }
}

// The cells have to land in columns 0 to 62. Column 63 is dropped, since a step to the west rotates
// a copy of column 1 into it.
pub inline fn Shift.folded(self, row: u64) -> u64 {
  odd_columns: u64 = 0x7fff_ffff_0000_0000
  (row.rotate_left(@to_even) & even_columns) | (row.rotate_left(@to_odd ^ 32) & odd_columns)
}
