// Watches a shape alone in empty space, to see whether it travels. Nearly all of them don't, so
// this is the quick way to find that out.
import ./adder { Circuit }
import ./shape { Shape, max_side }

// Returns the period after which the shape is itself again in a new place. Returns none if that
// takes more than max_period generations, or if it outgrows a Shape on the way. The rule has to
// leave empty space empty.
pub simd fn travel_period(start: Shape, circuit: Circuit, max_period: Int) -> Int? {
  var pen = Pen(start)
  first = pen
  var checkpoint = pen, scratch: Scratch = [0; 128]
  for generation in 1..=max_period {
    if not pen.advance(circuit, edit scratch) { return none }
    if pen.has_same_shape(first) {
      return if pen.x == 0 and pen.y == 0 { none } else { generation }
    }

    // Brent's method notices a cycle that the first shape isn't in, and so will never come back to.
    if pen.has_same_shape(checkpoint) { return none }
    if generation.is_power_of_two() { checkpoint = pen }
  }

  none
}

// Rows are handled this many at a time, which fills the widest vector.
const lanes = 8

// The row above a shape may have births, and counting its neighbors takes one more.
const margin = 2

// Holds a generation until it's moved back into place. Only 64 rows are written, and the rest let
// whole vectors be read from any of those.
type Scratch = [u64; 128]

// A window that follows a shape around, so that it never meets an edge. The shape starts at row
// `margin` and at bit 1, and the rest is empty. x and y say how far the window has moved.
type Pen { rows: [u64; 64 + margin] = [0; 64 + margin], height: Height, x: Int = 0, y: Int = 0 }

type Height = Int where 1 <= it <= max_side

inline fn Pen.new(start: Shape) -> Pen {
  var pen = Pen { height: start.rows.size }
  for y, row in start.rows {
    pen.rows[margin + y] = (spread(row & 0xffff_ffff) << 1) | (spread(row >> 32) << 2)
  }

  pen
}

// Moves bit n to bit 2n.
inline fn spread(half: u64) -> u64 {
  var bits = (half | (half << 16)) & 0x0000_ffff_0000_ffff
  bits = (bits | (bits << 8)) & 0x00ff_00ff_00ff_00ff
  bits = (bits | (bits << 4)) & 0x0f0f_0f0f_0f0f_0f0f
  bits = (bits | (bits << 2)) & 0x3333_3333_3333_3333
  (bits | (bits << 1)) & 0x5555_5555_5555_5555
}

inline fn Pen.has_same_shape(self, other: Pen) -> Bool {
  @height == other.height
    and @rows[margin] == other.rows[margin]
    and @rows[..margin + @height] == other.rows[..margin + @height]
}

// Runs one generation. Returns false if the shape has died or no longer fits.
inline fn Pen.advance(edit self, circuit: Circuit, edit next: Scratch) -> Bool {
  blocks = (@height + 2).ceil_div(lanes)
  var live_columns: u64 = 0, live_rows: u64 = 0
  for block in 0..blocks {
    at = block * lanes
    var fresh = [u64(0); lanes], is_live: u8 = 0
    for k in 0..lanes {
      fresh[k] = circuit.next(
        @rows[at + k + 1],
        adder.add_across(@rows[at + k], 0),
        adder.add_across(@rows[at + k + 1], 0),
        adder.add_across(@rows[at + k + 2], 0),
      )
    }

    for k in 0..lanes { next[at + k] = fresh[k] }
    for k in 0..lanes { live_columns |= fresh[k] }
    for k in 0..lanes {
      is_live |= if fresh[k] != 0 { u8(1) << k } else { 0 }
    }

    live_rows |= u64(is_live) << at
  }

  if live_rows == 0 { return false }
  (top, left) = (live_rows.trailing_zeros(), live_columns.trailing_zeros())
  (height, width) = (live_rows.bit_width() - top, live_columns.bit_width() - left)
  if height > max_side or width > max_side { return false }

  for block in 0..blocks {
    at = block * lanes
    for k in 0..lanes {
      @rows[margin + at + k] = if at + k < height { (next[top + at + k] >> left) <<% 1 } else { 0 }
    }
  }

  @height = height
  @x += left - 1
  @y += top - 1
  true
}
