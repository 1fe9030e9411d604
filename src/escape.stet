// Sees early that a clump or a wide group will never be itself again, because part of it is getting
// away for good. Those are the largest by the time that they'd be given up on, so they cost the
// most.
part proofs/fronts, proofs/glider

import ./frame { Frame, with_byte }
import ./pattern { Cell, Orientation, Pattern }
import ./plane { Motion, Pose, Scene, Spot, is_among, shift, steps_at }
import ./row { Row, column_bits, has_column }
import ./rule { Rule }
import ./speed { along, has_no_birth_below, is_behind, is_diagonal, is_straight, signed }
import ./strip { lane_count, lanes_where }

// What can be known to get away, under some rule.
pub type Escape = fronts | glider | nothing_known

spec fn has_fronts(rule: Rule) -> Bool { has_no_birth_below(rule, 2) and rule.gives_life(false, 2) }

spec fn has_gliders(rule: Rule) -> Bool {
  speed.has_half_speed(rule) and every count in 1..6 {
    rule.gives_life(false, count) == (count == 3)
      and rule.gives_life(true, count) == (count == 2 or count == 3)
  }
}

// Whether no wide group that travels ever looks like this.
pub spec fn is_hopeless(scene: Scene) -> Bool {
  opaque
  every group: Pattern {
    every pose: Pose {
      if group.is_wide_group() and group.alone(scene.rule).strikes(pose, scene) {
        not group.alone(scene.rule).travels()
      }
    }
  }
}

pub spec fn Escape.suits(self, rule: Rule) -> Bool {
  match self {
    :fronts => has_fronts(rule)
    :glider => has_gliders(rule)
    :nothing_known => true
  }
}

pub spec fn Escape.rules_out(self, shape: Frame) -> Bool {
  every rule: Rule {
    every phase: Pattern {
      if @suits(rule) and shape.shows(phase) { is_hopeless(phase.alone(rule)) }
    }
  }
}

pub fn Escape.under(rule: Rule) -> Escape {
  claim result.suits(rule)

  if rule.birth & 0b111 == 0b100 { return :fronts }

  // These are Life's counts, as far as 5. The glider needs them all, except for dying with 5
  // neighbors, which its head start depends on.
  if rule.birth & 0b11_1111 == 0b1000 and rule.survival & 0b11_1110 == 0b1100 { return :glider }
  :nothing_known
}

// If this is true of what a clump or a wide group has turned into, it doesn't travel.
pub inline fn Escape.is_under_way(self, shape: Frame) -> Bool {
  proved require shape.is_trimmed()
  claim if result { @rules_out(shape) }

  match self {
    :fronts => has_two_fronts(shape)
    :glider => has_leading_glider(shape)
    :nothing_known => false
  }
}

// With birth on 2 and not on 1, take two cells side by side in an outermost row, with two dead ones
// at each end. They give birth to just such a pair in the next row out, and so on forever. Two of
// these fronts on opposite sides never stop spreading. On adjacent sides they'd need a traveler to
// move diagonally at the speed of light, which takes birth on 1.
inline fn has_two_fronts(shape: Frame) -> Bool {
  proved require shape.is_trimmed()
  claim if result { Escape.fronts.rules_out(shape) }

  (west, east) = (rows_with(shape, 1), rows_with(shape, column_bits[shape.width - 1]))
  proof row.column_bit_selects(shape.width - 1)
  fronts = Int(row_has_front(shape.rows[0]))
    + Int(row_has_front(shape.rows[shape.height - 1]))
    + Int(column_has_front(west))
    + Int(column_has_front(east))
  proof if fronts >= 2 { fronts_are_ruled_out(shape, west, east) }

  fronts >= 2
}

inline fn column_has_front(cells: u64) -> Bool {
  claim result == any y in 0..64 { is_pair_in_column(cells, y) }

  cells & (cells >> 1) & ~((cells <<% 1) | (cells <<% 2) | (cells >> 2) | (cells >> 3)) != 0
}

inline fn row_has_front(folded: u64) -> Bool {
  claim result == any x in 0..64 { is_pair_in_row(folded, x) }

  Row { even, odd } = Row.unfolded(folded)
  either = even | odd
  from_even = even & odd & ~((either << 1) | (either >> 1))
  from_odd = odd & (even >> 1) & ~(even | (odd << 1) | (odd >> 1) | (even >> 2))
  prove every bit in 0..64 { has_bit(from_even, bit) == is_pair_in_row(folded, 2 * bit) }

  prove every bit in 0..64 {
    has_bit(from_odd, bit) == is_pair_in_row(folded, 2 * bit + 1)
  }

  prove from_even == 0 or is_pair_in_row(folded, 2 * from_even.trailing_zeros())
  prove from_odd == 0 or is_pair_in_row(folded, 2 * from_odd.trailing_zeros() + 1)
  prove every x in 0..64 {
    if is_pair_in_row(folded, x) {
      has_bit(if x % 2 == 0 { from_even } else { from_odd }, x / 2)
    }
  }

  from_even | from_odd != 0
}

// Returns a bit for each row, which is set if it has a live cell in any of these columns.
inline fn rows_with(shape: Frame, columns: u64) -> u64 {
  proved require shape.is_trimmed()
  claim every y in 0..64 {
    has_bit(result, y) == (y < shape.height and shape.rows[y] & columns != 0)
  }

  var cells: u64 = 0
  for vector in 0..(shape.height + 7) / lane_count {
    invariant every y in 0..64 {
      has_bit(cells, y) == (y < lane_count * vector and shape.rows[y] & columns != 0)
    }

    at = lane_count * vector
    cells = with_byte(cells, at, lanes_where(k => shape.rows[at + k] & columns != 0))
  }

  cells
}

// Without birth on 1 or 2, or survival on 4 or 5, a pattern gains at most one diagonal in two
// generations, and a glider is just that fast. So nothing catches one that has a head start, and
// the pattern is never one wide group again.
//
// To be quick, this only looks for a glider that has its side of the shape to itself.
inline fn has_leading_glider(shape: Frame) -> Bool {
  proved require shape.is_trimmed()
  claim if result { Escape.glider.rules_out(shape) }

  (width, height) = (shape.width, shape.height)
  if height > 5 {
    if shape.rows[3] | shape.rows[4] == 0 and leads_from_rows(shape, 0) { return true }
    if shape.rows[height - 4] | shape.rows[height - 5] == 0 and leads_from_rows(shape, height - 3) {
      return true
    }
  }

  if width > 5 {
    if shape.columns & two_columns(3) == 0 and leads_from_columns(shape, 0) { return true }
    if shape.columns & two_columns(width - 5) == 0 and leads_from_columns(shape, width - 3) {
      return true
    }
  }

  false
}

inline fn two_columns(x: Int) -> u64 { column_bits[x] | column_bits[x + 1] }

inline fn leads_from_rows(shape: Frame, top: Int) -> Bool {
  proved require shape.is_trimmed(), shape.height > 5, 0 <= top <= shape.height - 3
  claim if result { Escape.glider.rules_out(shape) }

  cells = Row.unfolded(shape.rows[top] | shape.rows[top + 1] | shape.rows[top + 2])
  left = cells.first_column() else panic("an outermost row has a cell")
  cells.width() == left + 3 and leads_from(shape, left, top)
}

inline fn leads_from_columns(shape: Frame, left: Int) -> Bool {
  proved require shape.is_trimmed(), shape.width > 5, 0 <= left < 64
  claim if result { Escape.glider.rules_out(shape) }

  cells = rows_with(shape, column_bits[left] | two_columns(left + 1))
  top = cells.trailing_zeros()
  top + 3 <= shape.height and cells >> top < 8 and leads_from(shape, left, top)
}

// A glider is safe if the rear corner of its 3 by 3 cells is this many diagonals ahead of all else.
// The rest may gain one on it, and no step of a wide group crosses seven diagonals.
const head_start = 8

// Whether the 3 by 3 cells from (left, top) are a glider with a head start.
fn leads_from(shape: Frame, left: Int, top: Int) -> Bool {
  proved require shape.is_trimmed(), max(shape.width, shape.height) > 5
  proved require 0 <= left < 64, 0 <= top <= shape.height - 3
  claim if result { Escape.glider.rules_out(shape) }

  picture = picture_at(shape, left, top)
  heading = glider_headings.by_picture[picture] else return false
  rear = heading.x * (left + 1) + heading.y * (top + 1) - 2
  is_clear = is_clear_behind(shape, left, top, heading, rear - head_start)
  proof if is_clear {
    leader_is_ruled_out(shape, left, top, picture, heading.spot())
  }

  is_clear
}

// Returns 3 by 3 cells, with a bit for each in reading order.
inline fn picture_at(shape: Frame, left: Int, top: Int) -> u16 {
  proved require 0 <= left < 64, 0 <= top <= shape.height - 3
  claim result < 512 and is_picture_at(result, shape, left, top)

  three_from(shape.rows[top], left)
    | (three_from(shape.rows[top + 1], left) << 3)
    | (three_from(shape.rows[top + 2], left) << 6)
}

inline fn three_from(folded: u64, left: Int) -> u16 {
  proved require 0 <= left < 64
  claim result < 8 and every x in 0..3 { has_bit(result, x) == has_column(folded, left + x) }

  Row { even, odd } = Row.unfolded(folded).starting_at(left)
  u16((even & 1) | ((odd & 1) << 1) | ((even & 2) << 1))
}

// Whether no cell is past the line, apart from the 3 by 3 from (left, top).
inline fn is_clear_behind(shape: Frame, left: Int, top: Int, heading: Cell, line: Int) -> Bool {
  proved require is_diagonal(heading.spot())
  claim if result {
    is_clear_up_to(shape, left, top, heading.spot(), line, shape.height)
  }

  own_columns = columns_before(left + 3) & ~columns_before(left)
  var too_near: u64 = 0
  for y, folded in shape.live_rows() {
    invariant if too_near == 0 { is_clear_up_to(shape, left, top, heading.spot(), line, y) }

    // These are the row's cells whose heading.x * x is at least this.
    least = line + 1 - heading.y * y
    near = if heading.x == 1 { ~columns_before(least) } else { columns_before(1 - least) }
    others = if top <= y < top + 3 { folded & ~own_columns } else { folded }
    prove every x in 0..64 {
      has_column(near, x) == (along(heading.spot(), Spot { x, y }) > line)
    }

    prove every x in 0..64 {
      has_column(others, x) == (has_column(folded, x) and not is_in_box(Spot { x, y }, left, top))
    }

    prove every x in 0..64 {
      others & near != 0 or not (has_column(others, x) and has_column(near, x))
    }

    too_near |= others & near
  }

  too_near == 0
}

// A folded row of all the columns west of x, which may be outside it.
inline fn columns_before(x: Int) -> u64 {
  claim every column in 0..64 { has_column(result, column) == (column < x) }

  count = x.clamp(0, 64)
  ((u64(1) << ((count + 1) / 2)) - 1) | (((u64(1) << (count / 2)) - 1) << 32)
}

// Which way each picture of 3 by 3 cells flies, if it's a glider.
type Headings { by_picture: [Cell?; 512] }
  claim every picture in 0..512 {
    if @by_picture[picture] is some(heading) { is_glider_picture(u16(picture), heading.spot()) }
  }

const glider_headings = Headings()

fn Headings.new() -> Headings {
  var by_picture: [Cell?; 512] = [none; 512]
  for picture in 0..512 { by_picture[picture] = glider_heading(u16(picture)) }

  Headings { by_picture }
}

// Two phases of a glider that heads southeast, as pictures.
const glider_phases: [u16; 2] = [0b111_100_010, 0b010_110_101]

fn glider_heading(picture: u16) -> Cell? {
  claim if result is some(heading) { is_glider_picture(picture, heading.spot()) }

  for phase in 0..2 {
    for way in Orientation.all {
      if is_turned_picture(picture, glider_phases[phase], way) {
        prove is_picture_of(picture, phase, way.motion())
        return Cell { y: 1, x: 1 }.oriented(way)
      }
    }
  }

  none
}

fn is_turned_picture(picture: u16, original: u16, way: Orientation) -> Bool {
  claim if result {
    every y in -1..2 {
      every x in -1..2 {
        picture_has(picture, way.motion().turn(Spot { x, y }))
          == picture_has(original, Spot { x, y })
      }
    }
  }

  for i in 0..9 {
    cell = Cell { y: i / 3 - 1, x: i % 3 - 1 }.oriented(way)
    if (picture >> (4 + 3 * cell.y + cell.x)) & 1 != (original >> i) & 1 { return false }
  }

  true
}
