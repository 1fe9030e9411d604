// Sees early that a clump will never be itself again, because part of it is getting away for good.
// Such clumps are the largest by the time that they'd be given up on, so they cost the most.
part proofs/fronts

import ./frame { Frame, with_byte }
import ./pattern { Cell, Orientation, Pattern }
import ./plane { Motion, Pose, Scene, Spot, is_among, shift, steps_at }
import ./row { Row, column_bits, has_column }
import ./rule { Rule }
import ./speed { along, has_no_birth_below, is_behind, is_diagonal, is_straight, signed }
import ./strip { lane_count, lanes_where }

// What can be known to get away, under some rule.
pub type Escape = fronts | glider | nothing_known

spec fn has_fronts(rule: Rule) -> Bool { has_no_birth_below(rule, 2) and rule.gives_life(false, 2) }

pub fn Escape.under(rule: Rule) -> Escape {
  if rule.birth & 0b111 == 0b100 { return :fronts }

  // These are Life's counts, as far as 5. The glider needs them all, except for dying with 5
  // neighbors, which its head start depends on.
  if rule.birth & 0b11_1111 == 0b1000 and rule.survival & 0b11_1110 == 0b1100 { return :glider }
  :nothing_known
}

// If this is true of what a clump has turned into, the clump doesn't travel.
pub inline fn Escape.is_under_way(self, shape: Frame) -> Bool {
  proved require shape.is_trimmed()

  match self {
    :fronts => has_two_fronts(shape)
    :glider => has_leading_glider(shape)
    :nothing_known => false
  }
}

// With birth on 2 and not on 1, take two cells side by side in an outermost row, with two dead ones
// at each end. They give birth to just such a pair in the next row out, and so on forever. Two of
// these fronts on opposite sides never stop spreading. On adjacent sides they'd need a traveler to
// move diagonally at the speed of light, which takes birth on 1.
inline fn has_two_fronts(shape: Frame) -> Bool {
  proved require shape.is_trimmed()
  claim every rule: Rule {
    every phase: Pattern {
      if result and has_fronts(rule) and shape.shows(phase) { not phase.alone(rule).travels() }
    }
  }

  (west, east) = (rows_with(shape, 1), rows_with(shape, column_bits[shape.width - 1]))
  proof row.column_bit_selects(shape.width - 1)
  proof row.column_bit_selects(0)
  fronts = Int(row_has_front(shape.rows[0]))
    + Int(row_has_front(shape.rows[shape.height - 1]))
    + Int(column_has_front(west))
    + Int(column_has_front(east))
  prove every rule: Rule {
    every phase: Pattern {
      if fronts >= 2 and has_fronts(rule) and shape.shows(phase) { not phase.alone(rule).travels() }
    }
  } by {
    two_fronts_spread(shape, west, east, phase, rule)
  }

  fronts >= 2
}

inline fn column_has_front(cells: u64) -> Bool {
  claim result == any y in 0..64 { is_pair_in_column(cells, y) }

  cells & (cells >> 1) & ~((cells <<% 1) | (cells <<% 2) | (cells >> 2) | (cells >> 3)) != 0
}

inline fn row_has_front(folded: u64) -> Bool {
  claim result == any x in 0..64 { is_pair_in_row(folded, x) }

  Row { even, odd } = Row.unfolded(folded)
  either = even | odd
  from_even = even & odd & ~((either << 1) | (either >> 1))
  from_odd = odd & (even >> 1) & ~(even | (odd << 1) | (odd >> 1) | (even >> 2))
  prove every bit in 0..64 { has_bit(from_even, bit) == is_pair_in_row(folded, 2 * bit) } by {
    cases bit
  }

  prove every bit in 0..64 {
    has_bit(from_odd, bit) == is_pair_in_row(folded, 2 * bit + 1)
  } by {
    cases bit
  }

  prove from_even == 0 or is_pair_in_row(folded, 2 * from_even.trailing_zeros())
  prove from_odd == 0 or is_pair_in_row(folded, 2 * from_odd.trailing_zeros() + 1)
  prove every x in 0..64 {
    if is_pair_in_row(folded, x) {
      has_bit(if x % 2 == 0 { from_even } else { from_odd }, x / 2)
    }
  }

  from_even | from_odd != 0
}

// Returns a bit for each row, which is set if it has a live cell in any of these columns.
inline fn rows_with(shape: Frame, columns: u64) -> u64 {
  proved require shape.is_trimmed()
  claim every y in 0..64 {
    has_bit(result, y) == (y < shape.height and shape.rows[y] & columns != 0)
  }

  var cells: u64 = 0
  for vector in 0..(shape.height + 7) / lane_count {
    invariant every y in 0..64 {
      has_bit(cells, y) == (y < lane_count * vector and shape.rows[y] & columns != 0)
    }

    at = lane_count * vector
    cells = with_byte(cells, at, lanes_where(k => shape.rows[at + k] & columns != 0))
  }

  cells
}

// Without birth on 1 or 2, or survival on 4 or 5, a pattern gains at most one diagonal in two
// generations, and a glider is just that fast. So nothing catches one that has a head start, and
// the pattern is never one clump again.
//
// To be quick, this only looks for a glider that has its side of the shape to itself.
inline fn has_leading_glider(shape: Frame) -> Bool {
  proved require shape.is_trimmed()

  (width, height) = (shape.width, shape.height)
  if height > 5 {
    if shape.rows[3] | shape.rows[4] == 0 and leads_from_rows(shape, 0) { return true }
    if shape.rows[height - 4] | shape.rows[height - 5] == 0 and leads_from_rows(shape, height - 3) {
      return true
    }
  }

  if width > 5 {
    if shape.columns & two_columns(3) == 0 and leads_from_columns(shape, 0) { return true }
    if shape.columns & two_columns(width - 5) == 0 and leads_from_columns(shape, width - 3) {
      return true
    }
  }

  false
}

inline fn two_columns(x: Int) -> u64 { column_bits[x] | column_bits[x + 1] }

inline fn leads_from_rows(shape: Frame, top: Int) -> Bool {
  cells = Row.unfolded(shape.rows[top] | shape.rows[top + 1] | shape.rows[top + 2])
  left = cells.first_column() else panic("an outermost row has a cell")
  cells.width() == left + 3 and leads_from(shape, left, top)
}

inline fn leads_from_columns(shape: Frame, left: Int) -> Bool {
  proved require shape.is_trimmed()

  cells = rows_with(shape, column_bits[left] | two_columns(left + 1))
  top = cells.trailing_zeros()
  top + 3 <= shape.height and cells >> top < 8 and leads_from(shape, left, top)
}

// A glider is safe if the rear corner of its 3 by 3 cells is this many diagonals ahead of all else.
// The rest may gain one on it, and cells that are five diagonals apart have no neighbor in common.
const head_start = 6

// Whether the 3 by 3 cells from (left, top) are a glider with a head start. There are other cells.
fn leads_from(shape: Frame, left: Int, top: Int) -> Bool {
  var picture = 0
  for y in 0..3 {
    Row { even, odd } = Row.unfolded(shape.rows[top + y]).starting_at(left)
    picture |= Int((even & 1) | ((odd & 1) << 1) | ((even & 2) << 1)) << (3 * y)
  }

  heading = glider_headings[picture] else return false
  rear = heading.x * (left + 1) + heading.y * (top + 1) - 2
  var too_near = 0
  for y, folded in shape.live_rows() {
    // These are the row's cells whose heading.x * x is at least this.
    least = rear - head_start + 1 - heading.y * y
    near = if heading.x == 1 { ~columns_before(least) } else { columns_before(1 - least) }
    too_near += (folded & near).count_ones()
  }

  too_near == 5
}

// A folded row of all the columns west of x, which may be outside it.
inline fn columns_before(x: Int) -> u64 {
  count = x.clamp(0, 64)
  ((u64(1) << ((count + 1) / 2)) - 1) | (((u64(1) << (count / 2)) - 1) << 32)
}

// Which way each picture of 3 by 3 cells flies, if it's a glider.
const glider_headings = all_glider_headings()

fn all_glider_headings() -> List<Cell?> {
  var headings = List<Cell?>.filled(512, none)
  for phase in [[1, 5, 6, 7, 8], [0, 2, 4, 5, 7]] {
    southeast = Pattern(phase.map(i => Cell { y: i / 3, x: i % 3 }))
    for way in Orientation.all {
      picture = southeast.oriented(way).at_origin().cells.sum(cell => 1 << (3 * cell.y + cell.x))
      headings[picture] = Cell { y: 1, x: 1 }.oriented(way)
    }
  }

  headings
}
