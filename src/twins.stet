// Recognizes a shape's mirror image. Most patches are symmetric, so many clumps and wide groups
// come in such pairs, and either both travel or neither does.
import masks
import ./frame { Frame }
import ./plane { Motion, Spot, shift }
import ./row { column_bit_selects, column_bits, has_column }
import ./shape { Shape, rows_have }
import ./strip { lane_count, words }

// Twins have the same build.
pub data Build { population: u16, shorter_side: u8, longer_side: u8 }

pub inline fn Build.of(shape: Frame) -> Build {
  var counts = words(_ => 0)
  for at in 0..shape.height by lane_count {
    counts = words(k => counts[k] +% u64(shape.rows[at + k].count_ones()))
  }

  var population: u64 = 0
  for k in 0..lane_count { population +%= counts[k] }
  Build {
    population: u16(population),
    shorter_side: u8(min(shape.width, shape.height)),
    longer_side: u8(max(shape.width, shape.height)),
  }
}

// The two ways that a patch can be symmetric.
type Mirror = east_to_west | diagonal

// Whether two shapes of the same build are each other's reflection in a Mirror.
pub fn are_twins(one: Frame, other: Shape) -> Bool {
  claim if result {
    any motion: Motion {
      every spot: Spot { one.has(spot) == rows_have(other.rows, motion.move(spot)) }
    }
  }

  height = other.rows.size
  (height == one.height and reflects(one, other, :east_to_west))
    or (height == one.width and reflects(one, other, :diagonal))
}

inline fn reflects(one: Frame, other: Shape, mirror: Mirror) -> Bool {
  spec motion = mirror.motion(one.width)
  claim if result {
    every spot: Spot { one.has(spot) == rows_have(other.rows, motion.move(spot)) }
  }

  covers(other.rows, one.live_rows(), mirror, one.width)
    and covers(one.live_rows(), other.rows, mirror, one.width)
}

spec fn Mirror.motion(self, width: Int) -> Motion {
  match self {
    :east_to_west => Motion { ..shift(width - 1, 0), flips_x: true }
    :diagonal => Motion { ..shift(0, 0), swaps_axes: true }
  }
}

// Whether the rows have the reflection of each of the original's cells.
inline fn covers(rows: [u64], original: [u64], mirror: Mirror, width: Int) -> Bool {
  spec motion = mirror.motion(width)
  claim if result {
    every spot: Spot {
      if rows_have(original, spot) { rows_have(rows, motion.move(spot)) }
    }
  }

  for y, row in original {
    var cells = row
    while cells != 0 {
      invariant every x in 0..64 {
        if has_column(row, x) and not has_column(cells, x) {
          rows_have(rows, motion.move(Spot { x, y }))
        }
      }

      bit = cells.trailing_zeros()
      x = 2 * (bit % 32) + bit / 32
      (twin_x, twin_y) = if mirror is :diagonal { (y, x) } else { (width - 1 - x, y) }
      if rows[twin_y] & column_bits[twin_x] == 0 { return false }
      proof column_bit_selects(twin_x)
      cells = masks.clear_first_set_bit(cells)
    }
  }

  true
}
