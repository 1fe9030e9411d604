// Recognizes a clump's mirror image. Most patches are symmetric, so many clumps come in such pairs,
// and either both travel or neither does.
import masks
import ./frame { Frame }
import ./row { column_bits }
import ./shape { Shape }
import ./strip { lane_count, words }

// Twins have the same build.
pub data Build { population: u16, shorter_side: u8, longer_side: u8 }

pub inline fn Build.of(shape: Frame) -> Build {
  var counts = words(_ => 0)
  for at in 0..shape.height by lane_count {
    counts = words(k => counts[k] +% u64(shape.rows[at + k].count_ones()))
  }

  var population: u64 = 0
  for k in 0..lane_count { population +%= counts[k] }
  Build {
    population: u16(population),
    shorter_side: u8(min(shape.width, shape.height)),
    longer_side: u8(max(shape.width, shape.height)),
  }
}

// Whether two shapes of the same build are each other's reflection, in one of the two ways that a
// patch can be symmetric.
pub fn are_twins(one: Frame, other: Shape) -> Bool {
  height = other.rows.size
  (height == one.height and covers(other, one, (x, y) => (one.width - 1 - x, y)))
    or (height == one.width and covers(other, one, (x, y) => (y, x)))
}

inline fn covers(shape: Shape, original: Frame, reflected: fn(Int, Int) -> (Int, Int)) -> Bool {
  for row_index, row in original.live_rows() {
    var cells = row
    while cells != 0 {
      bit = cells.trailing_zeros()
      (x, y) = reflected(2 * (bit % 32) + bit / 32, row_index)
      if shape.rows[y] & column_bits[x] == 0 { return false }
      cells = masks.clear_first_set_bit(cells)
    }
  }

  true
}
