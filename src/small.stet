// Remembers which small shapes don't travel. Most clumps and wide groups are small, and the same
// ones keep turning up.
part proofs/small

import ./frame { Frame }
import ./pattern { Pattern }
import ./plane { Motion, Pose, Spot, is_among, shift }
import ./row { has_column }
import ./rule { Rule }

// A shape of up to 8 by 8 cells, with a byte for each row.
pub type Key = u64

spec fn key_has(key: Key, spot: Spot) -> Bool {
  0 <= spot.x < 8 and 0 <= spot.y < 8 and has_bit(key, 8 * spot.y + spot.x)
}

spec fn is_drawn(key: Key, shape: Frame, motion: Motion) -> Bool {
  every spot: Spot { shape.has(spot) == key_has(key, motion.move(spot)) }
}

// Shapes that have the same key are poses of each other, so one's verdict does for both.
pub proof fn keys_are_not_shared(
  one: Frame,
  other: Frame,
  first: Pattern,
  second: Pattern,
  rule: Rule,
) {
  require one.is_trimmed(), other.is_trimmed(), one.shows(first), other.shows(second)
  claim if key_of(one) is some(key) and key_of(other) == key {
    any pose: Pose { first.alone(rule).strikes(pose, second.alone(rule)) }
  }

  if key_of(one) is some(key) and key_of(other) == key {
    drawings_match(key, one, other, first, second, rule)
  }
}

// Returns the same key however the shape is turned or mirrored, or none if it's too large.
pub inline fn key_of(shape: Frame) -> Key? {
  proved require shape.is_trimmed()

  // A key is never 0, which is what a Memory starts with.
  claim if result is some(key) {
    key != 0 and any motion: Motion { is_drawn(key, shape, motion) }
  }

  (width, height) = (shape.width, shape.height)
  if width > 8 or height > 8 { return none }
  cells = drawing(shape)
  crossed = transposed(cells)
  key = min(least_reflection(cells, width, height), least_reflection(crossed, height, width))
  proof reflection_is_drawn(key, shape, cells, crossed)
  key
}

inline fn drawing(shape: Frame) -> Key {
  proved require shape.is_trimmed(), shape.width <= 8, shape.height <= 8
  claim is_drawn(result, shape, shift(0, 0)) and fits(result, shape.width, shape.height)

  var nibbles = [u8(0); 8]
  for y in 0..8 { nibbles[y] = nibbles_of(shape.rows[y]) }
  cells = interleaved(nibbles)
  prove every y in 0..8 {
    every x in 0..8 {
      key_has(cells, Spot { x, y }) == has_column(shape.rows[y], x)
    }
  }

  cells
}

// Returns a row's four even columns, and then its four odd ones.
inline fn nibbles_of(row: u64) -> u8 {
  claim if every x in 8..64 { not has_column(row, x) } {
    every x in 0..8 { has_bit(result, x / 2 + x % 2 * 4) == has_column(row, x) }
  }

  u8.wrap(row | (row >> 28))
}

inline fn interleaved(nibbles: [u8; 8]) -> Key {
  claim every y in 0..8 {
    every x in 0..8 {
      has_bit(result, 8 * y + x) == has_bit(nibbles[y], x / 2 + x % 2 * 4)
    }
  }

  shuffled = swap_bits(nibbles.load_le64(0), 0x0c0c_0c0c_0c0c_0c0c, 2)
  swap_bits(shuffled, 0x2222_2222_2222_2222, 1)
}

inline fn least_reflection(cells: Key, width: Int, height: Int) -> Key {
  require 1 <= width <= 8, 1 <= height <= 8
  proved require fits(cells, width, height)
  claim any motion: Motion { are_alike(cells, result, motion) }

  mirror = mirrored(cells, width, height)
  (upended, both) = (flipped(cells, width, height), flipped(mirror, width, height))
  prove are_alike(cells, cells, shift(0, 0))
  proof alike_through(cells, mirror, both, mirroring(width), flipping(height))
  min(min(cells, upended), min(mirror, both))
}

inline fn mirrored(cells: Key, width: Int, height: Int) -> Key {
  proved require 1 <= width <= 8, 1 <= height <= 8, fits(cells, width, height)
  claim are_alike(cells, result, mirroring(width)) and fits(result, width, height)

  mirror = cells.reverse_bits().swap_bytes() >> (8 - width)
  prove every y in 0..8 {
    every x in 0..8 {
      key_has(mirror, Spot { x, y }) == key_has(cells, Spot { x: width - 1 - x, y })
    }
  }

  proof reflects(cells, mirror, mirroring(width))
  mirror
}

inline fn flipped(cells: Key, width: Int, height: Int) -> Key {
  proved require 1 <= width <= 8, 1 <= height <= 8, fits(cells, width, height)
  claim are_alike(cells, result, flipping(height))

  upended = cells.swap_bytes() >> (8 * (8 - height))
  prove every y in 0..8 {
    every x in 0..8 {
      key_has(upended, Spot { x, y }) == key_has(cells, Spot { x, y: height - 1 - y })
    }
  }

  proof reflects(cells, upended, flipping(height))
  upended
}

inline fn transposed(cells: Key) -> Key {
  claim every y in 0..8 {
    every x in 0..8 { has_bit(result, 8 * y + x) == has_bit(cells, 8 * x + y) }
  }

  in_pairs = swap_bits(cells, 0x00aa_00aa_00aa_00aa, 7)
  in_fours = swap_bits(in_pairs, 0x0000_cccc_0000_cccc, 14)
  swap_bits(in_fours, 0x0000_0000_f0f0_f0f0, 28)
}

// Swaps each of the chosen bits with the one that's `distance` above it.
inline fn swap_bits(word: u64, chosen: u64, distance: Int) -> u64 {
  differences = (word ^ (word >> distance)) & chosen
  word ^ differences ^ (differences <<% distance)
}

const slot_bits = 15

// A set of keys that has a fixed size, and so forgets some. A key has just one slot that it can be
// in.
pub type Memory { slots: List<Key> where it.size == 1 << slot_bits }

pub fn Memory.new() -> Memory {
  claim every key: Key { key == 0 or not result.has(key) }

  Memory { slots: List.filled(1 << slot_bits, u64(0)) }
}

pub inline fn Memory.has(self, key: Key) -> Bool { @slots[slot(key)] == key }

pub inline fn Memory.add(edit self, key: Key) {
  // It never makes one up.
  claim every other: Key {
    if @has(other) { other == key or (old self).has(other) }
  }

  @slots[slot(key)] = key
}

inline fn slot(key: Key) -> Int { Int((key *% 0x9e37_79b9_7f4a_7c15) >> (64 - slot_bits)) }
