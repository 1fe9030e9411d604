// Remembers which small shapes don't travel. Most clumps are small, and the same ones keep turning
// up.
import ./frame { Frame }

// A shape of up to 8 by 8 cells, with a byte for each row. It's never 0.
pub type Key = u64

// Returns the same key however the shape is turned or mirrored, and no other shape has that key.
// Returns none if it's too large.
pub inline fn key_of(shape: Frame) -> Key? {
  if shape.width > 8 or shape.height > 8 { return none }

  var nibbles = [u8(0); 8]
  for y in 0..8 { nibbles[y] = u8.wrap(shape.rows[y] | (shape.rows[y] >> 28)) }
  shuffled = swap_bits(nibbles.load_le64(0), 0x0c0c_0c0c_0c0c_0c0c, 2)
  cells = swap_bits(shuffled, 0x2222_2222_2222_2222, 1)
  least_of_four = least_reflection(cells, shape.width, shape.height)
  min(least_of_four, least_reflection(transposed(cells), shape.height, shape.width))
}

inline fn least_reflection(cells: u64, width: Int, height: Int) -> u64 {
  require 1 <= width <= 8, 1 <= height <= 8

  mirrored = cells.reverse_bits().swap_bytes() >> (8 - width)
  gap = 8 * (8 - height)
  min(min(cells, cells.swap_bytes() >> gap), min(mirrored, mirrored.swap_bytes() >> gap))
}

inline fn transposed(cells: u64) -> u64 {
  in_pairs = swap_bits(cells, 0x00aa_00aa_00aa_00aa, 7)
  in_fours = swap_bits(in_pairs, 0x0000_cccc_0000_cccc, 14)
  swap_bits(in_fours, 0x0000_0000_f0f0_f0f0, 28)
}

// Swaps each of the chosen bits with the one that's `distance` above it.
inline fn swap_bits(word: u64, chosen: u64, distance: Int) -> u64 {
  differences = (word ^ (word >> distance)) & chosen
  word ^ differences ^ (differences <<% distance)
}

const slot_bits = 15

// A set of keys that has a fixed size, and so forgets some. A key has just one slot that it can be
// in.
pub type Memory { slots: List<Key> where it.size == 1 << slot_bits }

pub fn Memory.new() -> Memory { Memory { slots: List.filled(1 << slot_bits, u64(0)) } }

pub inline fn Memory.has(self, key: Key) -> Bool { @slots[slot(key)] == key }

pub inline fn Memory.add(edit self, key: Key) { @slots[slot(key)] = key }

inline fn slot(key: Key) -> Int { Int((key *% 0x9e37_79b9_7f4a_7c15) >> (64 - slot_bits)) }
