// Applies a rule to 64 cells at once, by bit-sliced addition.
//
// A word holds one bit for each of 64 cells, so a number for each cell takes a word for each of its
// binary digits. Nothing here branches, so a loop over these functions becomes vector instructions.
import ./rule { Rule }

// A number from 0 to 3 for each of 64 cells.
pub data Sum { ones: u64, twos: u64 }

// Counts each cell of a row along with the two beside it. The row goes on into `beyond` at both
// ends, as one half of a ring does into the other.
pub inline fn add_across(row: u64, beyond: u64) -> Sum {
  add((row <<% 1) | (beyond >> 63), row, (row >> 1) | (beyond <<% 63))
}

inline fn add(a: u64, b: u64, c: u64) -> Sum {
  Sum { ones: a ^ b ^ c, twos: (a & b) | ((a ^ b) & c) }
}

// A rule as a polynomial, in which AND multiplies and XOR adds. Its five variables are a cell's own
// state and the four binary digits of its total, which counts all nine cells of its 3 by 3 block.
// Bit 0 of a term's index says whether it has the state as a factor, and bits 1 to 4 say which
// digits it has. Each coefficient is all zeros or all ones.
pub type Circuit { terms: [u64; 20] }

pub fn Circuit.new(rule: Rule) -> Circuit {
  var terms = [u64(0); 20]
  for total in 0..=9 {
    if rule.lives(false, total) { terms[2 * total] = u64.max_value() }
    if rule.lives(true, total - 1) { terms[2 * total + 1] = u64.max_value() }
  }

  // The Möbius transform turns that truth table into the polynomial's coefficients.
  for variable in [1, 2, 4, 8, 16] {
    for index in 0..20 {
      if index & variable != 0 { terms[index] ^= terms[index - variable] }
    }
  }

  Circuit { terms }
}

// Returns the next state of 64 cells. Each sum counts three cells side by side, and the middle one
// includes the cell itself, so that a row's sum also serves the rows above and below it.
pub inline fn Circuit.next(self, alive: u64, above: Sum, middle: Sum, below: Sum) -> u64 {
  low = add(above.ones, middle.ones, below.ones)
  high = add(above.twos, middle.twos, below.twos)
  carry = low.twos & high.ones
  (ones, twos, fours, eights) =
    (low.ones, low.twos ^ high.ones, high.twos ^ carry, high.twos & carry)

  under_four = @four_terms(0, alive, ones) ^ (twos & @four_terms(4, alive, ones))
  with_fours = @four_terms(8, alive, ones) ^ (twos & @four_terms(12, alive, ones))
  under_four ^ (fours & with_fours) ^ (eights & @four_terms(16, alive, ones))
}

inline fn Circuit.four_terms(self, first: Size, alive: u64, ones: u64) -> u64 {
  require first <= 16

  (@terms[first] ^ (alive & @terms[first + 1]))
    ^ (ones & (@terms[first + 2] ^ (alive & @terms[first + 3])))
}
