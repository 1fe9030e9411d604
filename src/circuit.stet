// Applies a rule to 512 cells at once, by bit-sliced addition.
//
// A vector holds one bit for each of 512 cells, so a number for each cell takes a vector for each
// of its binary digits. A cell's total counts all nine cells of its 3 by 3 block. With AVX-512, any
// function of three vectors is one instruction, and a vector of cells takes about twelve of those.
part proofs/circuit

import ./constant { as_constant }
import ./row { side }
import ./rule { Rule }
import ./strip { Lane, Strip, Words, lane_count, words }

// Bit 2n of a table is for a dead cell whose total is n, and bit 2n + 1 is for a live one.
type Table = u8

// A rule, as the next state at totals 0 to 3, and the ways that the higher totals differ from
// those.
pub type Circuit {
  pub readonly rule: ProofOnly<Rule>,
  under_four: Table,
  flipped_by_four: Table,
  flips_dead_eight: Bool,
  flips_nine: Bool,
}
  claim every neighbors in 0..9 {
    @state(false, neighbors) == @rule.gives_life(false, neighbors)
      and @state(true, neighbors + 1) == @rule.gives_life(true, neighbors)
  }

pub fn Circuit.new(rule: Rule) -> Circuit {
  claim result.rule == rule

  var states: u16 = 0
  for total in 0..8 {
    invariant Int(states) < 1 << (2 * total)
    invariant every done in 0..8 {
      if done < total {
        has_bit(states, 2 * done) == rule.gives_life(false, done)
          and has_bit(states, 2 * done + 1) == rule.gives_life(true, (done + 7) % 8)
      }
    }

    // A live cell's total is never 0, which leaves that bit free for a total of 8.
    others = if total == 0 { 7 } else { total - 1 }
    if rule.lives(false, total) { states |= u16(1) << (2 * total) }
    if rule.lives(true, others) { states |= u16(2) << (2 * total) }
  }

  Circuit {
    rule: proof_only(rule),
    under_four: u8(states & 0xff),
    flipped_by_four: u8((states >> 8) ^ (states & 0xff)),
    flips_dead_eight: rule.lives(false, 8) != rule.lives(false, 0),
    flips_nine: rule.lives(true, 8) != rule.lives(true, 0),
  }
}

// Whether `next` is what the rule makes of `here`, cell by cell.
pub spec fn follows(next: Strip, rule: Rule, above: Strip, here: Strip, below: Strip) -> Bool {
  opaque
  every lane in 0..lane_count {
    every x in 0..side {
      block = above.three_across(lane, x) + here.three_across(lane, x) + below.three_across(lane, x)
      next.has(lane, x) == rule.gives_life(here.has(lane, x), block - Int(here.has(lane, x)))
    }
  }
}

// Writes the generation after `now`, in which each lane is a stack of rows. The first and last
// strips only serve as neighbors, and aren't written.
pub simd fn Circuit.advance(self, now: [Strip], edit next: [Strip]) {
  require now.size % 4 == 2, next.size == now.size
  claim every y in 1..now.size - 1 { follows(next[y], @rule, now[y - 1], now[y], now[y + 1]) }
  claim next[0] == (old next)[0] and next[now.size - 1] == (old next)[now.size - 1]

  // With two pairs to a pass, the sums that are carried along needn't change registers.
  var above = add_across(now[0]), upper = add_across(now[1])
  for pass in 0..now.size / 4 {
    y = 4 * pass
    @advance_pair(
      proof_only(now[y]),
      now[y + 1..y + 4],
      edit above,
      edit upper,
      edit next[y + 1..y + 3],
    )
    @advance_pair(
      proof_only(now[y + 2]),
      now[y + 3..y + 6],
      edit above,
      edit upper,
      edit next[y + 3..y + 5],
    )
  }
}

// `now` has an upper and a lower strip, and the one below them. The sums move down by two strips.
inline fn Circuit.advance_pair(
  self,
  top: ProofOnly<Strip>,
  now: [Strip],
  edit above: [Sum; 2],
  edit upper: [Sum; 2],
  edit next: [Strip],
) {
  require now.size == 3, next.size == 2
  proved require counts_across(above, top) and counts_across(upper, now[0])
  claim counts_across(above, now[1]) and counts_across(upper, now[2])
  claim follows(next[0], @rule, top, now[0], now[1])
  claim follows(next[1], @rule, now[0], now[1], now[2])

  (lower, below) = (add_across(now[1]), add_across(now[2]))
  totals = [
    add_down(upper[0], lower[0], above[0]),
    add_down(upper[1], lower[1], above[1]),
    add_down(upper[0], lower[0], below[0]),
    add_down(upper[1], lower[1], below[1]),
  ]

  states = @apply(totals, [now[0].even, now[0].odd, now[1].even, now[1].odd])
  next[0] = Strip { even: states[0], odd: states[1] }
  next[1] = Strip { even: states[2], odd: states[3] }
  proof {
    stages_follow(
      next[0],
      @rule,
      [top, now[0], now[1]],
      [above, upper, lower],
      [totals[0], totals[1]],
    )
    stages_follow(
      next[1],
      @rule,
      [now[0], now[1], now[2]],
      [upper, lower, below],
      [totals[2], totals[3]],
    )
  }

  (above, upper) = (lower, below)
}

// A number from 0 to 3 for each cell.
data Sum { ones: Words, twos: Words }

inline fn add(a: Words, b: Words, c: Words) -> Sum {
  claim every lane in 0..lane_count {
    every bit in 0..64 {
      result.at(lane, bit) == digit(a, lane, bit) + digit(b, lane, bit) + digit(c, lane, bit)
    }
  }

  Sum {
    ones: words(k => a[k] ^ b[k] ^ c[k]),
    twos: words(k => (a[k] & b[k]) | (c[k] & (a[k] | b[k]))),
  }
}

// Counts each cell along with the two beside it, for the even columns and then the odd ones.
inline fn add_across(strip: Strip) -> [Sum; 2] {
  claim counts_across(result, strip)

  [
    add(words(k => strip.odd[k].rotate_left(1)), strip.even, strip.odd),
    add(words(k => strip.even[k].rotate_right(1)), strip.even, strip.odd),
  ]
}

// Three binary digits of a total, and the carry into the last. A total is 8 or 9 where that carry
// has cleared `fours`.
data Total { ones: Words, twos: Words, fours: Words, carry: Words }

// Two rows that are next to each other have `upper` and `lower` in common, and so share the work
// that's done on just those.
inline fn add_down(upper: Sum, lower: Sum, third: Sum) -> Total {
  claim adds_up(result, upper, lower, third)

  low = add(upper.ones, lower.ones, third.ones)
  high = add(low.twos, third.twos, words(k => upper.twos[k] ^ lower.twos[k]))
  Total {
    ones: low.ones,
    twos: high.ones,
    fours: words(k => high.twos[k] ^ (upper.twos[k] & lower.twos[k])),
    carry: high.twos,
  }
}

// This many vectors go through the rule together, which is all that the registers have room for.
const batch = 4

type Batch = [Words; batch]

inline fn Circuit.apply(self, totals: [Total; batch], alive: Batch) -> Batch {
  claim every i in 0..batch { is_ruled(result[i], @rule, totals[i], alive[i]) }

  var states = look_up(@under_four, totals, alive)
  flips = look_up(@flipped_by_four, totals, alive)
  flip(edit states, (i, k) => totals[i].fours[k] & flips[i][k])
  if @flips_dead_eight | @flips_nine {
    if @flips_dead_eight {
      flip(edit states, (i, k) => totals[i].carry[k] & ~totals[i].fours[k] & ~alive[i][k])
    }

    if @flips_nine {
      flip(edit states, (i, k) => totals[i].carry[k] & ~totals[i].fours[k] & totals[i].ones[k])
    }
  }

  states
}

inline fn flip(edit states: Batch, cells: fn(Int, Int) -> u64) {
  claim every i in 0..batch {
    every k in 0..lane_count { states[i][k] == (old states)[i][k] ^ cells(i, k) }
  }

  for i in 0..batch { states[i] = words(k => states[i][k] ^ cells(i, k)) }
}

// Looks each cell up by its state and the two low digits of its total. That's one instruction, but
// only if the table is a constant. So there's code for each of the 256 tables, and this jumps to
// the right piece. The jumps always go the same way, and cost far less than reading the table
// would.
inline fn look_up(entries: Table, totals: [Total; batch], alive: Batch) -> Batch {
  claim every i in 0..batch { is_looked_up(result[i], entries, totals[i], alive[i]) }

  var found: Batch = [[0; lane_count]; batch]
  as_constant(entries, known => { found = look_up_constant(known, totals, alive) })
  found
}

inline fn look_up_constant(entries: Int, totals: [Total; batch], alive: Batch) -> Batch {
  proved require 0 <= entries < 256
  claim every i in 0..batch { is_looked_up(result[i], u8(entries), totals[i], alive[i]) }

  var found: Batch = [[0; lane_count]; batch]
  for i in 0..batch {
    found[i] = words(k => select(entries, totals[i].twos[k], totals[i].ones[k], alive[i][k]))
  }

  found
}

// Gives bit 4a + 2b + c of the entries, at each place in the words.
inline fn select(entries: Int, a: u64, b: u64, c: u64) -> u64 {
  claim if 0 <= entries < 256 {
    every bit in 0..64 {
      has_bit(result, bit) == has_bit(
        u64(entries),
        4 * Int(has_bit(a, bit)) + 2 * Int(has_bit(b, bit)) + Int(has_bit(c, bit)),
      )
    }
  } by bits

  (low, high) = (entries & 15, entries >> 4)
  gate(low, b, c) ^ (a & gate(low ^ high, b, c))
}

// Gives bit 2a + b of the entries, at each place in the words.
inline fn gate(entries: Int, a: u64, b: u64) -> u64 {
  match entries {
    0b0000 => 0
    0b0001 => ~(a | b)
    0b0010 => ~a & b
    0b0011 => ~a
    0b0100 => a & ~b
    0b0101 => ~b
    0b0110 => a ^ b
    0b0111 => ~(a & b)
    0b1000 => a & b
    0b1001 => ~(a ^ b)
    0b1010 => b
    0b1011 => ~a | b
    0b1100 => a
    0b1101 => a | ~b
    0b1110 => a | b
    else => u64.max_value()
  }
}
