// What each stage of the circuit holds, for a cell that's at some bit of some lane.
part of circuit

// What the tables say of a cell with this total.
spec fn Circuit.state(self, is_alive: Bool, total: Int) -> Bool {
  entry = 2 * (total % 4) + Int(is_alive)
  is_flipped = if total < 8 {
    total >= 4 and has_bit(@flipped_by_four, entry)
  } else if total == 8 {
    @flips_dead_eight and not is_alive
  } else {
    @flips_nine
  }

  has_bit(@under_four, entry) != is_flipped
}

spec fn digit(all: Words, lane: Lane, bit: Int) -> Int { Int(has_bit(all[lane], bit)) }

spec fn Sum.at(self, lane: Lane, bit: Int) -> Int {
  digit(@ones, lane, bit) + 2 * digit(@twos, lane, bit)
}

// Whether the sums count each cell of the strip along with the two beside it.
spec fn counts_across(sums: [Sum; 2], strip: Strip) -> Bool {
  every lane in 0..lane_count {
    every bit in 0..64 {
      sums[0].at(lane, bit) == strip.three_across(lane, 2 * bit)
        and sums[1].at(lane, bit) == strip.three_across(lane, 2 * bit + 1)
    }
  }
}

spec fn Total.at(self, lane: Lane, bit: Int) -> Int {
  low = digit(@ones, lane, bit) + 2 * digit(@twos, lane, bit)
  if has_bit(@fours[lane], bit) { low + 4 } else { low + 8 * digit(@carry, lane, bit) }
}

spec fn is_looked_up(found: Words, entries: Table, total: Total, alive: Words) -> Bool {
  every lane in 0..lane_count {
    every bit in 0..64 {
      has_bit(found[lane], bit) == has_bit(
        entries,
        4 * digit(total.twos, lane, bit)
          + 2 * digit(total.ones, lane, bit)
          + digit(alive, lane, bit),
      )
    }
  }
}

// It says nothing of a total that no block has.
spec fn is_ruled(states: Words, rule: Rule, total: Total, alive: Words) -> Bool {
  every lane in 0..lane_count {
    every bit in 0..64 {
      neighbors = total.at(lane, bit) - digit(alive, lane, bit)
      if 0 <= neighbors <= 8 {
        has_bit(states[lane], bit) == rule.gives_life(has_bit(alive[lane], bit), neighbors)
      }
    }
  }
}

spec fn adds_up(total: Total, a: Sum, b: Sum, c: Sum) -> Bool {
  every lane in 0..lane_count {
    every bit in 0..64 {
      total.at(lane, bit) == a.at(lane, bit) + b.at(lane, bit) + c.at(lane, bit)
    }
  }
}

proof fn stages_follow(next: Strip, rule: Rule, rows: [Strip], sums: [[Sum; 2]], totals: [Total]) {
  require rows.size == 3, sums.size == 3, totals.size == 2
  require counts_across(sums[0], rows[0]),
    counts_across(sums[1], rows[1]),
    counts_across(sums[2], rows[2])
  require adds_up(totals[0], sums[0][0], sums[1][0], sums[2][0])
  require adds_up(totals[1], sums[0][1], sums[1][1], sums[2][1])
  require is_ruled(next.even, rule, totals[0], rows[1].even)
  require is_ruled(next.odd, rule, totals[1], rows[1].odd)
  claim follows(next, rule, rows[0], rows[1], rows[2])

  prove every lane in 0..lane_count {
    every x in 0..side {
      block = rows[0].three_across(lane, x)
        + rows[1].three_across(lane, x)
        + rows[2].three_across(lane, x)
      next.has(lane, x) == rule.gives_life(rows[1].has(lane, x), block - Int(rows[1].has(lane, x)))
    }
  } by {
    block =
      rows[0].three_across(lane, x) + rows[1].three_across(lane, x) + rows[2].three_across(lane, x)
    if x % 2 == 0 {
      prove totals[0].at(lane, x / 2) == block
    } else {
      prove totals[1].at(lane, x / 2) == block
    }
  }
}
