import ./row { Row }

// Tries all 512 blocks of 3 by 3 cells, each centered on column x of an otherwise empty ring. Each
// lane has one block, and the block's center is in one of the four rows of a pass.
fn expect_every_block(rule: Rule, x: Int, center: Int) {
  for first in 0..512 by lane_count {
    var now = [Strip {}; 6], next = [Strip {}; 6]
    for lane in 0..lane_count {
      for i in 0..9 {
        if ((first + lane) >> i) & 1 == 0 { continue }
        edit strip = now[center + i / 3 - 1]
        strip.set_row(lane, strip.row(lane).union(Row.only((x + i % 3 - 1).floor_mod(128))))
      }
    }

    Circuit(rule).advance(now, edit next)
    for lane in 0..lane_count {
      block = first + lane
      counts = if block & 0b000_010_000 != 0 { rule.survival } else { rule.birth }
      neighbors = (block & 0b111_101_111).count_ones()
      expect next[center].row(lane).starting_at(x).even & 1 == (counts >> neighbors) & 1
    }
  }
}

test "each count for birth or survival acts on just its own blocks, even at a word's ends" {
  count = u16(1) << each(0..9)
  rule = each(Rule { birth: count, survival: 0 }, Rule { birth: 0, survival: count })
  expect_every_block(rule, each(0, 1, 62, 127), each(1..=4))
}

test "every block follows any rule, in any column" (rule: Rule, column: u8, level: u8) {
  expect_every_block(rule, column % 128, 1 + level % 4)
}

test "each of the 256 tables is looked up rightly" {
  (twos, ones, alive) = (words(_ => 0b1111_0000), words(_ => 0b1100_1100), words(_ => 0b1010_1010))
  total = Total { ones, twos, fours: ones, carry: ones }
  for entries in 0..256 {
    found = look_up(u8(entries), [total; batch], [alive; batch])
    expect found.all(vector => vector.all(word => word & 0xff == u64(entries)))
  }
}
