// Tries all 512 blocks of 3 by 3 cells, centered on column x of an otherwise empty ring of 128.
fn expect_every_block(rule: Rule, x: Int) {
  circuit = Circuit(rule)
  for block in 0..512 {
    var rows = [u64(0); 3], beyond = [u64(0); 3]
    for i in 0..9 {
      cell = u64((block >> i) & 1)
      column = (x + i % 3 - 1).floor_mod(128)
      if column < 64 {
        rows[i / 3] |= cell << column
      } else {
        beyond[i / 3] |= cell << (column - 64)
      }
    }

    sums = [0, 1, 2].map(y => add_across(rows[y], beyond[y]))
    next = circuit.next(rows[1], sums[0], sums[1], sums[2])
    counts = if block & 0b000_010_000 != 0 { rule.survival } else { rule.birth }
    neighbors = (block & 0b111_101_111).count_ones()
    expect (next >> x) & 1 == (counts >> neighbors) & 1
  }
}

test "each count for birth or survival acts on just its own blocks, even at a word's ends" {
  count = u16(1) << each(0..9)
  rule = each(Rule { birth: count, survival: 0 }, Rule { birth: 0, survival: count })
  expect_every_block(rule, each(0, 31, 63))
}

test "every block follows any rule, in any column" (rule: Rule, column: u8) {
  expect_every_block(rule, column % 64)
}
