import ./samples

test "Life is read however it's spelled" {
  life = Rule.parse(each("B3/S23", "b3/s23", "B3S23", "B33/S32"))
  neighbors = each(0..9)
  expect life.lives(false, neighbors) == (neighbors == 3)
  expect life.lives(true, neighbors) == (neighbors == 2 or neighbors == 3)
  expect life.notation() == "B3/S23"
}

test "either list of counts can be empty" {
  expect Rule.parse("B2/S") == Rule { birth: 0b100, survival: 0 }
  expect Rule.parse("B/S08") == Rule { birth: 0, survival: 0b1_0000_0001 }
}

test "a malformed rule is refused" {
  expect Rule.parse(each("", "life", "23/3", "B3", "S23", "B3/23")) fails :malformed
  expect Rule.parse(each("B9/S23", "B3/S2a", "B3//S23", "B3/S23/4", "B3/S²")) fails :bad_count
}

test "a rule's notation reads back as that rule" (rule: Rule) {
  expect Rule.parse(rule.notation()) == rule
}

test "where a rule allows no travel, a pattern grows on all sides or on none" (
  any_rule: Rule,
  bits: u64,
) {
  rule = Rule { ..any_rule, birth: any_rule.birth & each(0b1_1111_0000, 0b1_1111_1110) }
  if rule.allows_travel() { return }
  pattern = samples.from_bits(bits | 1)
  (before, after) = (pattern.bounds(), pattern.next(rule).bounds())
  if rule.lives(false, 1) {
    expect (after.width, after.height) == (before.width + 2, before.height + 2)
  } else {
    expect Pattern.union([pattern, pattern.next(rule)]).bounds() == before
  }
}
