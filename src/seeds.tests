fn members(text: Str) -> List<u64> {
  seeds = Seeds.parse(text)
  List.filled_by(Int(seeds.count()), position => seeds.at(position))
}

test "a list has its seeds, and both ends of its ranges" {
  expect members("7") == [7]
  expect members("5,13,24-26") == [5, 13, 24, 25, 26]
  expect members("9-9,2,0-1") == [0, 1, 2, 9]
  expect members("18446744073709551614-18446744073709551615,0")
    == [0, u64.max_value() - 1, u64.max_value()]
}

test "a seed that's listed twice is there once" {
  expect members(each("5,5", "5,05", "5-5,5")) == [5]
  expect members(each("1-3,2-4", "1-4,2", "3-4,1-3", "2,1-4,3")) == [1, 2, 3, 4]
}

test "a range may hold every seed that there is" {
  seeds = Seeds.parse("7,0-18446744073709551615,0-18446744073709551615")
  expect seeds.count() == i128(u64.max_value()) + 1
  expect seeds.at(seeds.count() - 1) == u64.max_value()
}

fn label_of(text: Str) -> Text { Seeds.parse(text).label }

test label_of {
  "7"        => "seed 7"
  "007"      => "seed 7"
  "7-7"      => "seeds 7-7"
  "7,7"      => "seeds 7,7"
  "9,007-08" => "seeds 9,007-08"
}

test "a malformed list of seeds is refused" {
  expect Seeds.parse(each("", ",", "1,", ",1", "1,,2")) fails :empty_item
  expect Seeds.parse(each("1-0", "1,9-7", "10-9")) fails :backward
  for item in ["x", "-", "-1", "1-", "1--2", "1-2-3", "+1", "1-+2", " 1", "1 -2", "1.0", "1–2"] {
    expect Seeds.parse(item) fails :malformed
    expect Seeds.parse("1,{item}") fails :malformed
  }

  expect Seeds.parse(each("", "1,", "1-") + "18446744073709551616") fails :malformed
}

test "a list holds what a plain set of its seeds does" (items: List<(u8, u8)>, is_at_top: Bool) {
  if items.is_empty() { return }
  base = if is_at_top { u64.max_value() - 63 } else { 0 }
  var typed = List<Text>(), expected = Set<u64>()
  for (start, length) in items {
    (first, last) = (start % 64, min(start % 64 + length % 8, 63))
    typed.push(if length % 8 == 0 { "{base + first}" } else { "{base + first}-{base + last}" })
    for offset in first..=last { expected.add(base + offset) }
  }

  expect members(typed.join(",")) == expected.keys().sorted()
}
