// Why a world that has repeated once goes on repeating.
part of history

// Whether the slots that are in use hold the latest censuses.
spec fn remembers(
  worlds: [World; history_size],
  populations: [Int; history_size],
  now: Slot,
  start: World,
  rule: Rule,
  age: Int,
) -> Bool {
  age % census_interval == 0 and every slot in 0..history_size {
    then = age - census_interval * if slot <= now { now - slot } else { now + history_size - slot }
    (populations[slot] >= 0) == (then >= 0)
      and (then < 0 or worlds[slot].is_after(start, rule, then))
  }
}

spec fn History.has_cycle(self, length: Int) -> Bool {
  1 <= length < history_size
    and @populations[slot_before(@now, length)] >= 0
    and @worlds[slot_before(@now, length)] == @worlds[@now]
}

pub proof fn agree_later(start: World, rule: Rule, now: World, age: Int, other: Int, more: Int) {
  require age >= 0,
    other >= 0,
    more >= 0,
    now.is_after(start, rule, age),
    now.is_after(start, rule, other)
  claim agree(start, rule, age + more, other + more)

  prove every y in 0..side {
    every x in 0..side {
      start.will_have(rule, age + more, x, y) == start.will_have(rule, other + more, x, y)
    }
  } by {
    world.futures_agree(start, now, rule, age, more, x, y)
    world.futures_agree(start, now, rule, other, more, x, y)
  }
}

// The cycle starts at age `first`.
proof fn agree_in_each_lap(
  start: World,
  rule: Rule,
  now: World,
  first: Int,
  length: Int,
  censuses: Int,
  more: Int,
) {
  require first >= 0, length >= 1, censuses >= 0, more >= 0
  require now.is_after(start, rule, first),
    now.is_after(start, rule, first + census_interval * length)
  decreases censuses
  claim agree(
    start,
    rule,
    first + census_interval * (censuses % length) + more,
    first + census_interval * censuses + more,
  )

  if censuses >= length {
    agree_in_each_lap(start, rule, now, first, length, censuses - length, more)
    agree_later(
      start,
      rule,
      now,
      first,
      first + census_interval * length,
      census_interval * (censuses - length) + more,
    )
  }
}

proof fn cycle_is_skipped(history: History, length: Int, censuses: Int) {
  spec taken = history.age / census_interval

  require history.is_regular, history.has_cycle(length), censuses >= 0

  spec slot = slot_before(history.now, length - censuses % length)
  claim history.worlds[slot].is_after(
    history.start,
    history.rule,
    history.age + census_interval * censuses,
  )
  claim history.populations[slot] >= 0
  claim every census in taken + 1..taken + censuses + 1 {
    is_a_repeat(history.start, history.rule, census, taken)
  }

  (start, rule, now) = (history.start, history.rule, history.worlds[history.now])
  first = history.age - census_interval * length
  agree_in_each_lap(start, rule, now, first, length, censuses + length, 0)
  prove every census in taken + 1..taken + censuses + 1 {
    is_a_repeat(start, rule, census, taken)
  } by {
    into_cycle = census - 1 - (taken - length)
    agree_in_each_lap(start, rule, now, first, length, into_cycle, census_interval)
    agree_in_each_lap(start, rule, now, first, length, into_cycle, census_interval - look_back)

    // It repeats the census that was as far into the first lap.
    earlier = taken - length + into_cycle % length + 1
    prove agree(start, rule, census_interval * earlier, census_interval * census)
  }
}
