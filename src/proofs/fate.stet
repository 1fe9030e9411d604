// Why the censuses that aren't taken can't change whether a world has exploded.
part of fate

// Whether a world is at a census with this many generations to go, and has what the next one needs.
spec fn can_advance(past: History, earlier: World, remaining: Int, generations: Int) -> Bool {
  0 < remaining
    and past.age + remaining == generations
    and past.age % census_interval == 0
    and (past.is_regular or remaining < census_interval + look_back)
    and (remaining >= look_back
      or earlier.is_after(past.start, past.rule, max(past.age - look_back, 0)))
}

spec fn is_unexploded_until(end: Int, start: World, rule: Rule, generations: Int) -> Bool {
  every age: Int {
    if age <= end and is_census(age, generations) { looks_exploded_at(false, start, rule, age) }
  }
}

proof fn repeats_are_unexploded(
  start: World,
  rule: Rule,
  generations: Int,
  taken: Int,
  repeats: Int,
) {
  spec end = census_interval * (taken + repeats)

  require taken >= 0, repeats >= 0, end < generations
  require is_unexploded_until(census_interval * taken, start, rule, generations)
  require every census in taken + 1..taken + repeats + 1 {
    history.is_a_repeat(start, rule, census, taken)
  }

  claim is_unexploded_until(end, start, rule, generations)

  prove every age: Int {
    if census_interval * taken < age <= end and age % census_interval == 0 {
      looks_exploded_at(false, start, rule, age)
    }
  } by {
    prove every earlier in 1..taken + 1 {
      if history.agree(start, rule, census_interval * earlier, age) {
        looks_exploded_at(false, start, rule, age)
      }
    } by {
      repeat_looks_alike(false, start, rule, census_interval * earlier, age)
    }
  }
}

proof fn repeat_looks_alike(answer: Bool, start: World, rule: Rule, age: Int, other: Int) {
  require history.agree(start, rule, age, other), looks_exploded_at(answer, start, rule, age)
  claim looks_exploded_at(answer, start, rule, other)
}

spec fn has_settled(past: History) -> Bool {
  past.age >= 2 and past.latest().is_after(past.start, past.rule, past.age - 2)
}

proof fn comes_back(start: World, rule: Rule, now: World, age: Int, laps: Int) {
  require age >= 2, laps >= 0, now.is_after(start, rule, age - 2), now.is_after(start, rule, age)
  decreases laps
  claim now.is_after(start, rule, age + 2 * laps)

  if laps > 0 {
    comes_back(start, rule, now, age, laps - 1)
    history.agree_later(start, rule, now, age - 2, age + 2 * (laps - 1), 2)
  }
}

// What a settled world is like `more` generations on, it's like in every other generation after.
proof fn phase_recurs(past: History, phase: World, more: Int) {
  require has_settled(past), more >= 0
  require (more == 0 and phase == past.latest()) or phase.is_after(past.latest(), past.rule, more)
  claim every age: Int {
    if age >= past.age + more and (age - past.age - more) % 2 == 0 {
      looks_exploded_at(looks_exploded(phase, past.start), past.start, past.rule, age)
    }
  } by {
    laps = (age - past.age - more) / 2
    comes_back(past.start, past.rule, past.latest(), past.age, laps)
    world.ages_add_up(past.start, past.latest(), phase, past.rule, past.age + 2 * laps, more)
  }
}
