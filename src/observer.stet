// Takes the censuses of one world after another, and counts their creatures and their fates.
import ./circuit { Circuit }
import ./clumps { Reach }
import ./escape { Escape }
import ./fate { Course, Fate, ever_looks_exploded }
import ./frame { Frame }
import ./plan { Plan }
import ./small { Key, Memory }
import ./species { Species }
import ./tally { Census, Sightings, Tally, Traveler }
import ./trials { Ticket, Trials }
import ./twins { Build }
import ./world { World }

pub data Findings { creatures: Map<Species, Sightings> = Map(), fates: Map<Fate, Int> = Map() }

pub fn Findings.add(edit self, more: Findings) {
  for fate, worlds in more.fates { @fates.get_or_insert(fate, 0) += worlds }
  for species, sightings in more.creatures {
    @creatures.get_or_insert(species, Sightings {}).add(sightings)
  }
}

// An observer goes on without waiting to hear which clumps and wide groups travel. It catches up
// when it has too much on its mind, so that a long hunt needs no more memory than a short one.
pub type Observer {
  plan: Plan,
  circuit: Circuit,
  trials: Trials<Candidate>,
  tally: Tally,
  small_homebodies: Memory = Memory(),
  small_travelers: Map<Key, Traveler> = Map(),
  new_trials: List<(Build, Ticket)> = [],  // These are from this census.
  fates: Map<Fate, Int> = Map(),
  census: Census = Census { world: 0, number: 0 },
  max_remembered: Size,
}
  claim @circuit.rule == @plan.rule

// A clump or a wide group that's on trial, and how many of it or its twins were in the census.
data Candidate { census: Census, reach: Reach, key: Key?, count: u32 = 1 }

// An observer catches up at this many glimpses, and forgets its travelers if it has as many.
const usual_memory = 1 << 13

pub fn Observer.new(plan: Plan, max_remembered: Size = usual_memory) -> Observer {
  circuit = Circuit(plan.rule)
  Observer {
    plan,
    circuit,
    trials: Trials(circuit, Escape.under(plan.rule), plan.max_period),
    tally: Tally(plan.rule, plan.max_period),
    max_remembered,
  }
}

pub simd fn Observer.watch(edit self, start: World) {
  // Whatever is skipped, a census is of a true generation of its world, and compares that with the
  // one that was two before it.
  claim before Observer.take_census(_, now, then, _) {
    any age in 1..old @plan.generations + 1 {
      now.is_after(start, old @plan.rule, age)
        and then.is_after(start, old @plan.rule, max(age - 2, 0))
    }
  }

  // However early it's left, a world has exploded just if one of its censuses would say so.
  claim before Observer.end_world(_, fate) {
    ever_looks_exploded(fate is :exploded, start, old @plan.rule, old @plan.generations)
  }

  var course = Course(start, @circuit, @plan.generations), frame = Frame {}
  while course.remaining > 0 {
    course.advance(@circuit)
    if @plan.rule.allows_travel() {
      @take_census(course.history.latest(), course.earlier, edit frame)
    }

    course.skip_ahead(@circuit)
  }

  @end_world(course.fate())
}

fn Observer.end_world(edit self, fate: Fate) {
  @fates.increment(fate)
  @census.world += 1
}

simd fn Observer.take_census(edit self, now: World, earlier: World, edit frame: Frame) {
  skips_specks = @plan.rule.lives(false, 2)
  clumps.each_stirring(now, earlier, skips_specks, edit frame, (shape, reach) => {
    @examine(shape, reach)
  })

  @census.number += 1
  @new_trials.clear()
  if @trials.has_backlog() { @hear_verdicts(to_the_end: false) }
  if @tally.unsettled() >= @max_remembered {
    @hear_verdicts(to_the_end: true)
    @tally.settle()
    if @tally.traveler_count() >= @max_remembered {
      @tally.forget_travelers()
      @small_travelers.clear()
    }
  }
}

inline fn Observer.examine(edit self, shape: Frame, reach: Reach) {
  proved require shape.is_trimmed()

  key = small.key_of(shape)
  if key is some(known) {
    if @small_homebodies.has(known) { return }
    if @small_travelers.get(known) is some(traveler) { return @tally.add(@census, traveler, 1) }
  }

  build = Build.of(shape)
  for (other_build, ticket) in @new_trials {
    if other_build == build and twins.are_twins(shape, @trials.shape(ticket)) {
      @trials.tag(ticket).count += 1
      return
    }
  }

  if @trials.add(Candidate { census: @census, reach, key }, shape) is some(ticket) {
    @new_trials.push((build, ticket))
  } else if key is some(known) {
    @small_homebodies.add(known)
  }
}

fn Observer.hear_verdicts(edit self, to_the_end: Bool) {
  for verdict in @trials.work(to_the_end) {
    if verdict.journey is some(journey) {
      traveler = @tally.identify(journey, verdict.tag.reach)
      @tally.add(verdict.tag.census, traveler, verdict.tag.count)
      if verdict.tag.key is some(key) { @small_travelers[key] = traveler }
    } else if verdict.tag.key is some(key) {
      @small_homebodies.add(key)
    }
  }
}

pub fn Observer.findings(edit self) -> Findings {
  @hear_verdicts(to_the_end: true)
  Findings { creatures: @tally.totals(), fates: @fates }
}
