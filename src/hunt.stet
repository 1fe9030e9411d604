// Runs many worlds, and counts the creatures that turn up in them.
part proofs/hunt

import cores
import parallel
import ./circuit { Circuit }
import ./clumps { Reach }
import ./escape { Escape }
import ./frame { Frame }
import ./history { History, census_interval, look_back }
import ./patch
import ./plan { Plan }
import ./rule { Rule }
import ./small { Key, Memory }
import ./species { Species }
import ./tally { Census, Sightings, Tally, Traveler }
import ./trials { Ticket, Trials }
import ./twins { Build }
import ./world { World, cell_count }

// How a world was doing when we stopped watching it.
pub type Fate = died_out | settled | active | exploded

pub data Findings { creatures: Map<Species, Sightings> = Map(), fates: Map<Fate, Int> = Map() }

pub fn run(plan: Plan) -> Findings {
  require not plan.rule.fills_empty_space()

  // The findings are sums over worlds, so it doesn't matter which observer gets which.
  finished = parallel.work_through(
    Expedition { plan },
    at_once: cores.count(),
    next: (edit expedition) => expedition.next_job(),
    run: (take job) => job.run(plan),
    finish: (edit expedition, take report) => expedition.file(report),
  )

  finished.findings
}

// Hands out a few worlds at a time, so that the cores finish together even if some are slower.
type Expedition {
  plan: Plan,
  next_world: Int = 0,
  idle: List<Box<Observer>> = [],
  findings: Findings = Findings {},
}

const worlds_per_job = 32

type Job = watch(observer: Box<Observer>?, first: Int, end: Int) | conclude(Box<Observer>)
type Report = idle(Box<Observer>) | concluded(Findings)

fn Expedition.next_job(edit self) -> Job? {
  if @next_world == @plan.worlds() { return :conclude(try @idle.pop()) }
  first = @next_world
  @next_world += min(worlds_per_job, @plan.worlds() - first)
  :watch(@idle.pop(), first, @next_world)
}

fn Job.run(take self, plan: Plan) -> Report {
  match take self {
    :watch(idle, first, end) => {
      var observer = take idle else Box.of(Observer(plan))
      for number in first..end {
        (seed, index) = plan.origin(number)
        observer.watch(patch.stirred_world(seed, index))
      }

      :idle(observer)
    }
    :conclude(idle) => {
      var observer = take idle
      :concluded(observer.findings())
    }
  }
}

fn Expedition.file(edit self, take report: Report) {
  match take report {
    :idle(observer) => @idle.push(observer)
    :concluded(findings) => @findings.add(findings)
  }
}

fn Findings.add(edit self, more: Findings) {
  for fate, worlds in more.fates { @fates.get_or_insert(fate, 0) += worlds }
  for species, sightings in more.creatures {
    @creatures.get_or_insert(species, Sightings {}).add(sightings)
  }
}

// Watches one world after another, without waiting to hear which of their clumps travel. It catches
// up when it has too much on its mind, so that a long hunt needs no more memory than a short one.
type Observer {
  plan: Plan,
  circuit: Circuit,
  trials: Trials<Candidate>,
  tally: Tally,
  small_homebodies: Memory = Memory(),
  small_travelers: Map<Key, Traveler> = Map(),
  new_trials: List<(Build, Ticket)> = [],  // These are from this census.
  fates: Map<Fate, Int> = Map(),
  census: Census = Census { world: 0, number: 0 },
  max_remembered: Size,
}
  claim @circuit.rule == @plan.rule

// A clump or a wide group that's on trial, and how many of it or its twins were in the census.
data Candidate { census: Census, reach: Reach, key: Key?, count: u32 = 1 }

// An observer catches up once it has this many glimpses, and forgets this many travelers.
const usual_memory = 1 << 13

fn Observer.new(plan: Plan, max_remembered: Size = usual_memory) -> Observer {
  circuit = Circuit(plan.rule)
  Observer {
    plan,
    circuit,
    trials: Trials(circuit, Escape.under(plan.rule), plan.max_period),
    tally: Tally(plan.rule, plan.max_period),
    max_remembered,
  }
}

// Whether the plain simulation's population has doubled by this age, and fills an eighth of the
// world, or else whether it hasn't.
spec fn looks_exploded_at(answer: Bool, start: World, rule: Rule, age: Int) -> Bool {
  opaque
  any now: World {
    now.is_after(start, rule, age) and looks_exploded(now, start) == answer
  }
}

spec fn looks_exploded(now: World, start: World) -> Bool {
  now.population() >= 2 * start.population() and 8 * now.population() >= cell_count
}

spec fn is_census(age: Int, generations: Int) -> Bool {
  1 <= age <= generations and (age % census_interval == 0 or age == generations)
}

// Whether some census finds that the world looks exploded, or else whether none does.
spec fn ever_looks_exploded(answer: Bool, start: World, rule: Rule, generations: Int) -> Bool {
  if answer {
    any age: Int {
      is_census(age, generations) and looks_exploded_at(true, start, rule, age)
    }
  } else {
    every age: Int {
      if is_census(age, generations) { looks_exploded_at(false, start, rule, age) }
    }
  }
}

simd fn Observer.watch(edit self, start: World) {
  // Whatever is skipped, a census is of a true generation of its world, and compares that with the
  // one that was two before it.
  claim before Observer.take_census(_, now, then, _) {
    any age in 1..old @plan.generations + 1 {
      now.is_after(start, old @plan.rule, age)
        and then.is_after(start, old @plan.rule, max(age - 2, 0))
    }
  }

  // However early it's left, a world has exploded just if one of its censuses would say so.
  claim before fate(has_exploded, _, _) {
    ever_looks_exploded(has_exploded, start, old @plan.rule, old @plan.generations)
  }

  var history = History(start, @circuit), earlier = copy start, scratch = World(), frame = Frame {}

  // A world has exploded once its population has doubled and fills an eighth of it. That stands
  // even if it dies later, as a replicator does when it meets itself around the edges.
  exploded_population = max(2 * history.population(), cell_count / 8)
  var remaining: Int = @plan.generations, is_settled = false, has_exploded = false
  while remaining > 0 and not is_settled {
    invariant remaining >= 0 and history.age + remaining == @plan.generations
    invariant history.is_regular or remaining < census_interval + look_back
    invariant remaining >= look_back
      or earlier.is_after(start, @plan.rule, max(history.age - look_back, 0))
    invariant remaining == 0 or history.age % census_interval == 0
    invariant if has_exploded {
      ever_looks_exploded(true, start, @plan.rule, @plan.generations)
    } else {
      is_unexploded_until(history.age, start, @plan.rule, @plan.generations)
    }

    invariant if is_settled and remaining > 0 {
      has_settled(history) and (has_exploded or not looks_exploded(history.latest(), start))
    }

    stride = min(remaining, census_interval)
    history.advance(@circuit, stride, edit earlier, edit scratch)
    remaining -= stride
    is_settled = history.latest().is_same_as(earlier)
    has_exploded = has_exploded or history.population() >= exploded_population
    prove looks_exploded_at(
      history.population() >= exploded_population,
      start,
      @plan.rule,
      history.age,
    )
    if @plan.rule.allows_travel() { @take_census(history.latest(), earlier, edit frame) }

    // Once a world is in a cycle, its censuses only repeat, apart from one that's cut short at the
    // end. Enough generations are left for the next to look back on.
    repeats = (remaining - look_back) / census_interval
    spec taken = history.age / census_interval
    if not is_settled and repeats > 0 and history.skip_repeats(repeats) {
      proof if not has_exploded {
        repeats_are_unexploded(start, @plan.rule, @plan.generations, taken, repeats)
      }

      remaining -= repeats * census_interval
    }
  }

  proof if remaining > 0 { phase_recurs(history, history.latest(), 0) }

  // A world that has settled alternates between two phases, so later censuses see nothing stir.
  // But if the next is an odd number of generations on, it has the other phase's population.
  next_stride = min(remaining, census_interval)
  if next_stride % 2 == 1 {
    var other = World()
    other.succeed(history.latest(), @circuit, 1, edit scratch)
    has_exploded = has_exploded or other.population() >= exploded_population
    proof phase_recurs(history, other, 1)
    prove looks_exploded_at(
      looks_exploded(other, start),
      start,
      @plan.rule,
      history.age + next_stride,
    )
  }

  @fates.increment(fate(has_exploded, history.population(), is_settled))
  @census.world += 1
}

simd fn Observer.take_census(edit self, now: World, earlier: World, edit frame: Frame) {
  skips_specks = @plan.rule.lives(false, 2)
  clumps.each_stirring(now, earlier, skips_specks, edit frame, (shape, reach) => {
    @examine(shape, reach)
  })

  @census.number += 1
  @new_trials.clear()
  if @trials.has_backlog() { @hear_verdicts(to_the_end: false) }
  if @tally.unsettled() >= @max_remembered {
    @hear_verdicts(to_the_end: true)
    @tally.settle()
    if @tally.traveler_count() >= @max_remembered {
      @tally.forget_travelers()
      @small_travelers.clear()
    }
  }
}

inline fn Observer.examine(edit self, shape: Frame, reach: Reach) {
  proved require shape.is_trimmed()

  key = small.key_of(shape)
  if key is some(known) {
    if @small_homebodies.has(known) { return }
    if @small_travelers.get(known) is some(traveler) { return @tally.add(@census, traveler, 1) }
  }

  build = Build.of(shape)
  for (other_build, ticket) in @new_trials {
    if other_build == build and twins.are_twins(shape, @trials.shape(ticket)) {
      @trials.tag(ticket).count += 1
      return
    }
  }

  if @trials.add(Candidate { census: @census, reach, key }, shape) is some(ticket) {
    @new_trials.push((build, ticket))
  } else if key is some(known) {
    @small_homebodies.add(known)
  }
}

fn Observer.hear_verdicts(edit self, to_the_end: Bool) {
  for verdict in @trials.work(to_the_end) {
    if verdict.journey is some(journey) {
      traveler = @tally.identify(journey.shape, verdict.tag.reach, journey.period)
      @tally.add(verdict.tag.census, traveler, verdict.tag.count)
      if verdict.tag.key is some(key) { @small_travelers[key] = traveler }
    } else if verdict.tag.key is some(key) {
      @small_homebodies.add(key)
    }
  }
}

fn Observer.findings(edit self) -> Findings {
  @hear_verdicts(to_the_end: true)
  Findings { creatures: @tally.totals(), fates: @fates }
}

table fate(has_exploded: Bool, population: Int, is_settled: Bool) -> Fate {
  true  | _ | _     => :exploded
  false | 0 | _     => :died_out
  false | _ | true  => :settled
  false | _ | false => :active
}
