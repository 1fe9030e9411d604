// Follows a world to its fate, stopping at each census that could show something new.
part proofs/fate

import ./circuit { Circuit }
import ./history { History, census_interval, look_back }
import ./plan { Positive }
import ./rule { Rule }
import ./world { World, cell_count }

// How a world was doing when we stopped watching it.
pub type Fate = died_out | settled | active | exploded

// A world has exploded if it looks like this at any census. That stands even if it dies later, as a
// replicator does when it meets itself around the edges.
spec fn looks_exploded(now: World, start: World) -> Bool {
  now.population() >= 2 * start.population() and 8 * now.population() >= cell_count
}

// Whether the plain simulation looks exploded at this age, or else whether it doesn't.
spec fn looks_exploded_at(answer: Bool, start: World, rule: Rule, age: Int) -> Bool {
  opaque
  any now: World {
    now.is_after(start, rule, age) and looks_exploded(now, start) == answer
  }
}

spec fn is_census(age: Int, generations: Int) -> Bool {
  1 <= age <= generations and (age % census_interval == 0 or age == generations)
}

// Whether it looks exploded at some census, or else whether it does at none.
pub spec fn ever_looks_exploded(answer: Bool, start: World, rule: Rule, generations: Int) -> Bool {
  if answer {
    any age: Int {
      is_census(age, generations) and looks_exploded_at(true, start, rule, age)
    }
  } else {
    every age: Int {
      if is_census(age, generations) { looks_exploded_at(false, start, rule, age) }
    }
  }
}

// A world that's being watched. `earlier` is what its latest census is compared with.
pub type Course {
  pub readonly history: History,
  pub readonly earlier: World,
  scratch: World,
  pub readonly generations: ProofOnly<Int>,
  pub readonly remaining: Int,
  exploded_population: Int,
  has_exploded: Bool = false,
  is_settled: Bool = false,
}
  claim @exploded_population == max(2 * @history.start.population(), cell_count / 8)
  claim @remaining == 0 or can_advance(@history, @earlier, @remaining, @generations)

  // `has_exploded` accounts for every census so far, whether it was taken or skipped.
  claim if @has_exploded {
    ever_looks_exploded(true, @history.start, @history.rule, @generations)
  } else {
    is_unexploded_until(@generations - @remaining, @history.start, @history.rule, @generations)
  }

  claim if @is_settled and @remaining > 0 {
    has_settled(@history)
      and (@has_exploded or not looks_exploded(@history.latest(), @history.start))
  }

pub inline fn Course.new(start: World, circuit: Circuit, generations: Positive) -> Course {
  history = History(start, circuit)
  exploded_population = max(2 * history.population(), cell_count / 8)
  Course {
    history,
    earlier: start,
    scratch: World(),  // As a default, this would be copied, which is slower.
    generations: proof_only(generations),
    remaining: generations,
    exploded_population,
  }
}

// Goes on to the next census.
pub inline fn Course.advance(edit self, circuit: Circuit) {
  proved require circuit.rule == @history.rule, @remaining > 0
  claim 1 <= @history.age <= @generations
  claim @earlier.is_after(@history.start, circuit.rule, max(@history.age - look_back, 0))

  stride = min(@remaining, census_interval)
  @history.advance(circuit, stride, edit @earlier, edit @scratch)
  @remaining -= stride
  @is_settled = @history.latest().is_same_as(@earlier)
  is_exploded = @history.population() >= @exploded_population
  prove looks_exploded_at(is_exploded, @history.start, circuit.rule, @history.age)
  @has_exploded = @has_exploded or is_exploded
}

// Passes over the censuses that could show nothing new.
pub inline fn Course.skip_ahead(edit self, circuit: Circuit) {
  proved require circuit.rule == @history.rule

  if @is_settled { @skip_to_end(circuit) } else { @skip_cycles() }
}

// A world that has settled alternates between two phases, so later censuses see nothing stir. But
// if the next is an odd number of generations on, it has the other phase's population.
inline fn Course.skip_to_end(edit self, circuit: Circuit) {
  proved require circuit.rule == @history.rule, @is_settled

  proof if @remaining > 0 { phase_recurs(@history, @history.latest(), 0) }

  stride = min(@remaining, census_interval)
  if stride % 2 == 1 {
    var other = World()
    other.succeed(@history.latest(), circuit, 1, edit @scratch)
    is_exploded = other.population() >= @exploded_population
    proof phase_recurs(@history, other, 1)
    prove looks_exploded_at(is_exploded, @history.start, circuit.rule, @history.age + stride)
    @has_exploded = @has_exploded or is_exploded
  }

  @remaining = 0
}

// Once a world is in a cycle, its censuses only repeat, apart from one that's cut short at the end.
// Enough generations are left for the next to look back on.
inline fn Course.skip_cycles(edit self) {
  proved require not @is_settled

  repeats = (@remaining - look_back) / census_interval
  spec taken = @history.age / census_interval
  if repeats > 0 and @history.skip_repeats(repeats) {
    proof if not @has_exploded {
      repeats_are_unexploded(@history.start, @history.rule, @generations, taken, repeats)
    }

    @remaining -= repeats * census_interval
  }
}

pub inline fn Course.fate(self) -> Fate {
  proved require @remaining == 0
  claim ever_looks_exploded(result is :exploded, @history.start, @history.rule, @generations)

  fate_of(@has_exploded, @history.population(), @is_settled)
}

table fate_of(has_exploded: Bool, population: Int, is_settled: Bool) -> Fate {
  true  | _ | _     => :exploded
  false | 0 | _     => :died_out
  false | _ | true  => :settled
  false | _ | false => :active
}
