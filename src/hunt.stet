// Runs many worlds, and counts the creatures that turn up in them.
import parallel
import ./adder
import ./circuit { Circuit }
import ./clumps
import ./flock
import ./patch
import ./pen
import ./rule { Rule }
import ./shape { Shape }
import ./species { Species }
import ./world { World, cell_count }

pub type Positive = Int where it >= 1, "must be at least 1"

pub data Plan {
  rule: Rule,
  seed: u64,
  worlds: Positive,
  generations: Positive,
  max_period: Positive,
}

// How a world was doing when we stopped watching it.
pub type Fate = died_out | settled | active | overrun

pub data Sightings { individuals: Int = 0, worlds: Int = 0 }

pub data Findings { creatures: Map<Species, Sightings> = Map(), fates: Map<Fate, Int> = Map() }

// This is a prime, so that successive censuses catch a creature in different phases.
const census_interval = 13

// The worlds are shared among the cores in this many batches.
const batch_count = 16

pub fn run(plan: Plan) -> Findings {
  require not plan.rule.fills_empty_space()

  batches = parallel.filled_by(batch_count, batch => {
    var observer = Observer { plan, circuit: Circuit(plan.rule) }, findings = Findings {}
    for index in batch..plan.worlds by batch_count {
      findings.add(observer.watch(patch.stirred_world(plan.seed, index)))
    }

    findings
  })

  var total = Findings {}
  for findings in batches { total.add(findings) }
  total
}

fn Findings.add(edit self, more: Findings) {
  for fate, worlds in more.fates { @fates.get_or_insert(fate, 0) += worlds }
  for species, sightings in more.creatures {
    edit total = @creatures.get_or_insert(species, Sightings {})
    total.individuals += sightings.individuals
    total.worlds += sightings.worlds
  }
}

// Watches one world after another. The same few shapes keep turning up, so it remembers which
// creatures each one holds. It starts afresh when it's full, so that a long hunt needs no more
// memory than a short one.
type Observer {
  plan: Plan,
  circuit: Circuit,
  known: Map<Shape, List<Species>> = Map(),
  max_known: Size = 1 << 16,
}

fn Observer.watch(edit self, start: World) -> Findings {
  // A world is overrun once its population has doubled and fills an eighth of it. That stands even
  // if it dies later, as a replicator does when it meets itself around the edges.
  overrun_population = max(2 * start.population(), cell_count / 8)

  // A creature is seen again at each census, so only the most at any one time are sure to be
  // different individuals.
  var creatures = Map<Species, Sightings>()
  var world = start, remaining: Int = @plan.generations, is_settled = false, is_overrun = false
  while remaining > 0 and not is_settled {
    stride = min(remaining, census_interval)
    look_back = min(stride, 2)
    world.advance(@circuit, stride - look_back)
    earlier = world
    world.advance(@circuit, look_back)
    remaining -= stride
    is_settled = world == earlier
    is_overrun = is_overrun or world.population() >= overrun_population
    for species, count in @census(world, earlier) {
      edit most = creatures.get_or_insert(species, Sightings { worlds: 1 })
      most.individuals = max(most.individuals, count)
    }
  }

  Findings {
    creatures,
    fates: Map.of_pairs([(fate(is_overrun, world.population(), is_settled), 1)]),
  }
}

fn Observer.census(edit self, now: World, earlier: World) -> Map<Species, Int> {
  var counts = Map<Species, Int>()
  if @known.size >= @max_known { @known.clear() }
  for shape in clumps.stirring(now, earlier) {
    for species in @known.get_or_insert_by(shape, () => creatures_in(shape, @plan)) {
      counts.increment(species)
    }
  }

  counts
}

fn creatures_in(shape: Shape, plan: Plan) -> List<Species> {
  period = pen.travel_period(shape, adder.Circuit(plan.rule), plan.max_period) else return []
  members = flock.members(shape.unpacked(), plan.rule, period)
  if members.is_empty() {
    panic("what travels in the pen travels in a plain simulation")
  }

  members
}

table fate(is_overrun: Bool, population: Int, is_settled: Bool) -> Fate {
  true  | _ | _     => :overrun
  false | 0 | _     => :died_out
  false | _ | true  => :settled
  false | _ | false => :active
}
