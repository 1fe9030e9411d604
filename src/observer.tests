import random
import ./flock { Individual }
import ./patch
import ./pattern { Cell, Orientation, Pattern }
import ./rule { Rule }
import ./samples {
  advanced, blinker, block, drawn, glider, life, lightweight, species_of, world_of,
}
import ./seeds { Seeds }
import ./species { Gait }

pub const ordinary = Plan {
  rule: life,
  seeds: Seeds.one(1),
  worlds_per_seed: 1,
  generations: 100,
  max_period: 30,
}

// What one observer finds in these worlds.
pub fn observed(starts: [World], plan: Plan, max_remembered: Size = usual_memory) -> Findings {
  var observer = Observer(plan, max_remembered)
  for start in starts { observer.watch(start) }
  observer.findings()
}

pub fn watched(start: Pattern, plan: Plan = ordinary) -> Findings {
  observed([world_of(start)], plan)
}

test "a glider is one sighting, however long it's watched" {
  findings = watched(glider, Plan { ..ordinary, generations: each(1, 2, 3, 13, 14, 1100) })
  expect findings.creatures
    == Map.of_pairs([(species_of(glider), Sightings { individuals: 1, worlds: 1 })])
}

test "each individual is counted under its species, whatever its pose or company" {
  findings = watched(Pattern.union([
    glider,
    glider.moved(Cell { y: 0, x: 5 }),
    glider.next(life).oriented(:quarter_turn).moved(Cell { y: 0, x: 110 }),
    lightweight.oriented(:mirror_x).moved(Cell { y: 80, x: 10 }),
    blinker.moved(Cell { y: 100, x: 64 }),
  ]))

  expect findings.creatures == Map.of_pairs([
    (species_of(glider), Sightings { individuals: 3, worlds: 1 }),
    (species_of(lightweight), Sightings { individuals: 1, worlds: 1 }),
  ])
}

test "a creature and its mirror image are two, though only one is tried" {
  ship = each(glider, samples.heavyweight)
  twin = ship.oriented(each(:mirror_x, :mirror_diagonal)).moved(Cell { y: 40, x: 70 })
  findings = watched(Pattern.union([ship, twin]), Plan { ..ordinary, generations: 4 })
  expect findings.creatures
    == Map.of_pairs([(species_of(ship), Sightings { individuals: 2, worlds: 1 })])
}

test "a creature that crashes later is still a sighting" {
  findings = watched(Pattern.union([glider, block.moved(Cell { y: 12, x: 12 })]))
  expect findings.creatures.get(species_of(glider)) == Sightings { individuals: 1, worlds: 1 }
}

test "a creature is seen even when it has no cell that it hadn't two generations ago" {
  (rule, ship) = (Rule.parse("B368/S245"), drawn("..o/...o/o.o/.o"))
  start = samples.evolved(ship, rule, 1)
  earlier = samples.evolved(start, rule, 11)
  expect samples.evolved(start, rule, 13).cells.all(cell => earlier.has(cell))
  expect watched(start, Plan { ..ordinary, rule, generations: 13 }).creatures.values()
    == [Sightings { individuals: 1, worlds: 1 }]
}

const wide_ship = "o....o/...oo.o/........o/........o/...oo.o/o....o"

test "a creature is seen though it's never one clump" {
  rule = Rule.parse("B2/S0")
  species = species_of(drawn(wide_ship), rule, 6)
  expect watched(drawn(wide_ship), Plan { ..ordinary, rule }).creatures.get(species)
    == Sightings { individuals: 1, worlds: 1 }
}

test "an observer that has to catch up often finds what one that never does finds" {
  set_time_limit(120s)
  plan = Plan {
    ..ordinary,
    rule: Rule.parse(each("B3/S23", "B2/S0")),
    generations: 60,
    max_period: 4,
  }

  starts = List.filled_by(30, index => patch.stirred_world(plan.seeds.at(0), index))
  expect observed(starts, plan, max_remembered: each(1, 8)) == observed(starts, plan)
}

fn plain_individuals(group: Pattern, plan: Plan) -> List<Individual> {
  period = samples.plain_period(group, plan.rule, plan.max_period) else return []
  flock.individuals(group, species_of(group, plan.rule, period))
}

// The plain version takes every census, and simulates each clump and wide group that it hasn't met
// in that pose, stirring or not. So it would also count a traveler that an oscillator holds in one
// place, but no such thing is known to turn up. It knows an individual by its cells in the world.
pub fn plain_sightings(start: World, plan: Plan) -> Map<Species, Sightings> {
  var now = copy start, most = Map<Species, Sightings>()
  var met = Map<Pattern, List<Individual>>()
  for generation in 1..=plan.generations {
    now = advanced(now, plan.rule, 1)
    if generation % 13 != 0 and generation != plan.generations { continue }
    var sighted = Set<Individual>()
    cells = samples.cells_of(now)
    for group in samples.plain_groups(cells, 2) + samples.plain_groups(cells, 3) {
      (pose, corner) = (group.at_origin(), group.bounds().corner)
      for one in met.get_or_insert_by(pose, () => plain_individuals(pose, plan)) {
        sighted.add(Individual { ..one, body: samples.wrapped(one.body.moved(corner)) })
      }
    }

    seen = sighted.map(one => one.species)
    for species in seen {
      individuals =
        max(seen.count(other => other == species), most.get(species)?.individuals else 0)
      most[species] = Sightings { individuals, worlds: 1 }
    }
  }

  most
}

fn expect_plain_sightings(plan: Plan, index: Int) {
  start = patch.stirred_world(plan.seeds.at(0), index)
  expect observed([start], plan).creatures == plain_sightings(start, plan)
}

test "a world's sightings are those of a plain census" {
  set_time_limit(120s)
  plan = Plan { ..ordinary, seeds: Seeds.one(2), generations: 80, max_period: 4 }
  expect_plain_sightings(plan, each(0..8))
}

test "no shortcut changes a world's sightings, under any rule" (any_rule: Rule, seed: u64) {
  set_time_limit(120s)
  rule = samples.huntable(any_rule)
  expect_plain_sightings(
    Plan {
      ..ordinary,
      rule,
      seeds: Seeds.one(seed),
      generations: 1 + Int(seed % 70),
      max_period: 8,
    },
    0,
  )
}

test "no shortcut changes a world's sightings, under rules that have many small creatures" {
  set_time_limit(120s)
  rule = Rule.parse(each("B2/S0", "B2/S", "B368/S245", "B38/S135"))
  expect_plain_sightings(Plan { ..ordinary, rule, generations: 54, max_period: 7 }, each(0..4))
}

// Most rules have nothing small that travels, so these are bred from some that have.
const menagerie: List<(Text, Text)> = [
  ("B3/S23", ".o./..o/ooo"),
  ("B3/S23", "o..o./....o/o...o/.oooo"),
  ("B368/S245", "..o/...o/o.o/.o"),
  ("B36/S125", ".o/..o.o//ooo"),
  ("B38/S135", "oo/..oo/...oo/..oo"),
  ("B38/S135", "o.o/..o.oo/o.o"),
  ("B34/S34", "oo/o.oo/.oo/.o"),
  ("B35/S236", ".o/..o/o..o/..o/.o"),
  ("B2/S", "o/.o/.o/o"),
  ("B2/S0", "o.o/...o/.o...o/o....o/....o"),
  ("B25/S4", "o/..o/..o/.o"),
  ("B2/S0", wide_ship),
  ("B2/S0", "o....o/...oo.o/.......o/.......o/...oo.o/o....o"),
  ("B2/S", "..o/o.o.o/......o/....o.o///.....o/......o/......o/.....o"),
]

test "a lone creature is seen at any census, in any phase" {
  set_time_limit(120s)
  (notation, drawing) = menagerie[each(0..menagerie.size)]
  rule = Rule.parse(notation)
  species = species_of(drawn(drawing), rule, 30)
  for age in 0..8 {
    start = samples.evolved(drawn(drawing), rule, age)
    for generations in [1, 2, 13] {
      // A phase with a far spark isn't one wide group.
      seen = samples.cells_of(advanced(world_of(start), rule, generations))
      if samples.plain_groups(seen, 3).size > 1 { continue }
      plan = Plan { ..ordinary, rule, generations }
      found = watched(start, plan).creatures
      expect found.get(species) == Sightings { individuals: 1, worlds: 1 }

      // There may be others, but only parts that fly alone.
      expect found.size == 1 or samples.plain_groups(seen, 2).size > 1
      expect found == plain_sightings(world_of(start), plan)
    }
  }
}

// Changes counts at random, wherever the ship can do without them.
fn bred(take rule: Rule, ship: Pattern, edit rng: random.Rng) -> Rule {
  for _ in 0..12 {
    count = u16(1) << rng.below(9)
    changed = if rng.chance(0.5) {
      samples.huntable(Rule { ..rule, birth: rule.birth ^ count })
    } else {
      Rule { ..rule, survival: rule.survival ^ count }
    }

    if samples.plain_period(ship, changed, 12) is not none { rule = changed }
  }

  rule
}

// Puts a pose of the ship in each of 16 plots. Some get a stray cell, which makes a clump that
// looks much like the ship and may turn into it.
fn fleet(ship: Pattern, rule: Rule, edit rng: random.Rng) -> World {
  world_of(Pattern.union(List.filled_by(16, plot => {
    pose = samples.evolved(ship, rule, rng.below(3)).oriented(Orientation.all[rng.below(8)])
    stray = Cell { y: rng.between(-2, 6), x: rng.between(-2, 6) }
    var cells = copy pose.at_origin().cells
    if plot > 0 and rng.chance(0.4) { cells.push(stray) }
    Pattern(cells).moved(Cell { y: plot / 4 * 32 - 3, x: plot % 4 * 32 - rng.below(8) })
  })))
}

test "no shortcut changes a fleet's sightings, under generated rules" (seed: u32) {
  set_time_limit(120s)
  var rng = random.new(seed)
  (notation, drawing) = menagerie[rng.below(menagerie.size)]
  rule = bred(Rule.parse(notation), drawn(drawing), edit rng)
  start = fleet(drawn(drawing), rule, edit rng)
  for generations in [rng.between(1, 2), rng.between(3, 80)] {
    plan = Plan { ..ordinary, rule, generations, max_period: rng.between(12, 16) }

    // With little memory, the tally is settled and its travelers are forgotten between censuses.
    found = observed([start], plan, max_remembered: Size(1) << rng.below(8)).creatures
    expect found == plain_sightings(start, plan)

    // The first plot's ship is seen at once, unless it may be in a phase that isn't one wide group.
    expect generations > 2 or not found.is_empty() or [0, 1, 2].any(age => {
      flock.pieces(samples.evolved(drawn(drawing), rule, age + generations), max_step: 3).size > 1
    })
  }
}

// Each plot has a few ships that head the same way. Some collide, and the rest fly in one clump, in
// one wide group or apart.
test "no shortcut changes the sightings of ships in close formation" (seed: u32) {
  set_time_limit(120s)
  var rng = random.new(seed)
  (notation, drawing) = menagerie[rng.below(menagerie.size)]
  rule = Rule.parse(notation)
  kinds = menagerie.filter(one => one.0 == notation and (one.1 == drawing or rng.chance(0.5)))
  start = world_of(Pattern.union(List.filled_by(9, plot => {
    ships = List.filled_by(rng.between(2, 3), _ => {
      ship = samples.evolved(drawn(kinds[rng.below(kinds.size)].1), rule, rng.below(4))
      ship.at_origin().moved(Cell { y: rng.below(16), x: rng.below(16) })
    })

    formation = Pattern.union(ships).oriented(Orientation.all[rng.below(8)])
    formation.at_origin().moved(Cell { y: plot / 3 * 42 - 9, x: plot % 3 * 42 - 9 })
  })))

  plan = Plan { ..ordinary, rule, generations: rng.between(1, 15), max_period: 12 }
  found = observed([start], plan, max_remembered: Size(1) << rng.below(8)).creatures
  expect found == plain_sightings(start, plan)
}

// In this phase, each of the engine's two escorts is a clump that flies alone.
test "a part that flies alone keeps its sighting, and isn't taken for another of its species" {
  engine = samples.schick_engine
  follower = samples.evolved(drawn(".o..o/o/o...o/oooo"), life, 2).moved(Cell { y: -2, x: 21 })
  (ships, lightweights) = each((copy [engine][..], 2), (copy [engine, follower][..], 3))
  found = watched(Pattern.union(ships).oriented(each(Orientation.all)), Plan {
    ..ordinary,
    generations: 3,
  })

  expect found.creatures == Map.of_pairs([
    (species_of(engine, life, 12), Sightings { individuals: 1, worlds: 1 }),
    (species_of(lightweight), Sightings { individuals: lightweights, worlds: 1 }),
  ])
}

test "a creature is listed even if its period is in the thousands" {
  set_time_limit(120s)
  plan = Plan { ..ordinary, rule: samples.slow_rule, generations: 30, max_period: 6000 }
  creatures = watched(samples.slow_ship, plan).creatures
  expect creatures.keys().map(one => one.gait) == [Gait { period: 5648, step: Cell { y: 0, x: 1 } }]
  expect creatures.values() == [Sightings { individuals: 1, worlds: 1 }]
}
