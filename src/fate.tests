import ./observer { Findings, observed, ordinary, plain_sightings, watched }
import ./patch
import ./pattern { Cell, Pattern }
import ./plan { Plan }
import ./samples {
  advanced, blinker, block, drawn, glider, life, lightweight, species_of, world_of,
}
import ./tally { Sightings }

test "each world has one fate" {
  expect watched(drawn("o")).fates.keys() == [:died_out]
  expect watched(each(block, blinker)).fates.keys() == [:settled]
  expect watched(glider).fates.keys() == [:active]
}

test "a world that's down to blinkers has settled, even one generation after a census" {
  start = drawn("oo.o/.o/o.o")
  expect samples.evolved(start, life, 14) == samples.evolved(start, life, 12)
  expect watched(start, Plan { ..ordinary, generations: 14 }).fates.keys() == [:settled]
}

test "a replicator has exploded, though it cancels itself out around the edges" {
  replicator = Rule.parse("B1357/S1357")
  expect advanced(world_of(glider), replicator, 100).population() == 0
  patches =
    Pattern.union([0, 1, 2, 3, 4, 5, 6, 7].map(i => glider.moved(Cell { y: 5 * i, x: 3 * i })))
  expect watched(patches, Plan { ..ordinary, rule: replicator }).fates.keys() == [:exploded]
}

// The plain version watches every generation, even of a world that has settled or is in a cycle.
fn plain_fate(start: World, plan: Plan) -> Fate {
  var worlds: List<World> = [start], has_exploded = false
  for generation in 1..=plan.generations {
    worlds.push(advanced(worlds[generation - 1], plan.rule, 1))
    if generation % 13 != 0 and generation != plan.generations { continue }
    population = worlds[generation].population()
    has_exploded = has_exploded or population >= max(2 * start.population(), 2048)
  }

  last = worlds[plan.generations]
  if has_exploded { return :exploded }
  if last.population() == 0 { return :died_out }
  if last == worlds[max(plan.generations - 2, 0)] { :settled } else { :active }
}

// From generation 26 on, this world alternates, and it only looks exploded in odd generations.
test "a world that has settled explodes if a later census sees its fuller phase" {
  (generations, expected) = each(
    (26, Fate.settled),
    (27, Fate.exploded),
    (28, Fate.settled),
    (38, Fate.settled),
    (39, Fate.exploded),
    (40, Fate.exploded),
    (500, Fate.exploded),
  )

  plan = Plan { ..ordinary, rule: Rule.parse("B345678/S45678"), generations }
  start = patch.stirred_world(586, 0)
  expect plain_fate(start, plan) == expected
  expect observed([start], plan).fates.keys() == [expected]
}

test "a world that's in a cycle has the fate and sightings that it would if it were watched" {
  set_time_limit(120s)
  plan = Plan { ..ordinary, rule: Rule.parse("B368/S245"), generations: each(130, 131, 132, 200) }
  start = patch.stirred_world(1, each(0..12))
  findings = observed([start], plan)
  expect findings.fates.keys() == [plain_fate(start, plan)]
  expect findings.creatures == plain_sightings(start, plan)
}

// Sixteen spaceships circle the world, which repeats every 16 generations. In every even one they
// brush a blinker, and so they're only seen in the odd ones.
fn convoy(age: Int) -> Pattern {
  blinkers = [-4, 6].map(y => drawn("o/o/o").moved(Cell { y, x: 7 }))
  section = Pattern.union([lightweight, blinkers[0], blinkers[1]])
  Pattern.union(List.filled_by(16, i => {
    samples.evolved(section, life, age).moved(Cell { y: 50, x: 8 * i })
  }))
}

test "skipping a cycle loses no creature that's only seen in some of its censuses" {
  set_time_limit(120s)
  start = convoy(each(0, 1))
  plan = Plan { ..ordinary, generations: each(13, 26, 208, 220, 221, 222, 300), max_period: 4 }
  findings = watched(start, plan)
  expect findings.fates.keys() == [plain_fate(world_of(start), plan)]
  expect findings.creatures == plain_sightings(world_of(start), plan)
}

test "a convoy that's hidden at the first census is counted once, however long it circles" {
  expect watched(convoy(1), Plan { ..ordinary, generations: 13 }).creatures.is_empty()
  expect watched(convoy(1), Plan { ..ordinary, generations: Int.max_value() }).creatures
    == Map.of_pairs([(species_of(lightweight), Sightings { individuals: 16, worlds: 1 })])
}

test "a world that's in a cycle takes no time, however long it's watched" {
  becomes_pulsar = drawn("ooooo.ooooo")
  findings = watched(becomes_pulsar, Plan { ..ordinary, generations: Int.max_value() })
  expect findings == Findings { fates: Map.of_pairs([(:active, 1)]) }
}
