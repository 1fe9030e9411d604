import random
import ./pattern { Cell, Orientation, Pattern }
import ./rule { Rule }
import ./samples { drawn, evolved, glider, heavyweight, life, lightweight, members, species_of }
import ./seeds { Seeds }

fn plan_for(rule: Rule, max_period: Int) -> Plan {
  Plan { rule, seeds: Seeds.one(1), worlds_per_seed: 1, generations: 1, max_period }
}

// Each pattern takes two lines, so their headers are at 1, 3, 5 and so on.
fn file_of(patterns: [Pattern]) -> Text {
  patterns.flat_map(pattern => rle.write(pattern, life, Int.max_value())).join("\n")
}

fn collected(patterns: [Pattern], rule: Rule, max_period: Int) -> Collection {
  Collection.read(file_of(patterns), plan_for(rule, max_period))
}

fn beside(one: Pattern, other: Pattern, x: Int, y: Int) -> Pattern {
  Pattern.union([one, other.at_origin().moved(Cell { y, x })])
}

test "each species is credited to the first pattern that gave it, in any pose or flock" {
  convoy = beside(lightweight, heavyweight, 0, 20).oriented(:quarter_turn)
  patterns = [samples.block, convoy, lightweight, evolved(glider, life, 1), glider, convoy]
  expect collected(patterns, life, 4) == Collection {
    tried: 6,
    traveled: 5,
    lines: Map.of_pairs([
      (species_of(lightweight), 3),
      (species_of(heavyweight), 3),
      (species_of(glider), 7),
    ]),
  }
}

test "a pattern has to travel exactly as it's given" {
  pattern = each(
    drawn(""),
    drawn(".o...o/..o/ooo"),
    beside(glider, samples.block, 20, 0),
    beside(glider, lightweight, 20, 0),
    samples.r_pentomino,
  )

  expect collected([pattern], life, Int.max_value())
    == Collection { tried: 1, traveled: 0, lines: Map() }
}

test "a pattern has to travel under the hunt's rule, and within its longest period" {
  expect collected([glider], life, 3).traveled == 0
  expect collected([glider], Rule.parse(each("B2/S", "B13/S23", "B4/S23")), 200).traveled == 0
}

test "a convoy travels, though its leader is far ahead" {
  convoy = beside(glider, glider, 30, 30).oriented(each(Orientation.all))
  expect collected([convoy], life, 4).lines == Map.of_pairs([(species_of(glider), 1)])
}

test "a traveler has to fit in 62 by 62 cells in every phase" {
  way = each(Orientation.all)
  expect collected([beside(glider, glider, 59, 0).oriented(way)], life, 9).traveled == 1
  too_wide = each(beside(glider, glider, 60, 0), beside(glider, evolved(glider, life, 2), 59, 0))
  expect collected([too_wide.oriented(way)], life, 9).traveled == 0
}

// Tries each pattern by itself, a cell at a time.
fn plainly_collected(patterns: [Pattern], rule: Rule, max_period: Int) -> Collection {
  var traveled = 0, lines = Map<Species, Int>()
  for index, pattern in patterns {
    bounds = pattern.bounds()
    if max(bounds.width, bounds.height) > 62 { continue }
    if samples.plain_period(pattern, rule, max_period) is none { continue }
    traveled += 1
    for species in members(pattern, rule, max_period) {
      _ = lines.get_or_insert(species, 2 * index + 1)
    }
  }

  Collection { tried: patterns.size, traveled, lines }
}

test "a crowd of ships, convoys and debris gives what a plain simulation does" {
  set_time_limit(120s)
  (rule, ships) = each(
    (life, copy [glider, lightweight, heavyweight][..]),
    (samples.seeds, copy [samples.moon][..]),
  )

  var rng = random.new(1)
  patterns = List.filled_by(400, _ => {
    first = evolved(ships[rng.below(ships.size)], rule, rng.below(4)).at_origin()
    second = if rng.below(4) == 0 {
      samples.from_bits(u64(rng.below(1 << 20)))
    } else {
      evolved(ships[rng.below(ships.size)], rule, rng.below(4))
    }

    beside(first, second, rng.below(62), rng.below(62)).oriented(Orientation.all[rng.below(8)])
  })

  found = collected(patterns, rule, 6)
  expect found == plainly_collected(patterns, rule, 6)
  expect 50 < found.traveled < 350
}

test "small patterns give what a plain simulation does, under any rule" (
  rule: Rule,
  pictures: [u32; 8],
) {
  patterns = pictures.map(bits => samples.from_bits(bits & 0x0f0f_0f0f))
  huntable = samples.huntable(rule)
  expect collected(patterns, huntable, 5) == plainly_collected(patterns, huntable, 5)
}
