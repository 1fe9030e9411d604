import ./pattern { Cell, Pattern }
import ./samples { glider, heavyweight, life, lightweight, species_of }
import ./seeds { Seeds }

const ordinary = Plan {
  rule: life,
  seeds: Seeds.one(7),
  worlds_per_seed: 2000,
  generations: 500,
  max_period: 200,
}

fn sighted(ships: [(Pattern, Int)]) -> Findings {
  var findings = Findings { fates: Map.of_pairs([(Fate.active, 1990), (Fate.died_out, 10)]) }
  for (ship, worlds) in ships {
    findings.creatures[species_of(ship)] = Sightings { individuals: 2 * worlds, worlds }
  }

  findings
}

fn speed_of(x: Int, y: Int, period: Int) -> Text { speed(Gait { period, step: Cell { y, x } }) }

test speed_of {
  1, 1, 4  => "c/4 diagonal"
  2, 0, 4  => "c/2 orthogonal"
  4, 0, 4  => "c orthogonal"
  4, 0, 10 => "2c/5 orthogonal"
  2, 1, 6  => "(2,1)c/6 oblique"
  4, 2, 12 => "(2,1)c/6 oblique"
  4, 2, 13 => "(4,2)c/13 oblique"
  6, 4, 24 => "(3,2)c/12 oblique"
}

test "an entry has a name, a portrait, a period, a speed and a count of sightings" {
  expect write(ordinary, sighted([(glider, 1500)])) == """
    A FIELD GUIDE TO B3/S23
    {"═".repeat(80)}

    Neighbors for birth: 3
    Neighbors for survival: 2 or 3

    We stirred up 2,000 worlds of 128 by 128 cells, from seed 7.
    Within 500 generations:
          10 died out
       1,990 stayed active

    We looked for creatures up to 62 cells across, with periods up to 200.
    We found 1 species.

    1. Micronympha magnirostris
    {"─".repeat(80)}
       ██· ██·    · · ██·    · ██· ·    · · ██·    · · · ·
       · ████·    ██· ██·    · · ████   · · · ██   · ██· ██
       · ██· ·    · ████·    · ████·    · ██████   · · ████
       · · · ·    · · · ·    · · · ·    · · · ·    · · ██·
       gen 0      gen 1      gen 2      gen 3      gen 4

       Period     4 generations
       Speed      c/4 diagonal: 1 cell east and 1 south each period
       Size       5 cells
       Sightings  3,000 in 1,500 worlds (abundant)
       RLE        x = 3, y = 3, rule = B3/S23
                  obo$b2o$bo!
    """
}

test "the commonest come first, and ties don't depend on which was found first" {
  ships = [(heavyweight, 30), (glider, 1), (lightweight, 30)]
  text = write(ordinary, sighted(ships))
  expect text == write(ordinary, sighted(ships.reversed()))
  expect text.lines().filter_map(line => line.strip_prefix("   Size       "))
    == ["9 cells", "13 cells", "5 cells"]
}

test "an empty guide says why it's empty" {
  (notation, fate, expected) = each(
    ("B3/S12345", Fate.exploded, "This universe explodes."),
    ("B3/S", Fate.died_out, "This universe is barren."),
    ("B3/S23", Fate.settled, "Its creatures may just be rare."),
    ("B13/S23", Fate.exploded, "With birth on 1,"),
    ("B45/S23", Fate.settled, "Without birth on 2 or 3,"),
  )

  findings = Findings { fates: Map.of_pairs([(fate, 2000)]) }
  text = write(Plan { ..ordinary, rule: Rule.parse(notation) }, findings)
  expect text.contains("Nothing was seen to travel.\n{expected}")
}

test "several seeds' worlds are counted together, for the columns, the rarities and the advice" {
  several = Plan { ..ordinary, seeds: Seeds.parse("9,01-3"), worlds_per_seed: 500 }
  var findings = sighted([(glider, each(10, 11, 100, 101, 500, 501))])
  exploded = each(1000, 1001)
  findings.fates = Map.of_pairs([(Fate.exploded, exploded), (Fate.active, 2000 - exploded)])
  expect write(several, findings) == write(ordinary, findings).replace("seed 7.", "seeds 9,01-3.")
}

fn holding(ships: [(Pattern, Int)], tried: Int) -> Collection {
  lines = Map.of(ships, ((ship, line)) => (species_of(ship), line))
  Collection { tried, traveled: tried, lines }
}

fn facts(guide: Str, label: Str) -> List<Text> {
  guide.lines().filter_map(line => line.strip_prefix("   {label}")).map(rest => copy rest.trim())
}

test "a collection's species follow the hunt's, smallest first, and each says where it's from" {
  kept = holding([(heavyweight, 1234), (glider, 7)], 2)
  text = write(ordinary, sighted([(lightweight, 1)]), kept)
  expect text.contains("It adds 2 species to this guide, and gains 1.\n\n1. ")
  expect facts(text, "Size") == ["9 cells", "5 cells", "13 cells"]
  expect facts(text, "Sightings") == ["2 in 1 world (rare)", "none", "none"]
  expect facts(text, "Collected") == ["just now", "at line 7", "at line 1234"]
}

test "a collection only adds to the guide, which keeps its advice, order, names and sightings" {
  findings = if each(false, true) { sighted([(glider, 1), (heavyweight, 9)]) } else { sighted([]) }
  text = write(ordinary, findings, holding([(lightweight, 1), (glider, 3)], 2))
  paragraphs = text.split_text("\n\n").list().filter(part => not part.starts_with("We tried"))
  rest = paragraphs.join("\n\n").lines().filter(line => not line.starts_with("   Collected"))
  expect rest.join("\n").starts_with(write(ordinary, findings) + "\n\n")
}

fn paragraph_for(tried: Int) -> Text { exchange(holding([], tried), []).lines()[0] }

test paragraph_for {
  0    => "We tried 0 patterns from the collection, and 0 traveled."
  1    => "We tried 1 pattern from the collection, and 1 traveled."
  2500 => "We tried 2,500 patterns from the collection, and 2,500 traveled."
}

test "the collection gains the hunt's new species in the guide's order, as the guide has them" {
  var findings = sighted([(glider, 1), (lightweight, 2), (heavyweight, 3)])
  engine = species_of(samples.schick_engine, life, 12)
  findings.creatures[engine] = Sightings { individuals: 9, worlds: 9 }
  kept = holding([(lightweight, 1)], 1)
  gained = gains(findings, kept)
  expect gained.map(find => find.species) == [engine, species_of(heavyweight), species_of(glider)]
  expect gained[0].text.lines().size > 3

  text = write(ordinary, findings, kept)
  for find in gained {
    lines = find.text.lines()
    expect text.contains(". {lines[0].trim_prefix("#N ")}\n")
    expect text.contains("just now\n   RLE        {lines[1..].join("\n              ")}")
  }
}
