// Writes up a hunt as a field guide.
import ./collection { Collection, Specimen }
import ./drawing
import ./fate { Fate }
import ./names
import ./observer { Findings }
import ./plan { Plan }
import ./rle
import ./row
import ./rule { Counts, Rule, listed }
import ./shape
import ./species { Gait, Species, Velocity }
import ./tally { Sightings }

const page_width = 80
const indent = "   "
const label_width = 11
const rle_width = page_width - indent.size - label_width

pub fn write(plan: Plan, findings: Findings, collection: Collection? = none) -> Text {
  var sections: List<Text> = [title(plan.rule), expedition(plan, findings), verdict(plan, findings)]
  listings = contents(findings, collection)
  if collection is some(kept) { sections.push(exchange(kept, listings)) }
  for i, listing in listings { sections.push(entry(i + 1, listing, plan, collection)) }
  sections.join("\n\n")
}

// Returns what the collection gains, as it's named and drawn in the guide, and in the same order.
pub fn gains(findings: Findings, kept: Collection) -> List<Specimen> {
  contents(findings, kept).filter_map(listing => {
    species = listing.species
    if kept.lines.has(species) { return none }
    lines = rle.write(species.portrait, species.rule, rle_width)
    Specimen { species, text: "#N {listing.name}\n{lines.join("\n")}\n" }
  })
}

// A species has no sightings if only the collection gave it.
data Listing { name: Text, species: Species, sightings: Sightings? }

fn contents(findings: Findings, collection: Collection?) -> List<Listing> {
  var creatures = findings.creatures.keys()
  if collection is some(kept) {
    creatures.append(kept.lines.keys().filter(species => not findings.creatures.has(species)))
  }

  // The commonest come first. No two have the same portrait, so that settles any tie.
  creatures.sort_by(species => {
    (
      -(findings.creatures.get(species)?.individuals else 0),
      species.portrait.population(),
      species.portrait.cells[..],
    )
  })

  all_names = names.for_all(creatures)
  List.filled_by(creatures.size, i => Listing {
    name: all_names[i],
    species: creatures[i],
    sightings: findings.creatures.get(creatures[i]),
  })
}

// The whole guide to a rule with birth on 0 neighbors, which isn't hunted.
pub fn without_empty_space(rule: Rule) -> Text {
  """
    {title(rule)}

    This universe explodes everywhere at once, since cells are born from nothing.
    It has no empty space for a creature to cross, so there was no hunt.
    Try it without birth on 0.
    """
}

fn title(rule: Rule) -> Text {
  """
    A FIELD GUIDE TO {rule.notation()}
    {"═".repeat(page_width)}

    Neighbors for birth: {in_words(rule.birth)}
    Neighbors for survival: {in_words(rule.survival)}
    """
}

fn in_words(counts: Counts) -> Text {
  var digits = listed(counts)
  last = digits.pop() else return "no number will do"
  if digits.is_empty() { last } else { "{digits.join(", ")} or {last}" }
}

fn expedition(plan: Plan, findings: Findings) -> Text {
  world_size = "{row.side} by {row.side} cells"
  var text = """
    We stirred up {counted(plan.worlds(), "world")} of {world_size}, from {plan.seeds.label}.
    Within {counted(plan.generations, "generation")}:
    """

  for fate in Fate.all {
    worlds = findings.fates.get(fate) else continue
    count = worlds.with_commas().pad_start(plan.worlds().with_commas().size)
    text += "\n{indent}{count} {outcome(fate)}"
  }

  text
}

table outcome(fate: Fate) -> Str {
  :died_out => "died out"
  :settled  => "settled down"
  :active   => "stayed active"
  :exploded => "exploded"
}

fn verdict(plan: Plan, findings: Findings) -> Text {
  count = findings.creatures.size
  longest = plan.max_period.with_commas()
  var lines: List<Text> = [
    "We looked for creatures up to {shape.max_side} cells across, with periods up to {longest}.",
    if count == 0 {
      "Nothing was seen to travel."
    } else {
      "We found {count.with_commas()} species."
    },
  ]

  usual_fate = Fate.all.first_where(fate => (findings.fates.get(fate) else 0) > plan.worlds() / 2)
  if remark(plan.rule, usual_fate, count > 0) is some(text) { lines.push(text) }
  lines.join("\n")
}

// Explains an explosive rule or an empty guide, and says what to try next.
fn remark(rule: Rule, usual_fate: Fate?, found_any: Bool) -> Str? {
  // A cell outside a pattern's bounds has at most three neighbors in it, and on each side, one of
  // those cells has exactly one.
  if rule.lives(false, 1) {
    return "With birth on 1, every pattern explodes in all directions, so nothing ever can."
  }

  if not rule.lives(false, 2) and not rule.lives(false, 3) {
    return "Without birth on 2 or 3, no pattern leaves its bounds, so nothing ever can."
  }

  advice(usual_fate, found_any)
}

table advice(usual_fate: Fate?, found_any: Bool) -> Str? {
  some(:exploded) | true  => "This universe explodes, so its creatures have to outrun it."
  _               | true  => none
  some(:exploded) | false => "This universe explodes. Try fewer counts for birth or survival."
  some(:died_out) | false => "This universe is barren. Try more counts for birth or survival."
  _               | false => "Its creatures may just be rare. Try more --worlds, or another --seed."
}

// Says what the guide and the collection give each other.
fn exchange(kept: Collection, listings: [Listing]) -> Text {
  (tried, traveled) = (counted(kept.tried, "pattern"), kept.traveled.with_commas())
  added = listings.count(listing => listing.sightings is none)
  gained = listings.count(listing => not kept.lines.has(listing.species))
  """
    We tried {tried} from the collection, and {traveled} traveled.
    It adds {added.with_commas()} species to this guide, and gains {gained.with_commas()}.
    """
}

fn entry(number: Int, listing: Listing, plan: Plan, collection: Collection?) -> Text {
  species = listing.species
  gait = species.gait
  var lines = drawing.film_strip(species, page_width - indent.size)
  lines.push("")
  lines.push(fact("Period", counted(gait.period, "generation")))
  lines.push(fact("Speed", "{speed(gait)}: {stride(gait)} each period"))
  lines.push(fact("Size", counted(species.portrait.population(), "cell")))
  lines.push(fact("Sightings", seen(listing.sightings, plan)))
  if collection is some(kept) { lines.push(fact("Collected", provenance(species, kept))) }
  for i, line in rle.write(species.portrait, species.rule, rle_width) {
    lines.push(fact(if i == 0 { "RLE" } else { "" }, line))
  }

  body = lines.map(line => if line.is_empty() { "" } else { "{indent}{line}" })
  "{number}. {listing.name}\n{"─".repeat(page_width)}\n{body.join("\n")}"
}

fn fact(label: Str, value: Str) -> Text { label.pad_end(label_width) + value }

// Gives a speed in lowest terms, where c is one cell in each generation.
fn speed(gait: Gait) -> Text {
  Velocity { x, y, generations } = gait.velocity()
  if y != 0 and y != x { return "({x},{y})c/{generations} oblique" }
  distance = if x == 1 { "" } else { "{x}" }
  time = if generations == 1 { "" } else { "/{generations}" }
  "{distance}c{time} {if y == 0 { "orthogonal" } else { "diagonal" }}"
}

fn stride(gait: Gait) -> Text {
  east = "{counted(gait.step.x, "cell")} east"
  if gait.step.y == 0 { east } else { "{east} and {gait.step.y} south" }
}

fn seen(sightings: Sightings?, plan: Plan) -> Text {
  some(Sightings { individuals, worlds }) = sightings else return "none"
  "{individuals.with_commas()} in {counted(worlds, "world")} ({rarity(plan.worlds() / worlds)})"
}

fn provenance(species: Species, kept: Collection) -> Text {
  if kept.lines.get(species) is some(line) { "at line {line}" } else { "just now" }
}

table rarity(worlds_per_find: Int) -> Str {
  1..=3    => "abundant"
  4..=19   => "common"
  20..=199 => "uncommon"
  else     => "rare"
}

fn counted(count: Int, noun: Str) -> Text {
  "{count.with_commas()} {noun}{if count == 1 { "" } else { "s" }}"
}
