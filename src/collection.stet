// Keeps creatures from hunt to hunt, in a file of patterns.
import io
import ./flock
import ./plan { Plan }
import ./rle
import ./species { Species }
import ./trials

// What the file gives under one rule. `lines` has the header of the first pattern that gave each
// species.
pub data Collection { tried: Int, traveled: Int, lines: Map<Species, Int> }

pub fn Collection.read(contents: [u8], plan: Plan) -> Collection {
  require not plan.rule.fills_empty_space()

  entries = rle.entries(contents)
  var collection = Collection { tried: entries.size, traveled: 0, lines: Map() }
  if not plan.rule.allows_travel() { return collection }

  outcomes = trials.journeys(entries, entry => entry.shape, plan.rule, plan.max_period)
  var wholes = Set<Species>()
  for index, outcome in outcomes {
    journey = outcome else continue
    collection.traveled += 1
    whole = journey.species(plan.rule)

    // Splitting one up is slow, and an earlier pose of it has already given its creatures.
    if wholes.has(whole) { continue }
    wholes.add(whole)
    for creature in flock.split(whole) {
      _ = collection.lines.get_or_insert(creature, entries[index].line)
    }
  }

  collection
}

// A missing file is empty.
pub fn Collection.load(path: Path, plan: Plan) -> Collection {
  Collection.read(io.read(path) catch io.Error { reason: :missing, .. } { [] }, plan)
}

// A species, and the lines that put it in a file.
pub data Specimen { species: Species, text: Text }

// Other hunts may have added to the file since it was loaded, so it's tried again while they wait.
// It's replaced all at once, since a kill or a full disk could cut an append short.
pub fn add(path: Path, finds: [Specimen], plan: Plan) {
  claim if finds.is_empty() { io.update never called }
  claim never uses files except [io.update]

  if finds.is_empty() { return }
  io.update(path, saved => {
    contents = saved else []
    extended(contents, Collection.read(contents, plan), finds)
  })
}

// Returns a file's new contents, where `held` is what the old ones give.
fn extended(contents: [u8], held: Collection, finds: [Specimen]) -> List<u8> {
  claim result.starts_with(contents)
  spec lacking = finds.filter(find => not held.lines.has(find.species))
  spec line_end = if contents.last() is none | some('\n') { "" } else { "\n" }
  claim if lacking.is_empty() {
    result == contents
  } else {
    result == contents + line_end.bytes + lacking.flat_map(find => find.text.bytes)
  }

  gains = finds.filter(find => not held.lines.has(find.species))
  var grown = copy contents
  if gains.is_empty() { return grown }
  if not contents.is_empty() and not contents.ends_with("\n") { grown.push('\n') }
  grown + gains.flat_map(find => find.text.bytes)
}
