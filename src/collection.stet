// The creatures that a file of patterns gives under one rule.
import ./circuit { Circuit }
import ./flock
import ./frame { Frame }
import ./hunt { Plan }
import ./rle { Entry }
import ./species { Species }
import ./trials { Journey, Trials, Verdict }

// `lines` has the header of the first pattern that gave each species.
pub data Collection { tried: Int, traveled: Int, lines: Map<Species, Int> }

pub fn Collection.read(contents: [u8], plan: Plan) -> Collection {
  require not plan.rule.fills_empty_space()

  entries = rle.entries(contents)
  travelers = journeys(entries, plan)
  var lines = Map<Species, Int>(), wholes = Set<Species>()
  for (line, journey) in travelers {
    whole = Species.identify(journey.shape.unpacked(), plan.rule, journey.period)
      else panic("what travels in a pen travels in a plain simulation")

    // Splitting one up is slow, and an earlier pose of it has already given its creatures.
    if wholes.has(whole) { continue }
    wholes.add(whole)
    for creature in flock.split(whole) {
      if not lines.has(creature) { lines[creature] = line }
    }
  }

  Collection { tried: entries.size, traveled: travelers.size, lines }
}

// Returns the patterns that travel, each with its line, in the file's order.
fn journeys(entries: [Entry], plan: Plan) -> List<(Int, Journey)> {
  if not plan.rule.allows_travel() { return [] }

  // An escape only rules out a clump. A pattern may be a convoy, whose leader is never caught.
  var trials = Trials<Int>(Circuit(plan.rule), :nothing_known, plan.max_period)
  var verdicts = List<Verdict<Int>>()
  for entry in entries {
    shape = entry.shape else continue
    _ = trials.add(entry.line, Frame.of(shape))
    if trials.has_backlog() { verdicts.append(trials.work(to_the_end: false)) }
  }

  verdicts.append(trials.work(to_the_end: true))
  verdicts.sort_by_int(verdict => verdict.tag)
  verdicts.filter_map(verdict => verdict.journey.map(journey => (verdict.tag, journey)))
}
