// Tells creatures that merely travel side by side from the parts of a single one.
//
// Distance can't tell them apart: a spaceship's loose sparks may be further from its body than
// another spaceship is. So each piece is simulated alone, and pieces are joined wherever they do
// something else together than they do apart.
import ./pattern { Cell, Orientation, Pattern }
import ./rule { Rule }
import ./species { Gait, Species }

// Returns the species of each creature in a traveler that has been identified as if it were one.
pub fn split(whole: Species) -> List<Species> {
  individuals(whole.portrait, whole).map(one => one.species)
}

// One creature, and the cells that it has where it was seen.
pub data Individual { species: Species, body: Pattern }

// Returns each creature in a traveler, where `seen` is any pose of the whole.
pub fn individuals(seen: Pattern, whole: Species) -> List<Individual> {
  rule = whole.rule

  // Companions may touch in some phases, so each is tried. Starting from the portrait makes the
  // answer the same however they were seen.
  var phase = whole.portrait
  for _ in 0..whole.gait.period {
    parts = independent_parts(phase, rule, whole.gait)
    if parts.size > 1 {
      return posed_as(seen, parts, whole).flat_map(part => {
        species =
          Species.identify(part, rule, whole.gait.period) else panic("each part travels alone")
        individuals(part, species)
      })
    }

    phase = phase.next(rule)
  }

  [Individual { species: whole, body: seen }]
}

// Runs, turns and moves a traveler's independent parts until they make up `seen`.
fn posed_as(seen: Pattern, take parts: List<Pattern>, whole: Species) -> List<Pattern> {
  for _ in 0..whole.gait.period {
    phase = Pattern.union(parts)
    for way in Orientation.all {
      turned = phase.oriented(way)
      step = seen.bounds().corner.minus(turned.bounds().corner)
      if turned.moved(step) == seen { return parts.map(part => part.oriented(way).moved(step)) }
    }

    parts = parts.map(part => part.next(whole.rule))
  }

  panic("what was seen is a pose of the whole")
}

// Divides a traveler into parts that each make the same journey alone.
fn independent_parts(whole: Pattern, rule: Rule, gait: Gait) -> List<Pattern> {
  var parts = pieces(whole, max_step: 1)
  while parts.size > 1 and first_dependence(parts, rule, gait) is some(indexes) {
    join(edit parts, indexes)
  }

  parts
}

// Returns the sets of cells that are linked by steps of at most `max_step` each way.
pub fn pieces(whole: Pattern, max_step: Int) -> List<Pattern> {
  var found = List<Pattern>()
  side = 2 * max_step + 1
  for cell in whole.cells {
    found.push(Pattern([cell]))
    near = List.filled_by(side * side, i => {
      cell.plus(Cell { y: i / side - max_step, x: i % side - max_step })
    })

    join(edit found, owners(found, near))
  }

  found
}

// Follows the parts through one period, and returns the indexes of some that depend on each other.
fn first_dependence(parts: [Pattern], rule: Rule, gait: Gait) -> List<Int>? {
  var current = copy parts
  for _ in 0..gait.period {
    apart = current.map(part => part.next(rule))
    together = Pattern.union(current).next(rule)

    // Where many parts meet, some may be bystanders, so the smallest meeting goes first.
    meetings = disagreements(apart, together).map(cell => owners(current, cell.block()))
    if meetings.min_by(meeting => meeting.size) is some(smallest) { return smallest }
    current = apart

    // A last survivor is the whole from now on, and so throws all the others again.
    if current.count(part => part.population() > 0) == 1 {
      return List.filled_by(parts.size, index => index)
    }
  }

  // A spark affects nothing and dies, but it belongs to the part that throws it again.
  for index, part in current {
    var heirs = owners(parts, part.cells.map(cell => cell.minus(gait.step)))
    heirs.push_unique(index)
    if heirs.size > 1 { return heirs }
  }

  none
}

// Returns the cells where the parts don't add up to the whole.
fn disagreements(parts: [Pattern], whole: Pattern) -> List<Cell> {
  (Pattern.union(parts).cells + whole.cells).filter(
    cell => parts.count(part => part.has(cell)) != Int(whole.has(cell))
  )
}

// Returns the indexes of the parts that have any of these cells.
fn owners(parts: [Pattern], cells: [Cell]) -> List<Int> {
  List
    .filled_by(parts.size, index => index)
    .filter(index => cells.any(cell => parts[index].has(cell)))
}

fn join(edit parts: List<Pattern>, indexes: [Int]) {
  var joined = List<Pattern>()
  for index in reverse indexes.sorted() { joined.push(parts.remove(index)) }
  parts.push(Pattern.union(joined))
}
