// What all sightings of one creature have in common.
import ./pattern { Cell, Orientation, Pattern }
import ./rule { Rule }

// After `period` generations, and no sooner, a pattern is its own shape again, `step` further on.
pub data Gait { period: Int, step: Cell }

// Watches a pattern alone in empty space. Returns none if it stays where it is, or if its shape
// doesn't come back in time.
pub fn Gait.measure(start: Pattern, rule: Rule, max_period: Int) -> Gait? {
  var current = start
  for period in 1..=max_period {
    current = current.next(rule)
    step = current.bounds().corner.minus(start.bounds().corner)
    if current == start.moved(step) {
      return if step.x == 0 and step.y == 0 { none } else { Gait { period, step } }
    }
  }

  none
}

// Two travelers have equal Species just if one is a phase of the other, turned or mirrored.
pub type Species { pub readonly portrait: Pattern, pub readonly gait: Gait }

// Returns none unless the pattern travels. The portrait is its simplest phase, turned so that it
// heads east, southeast or somewhere between the two.
pub fn Species.identify(seen: Pattern, rule: Rule, max_period: Int) -> Species? {
  gait = try Gait.measure(seen, rule, max_period)
  var poses = List<Pattern>(), phase = seen
  for _ in 0..gait.period {
    for orientation in Orientation.all {
      heading = gait.step.oriented(orientation)
      if 0 <= heading.y <= heading.x { poses.push(phase.oriented(orientation).at_origin()) }
    }

    phase = phase.next(rule)
  }

  // The cells break every tie, so the choice doesn't depend on which pose came first.
  portrait = try poses.min_by(pose => (pose.population(), area(pose), pose.cells[..]))

  // The guide's figures are measured on the very pattern that it prints.
  checked = Gait.measure(portrait, rule, gait.period) else panic("each pose of a traveler travels")
  Species { portrait, gait: checked }
}

fn area(pose: Pattern) -> Int {
  bounds = pose.bounds()
  bounds.width * bounds.height
}
