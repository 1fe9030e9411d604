// What all sightings of one creature have in common.
part proofs/species

import ./pattern { Cell, Orientation, Pattern, is_corner, is_moved }
import ./plane { Motion, Scene, Spot, is_among, shift }
import ./rule { Rule }

// After `period` generations, and no sooner, a pattern is its own shape again, `step` further on.
pub data Gait { period: Int, step: Cell }

// Watches a pattern alone in empty space. Returns none if it stays where it is, or if its shape
// doesn't come back in time.
pub fn Gait.measure(start: Pattern, rule: Rule, max_period: Int) -> Gait? {
  claim if result is some(gait) {
    gait.period <= max_period and start.alone(rule).has_gait(gait.period, gait.step.spot())
  } else {
    every period in 1..max_period + 1 {
      every step: Spot { not start.alone(rule).has_gait(period, step) }
    }
  }

  spec scene = start.alone(rule)
  var current = start
  proof plane.matches_itself(scene)
  for age in 0..max_period {
    invariant is_phase(current, scene, age)
    invariant every sooner in 1..age + 1 {
      every step: Spot { not scene.repeats(sooner, step) }
    }

    spec before = current
    current = current.next(rule)
    proof phase_follows(before, current, scene, age)
    if step_between(start, current) is some(step) {
      proof first_repeat_decides(start, current, rule, age + 1, step.spot())
      return if step.x == 0 and step.y == 0 { none } else { Gait { period: age + 1, step } }
    }

    prove every step: Spot { not scene.repeats(age + 1, step) } by {
      repeating_is_moving(start, current, rule, age + 1, step)
    }
  }

  none
}

// Returns how far a pattern has moved, or none if it isn't the same shape.
fn step_between(start: Pattern, end: Pattern) -> Cell? {
  claim if result is some(step) {
    is_moved(end.cells, start.cells, shift(step.x, step.y))
      and (not start.cells.is_empty() or step == Cell { y: 0, x: 0 })
  } else {
    every step: Spot { not is_moved(end.cells, start.cells, shift(step.x, step.y)) }
  }

  (from, to) = (start.bounds().corner, end.bounds().corner)
  step = to.minus(from)
  moved = start.moved(step)
  prove every other: Spot {
    if is_moved(end.cells, start.cells, shift(other.x, other.y)) { end == moved }
  } by {
    if not start.cells.is_empty() {
      pattern.corner_moves(start.cells, end.cells, from.spot(), to.spot(), other)
      moves_one_way(start, end, moved, shift(other.x, other.y))
    }
  }

  if end == moved { step } else { none }
}

// Two travelers have equal Species just if one is a phase of the other, turned or mirrored.
pub type Species { pub readonly portrait: Pattern, pub readonly gait: Gait }

// Returns none unless the pattern travels. The portrait is its simplest phase, turned so that it
// heads east, southeast or somewhere between the two.
pub fn Species.identify(seen: Pattern, rule: Rule, max_period: Int) -> Species? {
  gait = try Gait.measure(seen, rule, max_period)
  var poses = List<Pattern>(), phase = seen
  for _ in 0..gait.period {
    for orientation in Orientation.all {
      heading = gait.step.oriented(orientation)
      if 0 <= heading.y <= heading.x { poses.push(phase.oriented(orientation).at_origin()) }
    }

    phase = phase.next(rule)
  }

  // The cells break every tie, so the choice doesn't depend on which pose came first.
  portrait = try poses.min_by(pose => (pose.population(), area(pose), pose.cells[..]))

  // The guide's figures are measured on the very pattern that it prints.
  checked = Gait.measure(portrait, rule, gait.period) else panic("each pose of a traveler travels")
  Species { portrait, gait: checked }
}

fn area(pose: Pattern) -> Int {
  bounds = pose.bounds()
  bounds.width * bounds.height
}
