// What all sightings of one creature have in common.
part proofs/species

import ./pattern { Cell, Orientation, Pattern, is_corner, is_moved }
import ./plane { Motion, Pose, Scene, Spot, is_among, shift }
import ./rule { Rule }

// After `period` generations, and no sooner, a pattern is its own shape again, `step` further on.
pub data Gait { period: Int, step: Cell }

// A gait in lowest terms: x cells east and y south in so many generations.
pub data Velocity { x: Int, y: Int, generations: Int }

pub fn Gait.velocity(self) -> Velocity {
  divisor = @period.gcd(@step.x).gcd(@step.y)
  Velocity { x: @step.x / divisor, y: @step.y / divisor, generations: @period / divisor }
}

// Watches a pattern alone in empty space. Returns none if it stays where it is, or if its shape
// doesn't come back in time.
pub fn Gait.measure(start: Pattern, rule: Rule, max_period: Int) -> Gait? {
  claim if result is some(gait) {
    gait.period <= max_period and start.alone(rule).has_gait(gait.period, gait.step.spot())
  } else {
    every period in 1..max_period + 1 {
      every step: Spot { not start.alone(rule).has_gait(period, step) }
    }
  }

  spec scene = start.alone(rule)
  var current = start
  for age in 0..max_period {
    // `current` is the true phase at this age, and the shape hasn't come back so far.
    invariant is_phase(current, scene, age)
    invariant every sooner in 1..age + 1 {
      every step: Spot { not scene.repeats(sooner, step) }
    }

    spec before = current
    current = current.next(rule)
    proof phase_follows(before, current, scene, age)
    if step_between(start, current) is some(step) {
      proof first_repeat_decides(start, current, rule, age + 1, step.spot())
      return if step.x == 0 and step.y == 0 { none } else { Gait { period: age + 1, step } }
    }

    prove every step: Spot { not scene.repeats(age + 1, step) } by {
      repeating_is_moving(start, current, rule, age + 1, step)
    }
  }

  none
}

// Returns how far a pattern has moved, or none if it isn't the same shape.
fn step_between(start: Pattern, end: Pattern) -> Cell? {
  claim if result is some(step) {
    is_moved(end.cells, start.cells, shift(step.x, step.y))
      and (not start.cells.is_empty() or step == Cell { y: 0, x: 0 })
  } else {
    every step: Spot { not is_moved(end.cells, start.cells, shift(step.x, step.y)) }
  }

  (from, to) = (start.bounds().corner, end.bounds().corner)
  step = to.minus(from)
  moved = start.moved(step)
  prove every other: Spot {
    if is_moved(end.cells, start.cells, shift(other.x, other.y)) { end == moved }
  } by {
    if not start.cells.is_empty() {
      pattern.corner_moves(start.cells, end.cells, from.spot(), to.spot(), other)
      moves_one_way(start, end, moved, shift(other.x, other.y))
    }
  }

  if end == moved { step } else { none }
}

pub type Species {
  pub readonly rule: Rule,
  pub readonly portrait: Pattern,
  pub readonly gait: Gait,
}
  // Alone in empty space, the portrait is its own shape again after the period and no sooner, and
  // has then moved by the step. It heads east, southeast or somewhere between the two.
  claim @portrait.alone(@rule).has_gait(@gait.period, @gait.step.spot())
  claim heads_east(@gait.step.spot()) and is_corner(@portrait.cells, Spot { x: 0, y: 0 })
  claim is_simplest(@portrait, @portrait.alone(@rule), @gait.step.spot())

spec fn heads_east(step: Spot) -> Bool { 0 <= step.y <= step.x }

// Whether a picture could be the portrait of a traveler that has this step.
spec fn portrays(picture: Pattern, traveler: Scene, step: Spot, pose: Pose) -> Bool {
  traveler.strikes(pose, picture.alone(traveler.rule))
    and heads_east(pose.motion.turn(step))
    and is_corner(picture.cells, Spot { x: 0, y: 0 })
}

spec fn is_simplest(portrait: Pattern, traveler: Scene, step: Spot) -> Bool {
  opaque
  every rival: Pattern {
    every pose: Pose {
      if portrays(rival, traveler, step, pose) { not is_simpler(rival, portrait) }
    }
  }
}

// The cells break every tie, so the choice doesn't depend on which pose came first.
spec fn is_simpler(one: Pattern, other: Pattern) -> Bool {
  (one.cells.size, one.area(), one.cells[..]) < (other.cells.size, other.area(), other.cells[..])
}

// A guide has an entry for each Species, so a creature gets just one, however it was turned,
// mirrored or caught mid-stride.
pub proof fn has_one_entry(one: Species, other: Species, pose: Pose) {
  require one.portrait.alone(one.rule).strikes(pose, other.portrait.alone(other.rule))
  claim one == other

  portraits_are_equal(one, other, pose)
}

// So whichever pose of a traveler is seen, it's identified as the same species.
pub proof fn has_one_species(
  seen: Pattern,
  again: Pattern,
  pose: Pose,
  rule: Rule,
  max_period: Int,
) {
  require not rule.fills_empty_space(), seen.alone(rule).strikes(pose, again.alone(rule))
  claim if Species.identify(seen, rule, max_period) returns some(species)
      and Species.identify(again, rule, max_period) returns found {
    found == species
  }

  if Species.identify(seen, rule, max_period) returns some(species)
      and Species.identify(again, rule, max_period) returns found {
    sightings_agree(seen, again, pose, species, found, max_period)
  }
}

// The portrait is of the creature that was seen, and no traveler is turned away.
spec fn identifies(found: Species?, seen: Scene, max_period: Int) -> Bool {
  if found is some(species) {
    species.rule == seen.rule
      and species.gait.period <= max_period
      and (any step: Spot { seen.has_gait(species.gait.period, step) })
      and any pose: Pose { seen.strikes(pose, species.portrait.alone(seen.rule)) }
  } else {
    every period in 1..max_period + 1 {
      every step: Spot { not seen.has_gait(period, step) }
    }
  }
}

// Returns none unless the pattern travels.
pub fn Species.identify(seen: Pattern, rule: Rule, max_period: Int) -> Species? {
  claim identifies(result, seen.alone(rule), max_period)

  gait = try Gait.measure(seen, rule, max_period)
  pictures = eastward_pictures(seen, rule, gait)
  portrait = pictures[find_simplest(pictures)]

  // The guide's figures are measured on the very pattern that it prints.
  checked = Gait.measure(portrait, rule, gait.period) else panic("each pose of a traveler travels")
  prove every pose: Pose {
    if portrays(portrait, seen.alone(rule), gait.step.spot(), pose) {
      checked.period == gait.period
        and heads_east(checked.step.spot())
        and is_simplest(portrait, portrait.alone(rule), checked.step.spot())
    }
  } by {
    simplest_of_all(seen.alone(rule), gait, pictures, pose, portrait, checked)
  }

  Species { rule, portrait, gait: checked }
}

// Returns each phase of a traveler, turned in each way that makes it head east.
fn eastward_pictures(seen: Pattern, rule: Rule, gait: Gait) -> List<Pattern> {
  spec scene = seen.alone(rule)
  proved require scene.has_gait(gait.period, gait.step.spot())
  claim are_pictures(result, scene, gait.step.spot()),
    has_pictures(result, scene, gait.step.spot(), gait.period)

  var pictures = List<Pattern>(), phase = seen
  proof plane.matches_itself(scene)
  for age in 0..gait.period {
    spec before = phase
    spec earlier = pictures
    proof has_a_cell(scene, gait, age, phase)
    turned = turned_east(phase, gait.step)
    spec more = turned
    pictures.append(turned)
    prove every picture in more {
      any pose: Pose { portrays(picture, scene, gait.step.spot(), pose) }
    } by {
      turned_is_picture(scene, gait.step.spot(), age, before, picture)
    }

    prove every picture: Pattern {
      every pose: Pose {
        if portrays(picture, scene, gait.step.spot(), pose) and pose.age == age {
          more.has(picture)
        }
      }
    } by {
      picture_is_turned(scene, gait.step.spot(), pose, before, picture)
    }

    phase = phase.next(rule)
    proof phase_follows(before, phase, scene, age)
  }

  pictures
}

fn turned_east(phase: Pattern, step: Cell) -> List<Pattern> {
  proved require not phase.cells.is_empty()
  claim every picture in result {
    any motion: Motion { is_turned_east(picture, phase, step.spot(), motion) }
  }

  claim every picture: Pattern {
    every motion: Motion {
      if is_turned_east(picture, phase, step.spot(), motion) { result.has(picture) }
    }
  }

  var pictures = List<Pattern>()
  for done, orientation in Orientation.all {
    invariant every picture: Pattern {
      every motion: Motion {
        if is_turned_east(picture, phase, step.spot(), motion)
            and Int(orientation_of(motion)) < done {
          pictures.has(picture)
        }
      }
    }

    heading = step.oriented(orientation)
    if 0 <= heading.y <= heading.x {
      turned = phase.oriented(orientation)
      placed = turned.at_origin()
      prove every back: Spot {
        if is_moved(placed.cells, turned.cells, shift(back.x, back.y)) {
          is_turned_east(
            placed,
            phase,
            step.spot(),
            orientation.motion().then(shift(back.x, back.y)),
          )
        }
      } by {
        pattern.moves_through(
          phase.cells,
          turned.cells,
          placed.cells,
          orientation.motion(),
          shift(back.x, back.y),
        )
      }

      prove every picture: Pattern {
        every motion: Motion {
          if is_turned_east(picture, phase, step.spot(), motion)
              and orientation_of(motion) == orientation {
            picture == placed
          }
        }
      } by {
        has_one_picture(phase, turned, placed, picture, motion)
      }

      pictures.push(placed)
    }
  }

  pictures
}

// This would be `find_min_by`, but the prover can't follow that with a key that has a slice.
fn find_simplest(pictures: [Pattern]) -> Size {
  require not pictures.is_empty()
  claim result < pictures.size
    and every rival in pictures { not is_simpler(rival, pictures[result]) }

  var best: Size = 0
  for index, picture in pictures {
    invariant best < pictures.size
      and every i in 0..index { not is_simpler(pictures[i], pictures[best]) }

    if precedes(picture, pictures[best]) { best = index }
  }

  best
}

fn precedes(one: Pattern, other: Pattern) -> Bool {
  claim result == is_simpler(one, other)

  (one.population(), area(one), one.cells[..]) < (other.population(), area(other), other.cells[..])
}

fn area(pose: Pattern) -> Int {
  claim result == pose.area()

  bounds = pose.bounds()
  bounds.width * bounds.height
}
