// Why a gait is measured rightly, and why a portrait doesn't depend on which pose was seen.
part of species

spec fn is_phase(phase: Pattern, scene: Scene, age: Int) -> Bool {
  scene.later(age).matches(phase.alone(scene.rule), shift(0, 0))
}

proof fn phase_follows(before: Pattern, after: Pattern, scene: Scene, age: Int) {
  require is_phase(before, scene, age), is_phase(after, before.alone(scene.rule), 1)
  claim is_phase(after, scene, age + 1)
}

proof fn moves_one_way(start: Pattern, one: Pattern, other: Pattern, motion: Motion) {
  require is_moved(one.cells, start.cells, motion), is_moved(other.cells, start.cells, motion)
  claim one == other

  prove every spot: Spot { is_among(one.cells, spot) == is_among(other.cells, spot) } by {
    prove motion.move(motion.undone().move(spot)) == spot
  }

  pattern.same_cells_are_equal(one, other)
}

proof fn repeating_is_moving(start: Pattern, phase: Pattern, rule: Rule, age: Int, step: Spot) {
  spec scene = start.alone(rule)
  spec motion = shift(step.x, step.y)

  require is_phase(phase, scene, age)

  claim scene.repeats(age, step) == is_moved(phase.cells, start.cells, motion)

  pattern.moving_is_matching(start, phase, rule, motion)
}

proof fn first_repeat_decides(start: Pattern, phase: Pattern, rule: Rule, age: Int, step: Spot) {
  spec scene = start.alone(rule)

  require age >= 1,
    is_phase(phase, scene, age),
    is_moved(phase.cells, start.cells, shift(step.x, step.y))
  require not start.cells.is_empty() or step == Spot { x: 0, y: 0 }
  require every sooner in 1..age {
    every other: Spot { not scene.repeats(sooner, other) }
  }

  claim if step == Spot { x: 0, y: 0 } {
    every period: Int {
      every other: Spot { not scene.has_gait(period, other) }
    }
  } else {
    scene.has_gait(age, step)
  }

  repeating_is_moving(start, phase, rule, age, step)
  if not start.cells.is_empty() {
    prove every other: Spot {
      if scene.repeats(age, other) { other == step }
    } by {
      pattern.moves_by_one_step(start.cells, phase.cells, step, other)
    }
  }
}

spec fn are_pictures(pictures: [Pattern], traveler: Scene, step: Spot) -> Bool {
  every picture in pictures {
    any pose: Pose { portrays(picture, traveler, step, pose) }
  }
}

// Whether it has all the pictures from before this age.
spec fn has_pictures(pictures: [Pattern], traveler: Scene, step: Spot, age: Int) -> Bool {
  every picture: Pattern {
    every pose: Pose {
      if portrays(picture, traveler, step, pose) and pose.age < age { pictures.has(picture) }
    }
  }
}

spec fn is_turned_east(picture: Pattern, phase: Pattern, step: Spot, motion: Motion) -> Bool {
  is_moved(picture.cells, phase.cells, motion)
    and heads_east(motion.turn(step))
    and is_corner(picture.cells, Spot { x: 0, y: 0 })
}

// The table of orientations leaves none out.
spec fn orientation_of(motion: Motion) -> Orientation {
  claim result.motion() == Motion { ..motion, step: Spot { x: 0, y: 0 } }

  match (motion.swaps_axes, motion.flips_x, motion.flips_y) {
    (false, false, false) => :unchanged
    (false, false, true) => :mirror_y
    (false, true, false) => :mirror_x
    (false, true, true) => :half_turn
    (true, false, false) => :mirror_diagonal
    (true, false, true) => :three_quarter_turn
    (true, true, false) => :quarter_turn
    (true, true, true) => :mirror_antidiagonal
  }
}

proof fn has_a_cell(traveler: Scene, gait: Gait, age: Int, phase: Pattern) {
  require traveler.has_gait(gait.period, gait.step.spot()), age >= 0, is_phase(phase, traveler, age)
  claim not phase.cells.is_empty()

  (scene, step) = (phase.alone(traveler.rule), gait.step.spot())
  plane.poses_share_a_gait(traveler, Pose { age, motion: shift(0, 0) }, scene, gait.period, step)
  pattern.traveler_has_a_cell(phase, traveler.rule, gait.period, step)
}

proof fn has_one_picture(
  phase: Pattern,
  turned: Pattern,
  placed: Pattern,
  picture: Pattern,
  motion: Motion,
) {
  spec origin = Spot { x: 0, y: 0 }
  spec turning = Motion { ..motion, step: origin }

  require is_moved(turned.cells, phase.cells, turning), is_moved(picture.cells, phase.cells, motion)
  require any step: Spot { is_moved(placed.cells, turned.cells, shift(step.x, step.y)) }
  require is_corner(placed.cells, origin), is_corner(picture.cells, origin)

  claim picture == placed

  moving = shift(motion.step.x, motion.step.y)
  pattern.moves_back(phase.cells, turned.cells, turning)
  pattern.corner_is_found(turned.cells)
  corner = pattern.corner_of(turned.cells)
  pattern.corner_moves(turned.cells, picture.cells, corner, origin, motion.step)
  prove every step: Spot {
    if is_moved(placed.cells, turned.cells, shift(step.x, step.y)) { step == motion.step }
  } by {
    pattern.corner_moves(turned.cells, placed.cells, corner, origin, step)
  }

  moves_one_way(turned, picture, placed, moving)
}

proof fn turned_is_picture(
  traveler: Scene,
  step: Spot,
  age: Int,
  phase: Pattern,
  picture: Pattern,
) {
  require age >= 0, is_phase(phase, traveler, age)
  require any motion: Motion { is_turned_east(picture, phase, step, motion) }
  claim any pose: Pose { portrays(picture, traveler, step, pose) }

  prove every motion: Motion {
    if is_turned_east(picture, phase, step, motion) {
      portrays(picture, traveler, step, Pose { age, motion })
    }
  }
}

proof fn picture_is_turned(
  traveler: Scene,
  step: Spot,
  pose: Pose,
  phase: Pattern,
  picture: Pattern,
) {
  require is_phase(phase, traveler, pose.age), portrays(picture, traveler, step, pose)
  claim is_turned_east(picture, phase, step, pose.motion)

  rule = traveler.rule
  pattern.moving_is_matching(phase, picture, rule, pose.motion)
}

proof fn beats_rival(portrait: Pattern, traveler: Scene, step: Spot, rival: Pattern, pose: Pose) {
  require is_simplest(portrait, traveler, step), portrays(rival, traveler, step, pose)
  claim not is_simpler(rival, portrait)
}

// The simplest picture from the first period of what was seen is the simplest of all.
proof fn simplest_of_all(
  seen: Scene,
  gait: Gait,
  pictures: [Pattern],
  pose: Pose,
  portrait: Pattern,
  checked: Gait,
) {
  spec step = gait.step.spot()
  spec scene = portrait.alone(seen.rule)

  require seen.has_gait(gait.period, step), scene.has_gait(checked.period, checked.step.spot())
  require portrays(portrait, seen, step, pose), has_pictures(pictures, seen, step, gait.period)
  require every rival in pictures { not is_simpler(rival, portrait) }

  claim checked.period == gait.period and heads_east(checked.step.spot())
  claim is_simplest(portrait, scene, checked.step.spot())

  plane.poses_share_a_gait(seen, pose, scene, gait.period, step)
  prove every rival: Pattern {
    every next: Pose {
      if portrays(rival, scene, checked.step.spot(), next) { not is_simpler(rival, portrait) }
    }
  } by {
    plane.strikes_through(seen, pose, scene, next, rival.alone(seen.rule))
    plane.strikes_early(seen, pose.then(next), rival.alone(seen.rule), gait.period, step)
  }
}

// Each portrait is one of the other's rivals, so neither is simpler.
proof fn portraits_are_equal(one: Species, other: Species, pose: Pose) {
  require one.portrait.alone(one.rule).strikes(pose, other.portrait.alone(other.rule))
  claim one == other

  (first, second) = (one.portrait.alone(one.rule), other.portrait.alone(other.rule))
  (period, step) = (one.gait.period, one.gait.step.spot())
  plane.has_one_gait(
    second,
    period,
    pose.motion.turn(step),
    other.gait.period,
    other.gait.step.spot(),
  )
  back = pose.undone(period, step)
  plane.strikes_back(first, pose, second, period, step)
  plane.poses_share_a_gait(second, back, first, period, other.gait.step.spot())
  beats_rival(one.portrait, first, step, other.portrait, pose)
  beats_rival(other.portrait, second, other.gait.step.spot(), one.portrait, back)
}

proof fn sightings_agree(
  seen: Pattern,
  again: Pattern,
  pose: Pose,
  species: Species,
  found: Species?,
  max_period: Int,
) {
  spec rule = species.rule

  require seen.alone(rule).strikes(pose, again.alone(rule))
  require identifies(species, seen.alone(rule), max_period),
    identifies(found, again.alone(rule), max_period)

  claim found == species

  (scene, portrait, period) = (seen.alone(rule), species.portrait.alone(rule), species.gait.period)
  prove every step: Spot {
    if scene.has_gait(period, step) { found == species }
  } by {
    plane.poses_share_a_gait(scene, pose, again.alone(rule), period, step)
    if found is some(other) {
      prove every first: Pose {
        every second: Pose {
          if scene.strikes(first, portrait)
              and again.alone(rule).strikes(second, other.portrait.alone(rule)) {
            other == species
          }
        }
      } by {
        back = first.undone(period, step)
        plane.strikes_back(scene, first, portrait, period, step)
        plane.strikes_through(portrait, back, scene, pose, again.alone(rule))
        portraits_are_equal(species, other, back.then(pose).then(second))
      }
    }
  }
}
