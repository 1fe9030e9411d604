// Why a gait is measured rightly.
part of species

spec fn is_phase(phase: Pattern, scene: Scene, age: Int) -> Bool {
  scene.later(age).matches(phase.alone(scene.rule), shift(0, 0))
}

proof fn phase_follows(before: Pattern, after: Pattern, scene: Scene, age: Int) {
  require is_phase(before, scene, age), is_phase(after, before.alone(scene.rule), 1)
  claim is_phase(after, scene, age + 1)

  plane.matches_later(scene.later(age), before.alone(scene.rule), shift(0, 0), 1)
  plane.matches_through(
    scene.later(age + 1),
    before.alone(scene.rule).later(1),
    after.alone(scene.rule),
    shift(0, 0),
    shift(0, 0),
  )
}

proof fn moves_one_way(start: Pattern, one: Pattern, other: Pattern, motion: Motion) {
  require is_moved(one.cells, start.cells, motion), is_moved(other.cells, start.cells, motion)
  claim one == other

  prove every spot: Spot { is_among(one.cells, spot) == is_among(other.cells, spot) } by {
    prove motion.move(motion.undone().move(spot)) == spot
    prove is_among(start.cells, motion.undone().move(spot)) == is_among(one.cells, spot)
  }

  pattern.same_cells_are_equal(one, other)
}

proof fn repeating_is_moving(start: Pattern, phase: Pattern, rule: Rule, age: Int, step: Spot) {
  spec scene = start.alone(rule)
  spec motion = shift(step.x, step.y)

  require is_phase(phase, scene, age)

  claim scene.repeats(age, step) == is_moved(phase.cells, start.cells, motion)

  pattern.moving_is_matching(start, phase, rule, motion)
  if scene.repeats(age, step) {
    plane.matches_through(scene, scene.later(age), phase.alone(rule), motion, shift(0, 0))
  }

  if is_moved(phase.cells, start.cells, motion) {
    plane.matches_back(scene.later(age), phase.alone(rule), shift(0, 0))
    plane.matches_through(scene, phase.alone(rule), scene.later(age), motion, shift(0, 0))
  }
}

// A pattern that has a cell can't be itself in two places at once.
proof fn moves_by_one_step(cells: [Cell], moved: [Cell], step: Spot, other: Spot) {
  require not cells.is_empty()
  require is_moved(moved, cells, shift(step.x, step.y)),
    is_moved(moved, cells, shift(other.x, other.y))
  claim step == other

  corner_is_found(cells)
  corner_is_found(moved)
  pattern.corner_moves(cells, moved, corner_of(cells), corner_of(moved), step)
  pattern.corner_moves(cells, moved, corner_of(cells), corner_of(moved), other)
}

spec fn corner_of(cells: [Cell]) -> Spot {
  last = cells.last() else return Spot { x: 0, y: 0 }
  if cells.size == 1 { return last.spot() }
  rest = corner_of(cells[..cells.size - 1])
  Spot { x: min(rest.x, last.x), y: min(rest.y, last.y) }
}

proof fn corner_is_found(cells: [Cell]) {
  require not cells.is_empty()
  claim is_corner(cells, corner_of(cells))

  if cells.size > 1 { corner_is_found(cells[..cells.size - 1]) }
}

proof fn first_repeat_decides(start: Pattern, phase: Pattern, rule: Rule, age: Int, step: Spot) {
  spec scene = start.alone(rule)

  require age >= 1,
    is_phase(phase, scene, age),
    is_moved(phase.cells, start.cells, shift(step.x, step.y))
  require not start.cells.is_empty() or step == Spot { x: 0, y: 0 }
  require every sooner in 1..age {
    every other: Spot { not scene.repeats(sooner, other) }
  }

  claim if step == Spot { x: 0, y: 0 } {
    every period: Int {
      every other: Spot { not scene.has_gait(period, other) }
    }
  } else {
    scene.has_gait(age, step)
  }

  repeating_is_moving(start, phase, rule, age, step)
  if not start.cells.is_empty() {
    prove every other: Spot {
      if scene.repeats(age, other) { other == step }
    } by {
      repeating_is_moving(start, phase, rule, age, other)
      moves_by_one_step(start.cells, phase.cells, step, other)
    }
  }

  prove every period: Int {
    every other: Spot {
      if scene.has_gait(period, other) { step != Spot { x: 0, y: 0 } }
    }
  } by {
    unfold scene.has_gait(period, other)
  }

  unfold scene.has_gait(age, step)
}
