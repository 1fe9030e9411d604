// How fast the edge of a pattern can move, which is why some rules and shapes can't travel. Nothing
// here is compiled.
import ./pattern { Cell, Pattern }
import ./plane { Scene, Spot, is_among, shift, steps_at }
import ./rule { Rule }

// A heading is a step to one of a cell's eight neighbors.
pub spec fn is_straight(heading: Spot) -> Bool {
  (heading.x == 0 and (heading.y == 1 or heading.y == -1))
    or (heading.y == 0 and (heading.x == 1 or heading.x == -1))
}

pub spec fn is_diagonal(heading: Spot) -> Bool {
  (heading.x == 1 or heading.x == -1) and (heading.y == 1 or heading.y == -1)
}

// Counts the rows, columns or diagonals from the origin to a spot.
pub spec fn along(heading: Spot, spot: Spot) -> Int {
  signed(heading.x, spot.x) + signed(heading.y, spot.y)
}

pub spec fn signed(sign: Int, n: Int) -> Int {
  if sign > 0 { n } else if sign < 0 { -n } else { 0 }
}

// Whether no live cell is past the line.
pub spec fn is_behind(scene: Scene, heading: Spot, line: Int) -> Bool {
  every spot: Spot {
    if scene.has(spot) { along(heading, spot) <= line }
  }
}

pub spec fn has_no_birth_below(rule: Rule, count: Int) -> Bool {
  every neighbors in 0..count { not rule.gives_life(false, neighbors) }
}

// One of the cells that are furthest along.
spec fn leader(cells: [Cell], heading: Spot) -> Spot {
  claim every cell in cells { along(heading, cell.spot()) <= along(heading, result) }
  claim cells.is_empty() or any cell in cells { cell.spot() == result }

  last = cells.last() else return heading
  rest = leader(cells[..cells.size - 1], heading)
  if cells.size > 1 and along(heading, rest) > along(heading, last.spot()) {
    rest
  } else {
    last.spot()
  }
}

proof fn traveler_has_a_leader(start: Pattern, rule: Rule, period: Int, step: Spot, heading: Spot) {
  spec first = leader(start.cells, heading)

  require start.alone(rule).has_gait(period, step)

  claim start.alone(rule).has(first), is_behind(start.alone(rule), heading, along(heading, first))
  claim period >= 1, start.alone(rule).later(period).has(first.plus(step.x, step.y))

  scene = start.alone(rule)
  pattern.traveler_has_a_cell(start, rule, period, step)

  plane.matches_at(scene, scene.later(period), shift(step.x, step.y), first)
}

// If a traveler has a cell this far past its old edge after one period, it moves at least that far.
pub proof fn outruns(scene: Scene, period: Int, step: Spot, heading: Spot, line: Int, spot: Spot) {
  require scene.has_gait(period, step),
    is_behind(scene, heading, line),
    scene.later(period).has(spot)
  claim along(heading, step) >= along(heading, spot) - line

  plane.matches_at(scene, scene.later(period), shift(step.x, step.y), spot.plus(-step.x, -step.y))
}

// A cell that's just outside a pattern's bounds has at most three neighbors in it.
proof fn stays_in_bounds(scene: Scene, heading: Spot, line: Int, age: Int) {
  require scene.age >= 0, age >= 0, has_no_birth_below(scene.rule, 4)
  require is_straight(heading), is_behind(scene, heading, line)
  decreases age
  claim is_behind(scene.later(age), heading, line)

  if age > 0 { stays_in_bounds(scene, heading, line, age - 1) }
}

proof fn keeps_its_place(start: Pattern, rule: Rule, period: Int, step: Spot, heading: Spot) {
  require has_no_birth_below(rule, 4),
    is_straight(heading),
    start.alone(rule).has_gait(period, step)
  claim along(heading, step) <= 0

  traveler_has_a_leader(start, rule, period, step, heading)
  stays_in_bounds(start.alone(rule), heading, along(heading, leader(start.cells, heading)), period)
}

// Whether it's the last live cell in reading order, or the first if the sign is -1.
spec fn is_last(scene: Scene, sign: Int, last: Spot) -> Bool {
  scene.has(last) and every spot: Spot {
    if scene.has(spot) {
      signed(sign, spot.y - last.y) < 0 or (spot.y == last.y and signed(sign, spot.x - last.x) <= 0)
    }
  }
}

// With birth on 1, the last cell gives birth to a new last cell, at its far corner.
proof fn corner_spreads(scene: Scene, sign: Int, last: Spot, age: Int) {
  require scene.age >= 0, age >= 0, sign == 1 or sign == -1, is_last(scene, sign, last)
  require not scene.rule.gives_life(false, 0), scene.rule.gives_life(false, 1)
  decreases age
  claim is_last(scene.later(age), sign, last.plus(signed(sign, age), signed(sign, age)))

  if age > 0 {
    corner_spreads(scene, sign, last, age - 1)
    (before, next) = (scene.later(age - 1), last.plus(signed(sign, age), signed(sign, age)))
    prove before.neighbors(next) == 1 and not before.has(next)
    steps_at(before, next)
    prove every spot: Spot {
      if scene.later(age).has(spot) {
        signed(sign, spot.y - next.y) < 0
          or (spot.y == next.y and signed(sign, spot.x - next.x) <= 0)
      }
    } by {
      steps_at(before, spot)
    }
  }
}

proof fn spreads_at_light_speed(start: Pattern, rule: Rule, period: Int, step: Spot, sign: Int) {
  require not rule.gives_life(false, 0), rule.gives_life(false, 1), sign == 1 or sign == -1
  require start.alone(rule).has_gait(period, step)
  claim signed(sign, step.y) >= period

  scene = start.alone(rule)
  pattern.traveler_has_a_cell(start, rule, period, step)
  last = start.cells[if sign == 1 { start.cells.size - 1 } else { 0 }].spot()

  corner_spreads(scene, sign, last, period)
  heading = Spot { x: 0, y: sign }
  outruns(
    scene,
    period,
    step,
    heading,
    along(heading, last),
    last.plus(signed(sign, period), signed(sign, period)),
  )
}

pub proof fn stays_home(start: Pattern, rule: Rule) {
  require not rule.gives_life(false, 0), rule.gives_life(false, 1) or has_no_birth_below(rule, 4)
  claim not start.alone(rule).travels()

  prove every period: Int {
    every step: Spot { not start.alone(rule).has_gait(period, step) }
  } by {
    if rule.gives_life(false, 1) {
      spreads_at_light_speed(start, rule, period, step, 1)
      spreads_at_light_speed(start, rule, period, step, -1)
    } else {
      keeps_its_place(start, rule, period, step, Spot { x: 1, y: 0 })
      keeps_its_place(start, rule, period, step, Spot { x: -1, y: 0 })
      keeps_its_place(start, rule, period, step, Spot { x: 0, y: 1 })
      keeps_its_place(start, rule, period, step, Spot { x: 0, y: -1 })
    }
  }
}

// A cell that's two diagonals past a pattern has at most one neighbor in it.
pub proof fn gains_one_diagonal(scene: Scene, heading: Spot, line: Int, age: Int) {
  require scene.age >= 0, age >= 0, has_no_birth_below(scene.rule, 2)
  require is_diagonal(heading), is_behind(scene, heading, line)
  decreases age
  claim is_behind(scene.later(age), heading, line + age)

  if age > 0 { gains_one_diagonal(scene, heading, line, age - 1) }
}

pub proof fn limits_diagonal_speed(
  start: Pattern,
  rule: Rule,
  period: Int,
  step: Spot,
  heading: Spot,
) {
  require has_no_birth_below(rule, 2),
    is_diagonal(heading),
    start.alone(rule).has_gait(period, step)
  claim along(heading, step) <= period

  traveler_has_a_leader(start, rule, period, step, heading)
  gains_one_diagonal(
    start.alone(rule),
    heading,
    along(heading, leader(start.cells, heading)),
    period,
  )
}

pub spec fn has_half_speed(rule: Rule) -> Bool {
  has_no_birth_below(rule, 3) and not rule.gives_life(true, 4) and not rule.gives_life(true, 5)
}

// To be born two diagonals on, a cell needs all three of its neighbors that could be alive. But the
// births of the nearer two take four or five cells around the third, which then dies.
proof fn second_diagonal_waits(scene: Scene, heading: Spot, line: Int, spot: Spot) {
  require scene.age >= 0, has_half_speed(scene.rule), is_diagonal(heading)
  require is_behind(scene, heading, line), along(heading, spot) >= line + 2
  claim not scene.later(2).has(spot)

  gains_one_diagonal(scene, heading, line, 1)
  next = scene.later(1)
  (one, other, third) =
    (spot.plus(-heading.x, 0), spot.plus(0, -heading.y), spot.plus(-heading.x, -heading.y))
  if next.neighbors(spot) >= 3 {
    prove along(heading, spot) == line + 2 and next.has(one) and next.has(other) and next.has(third)

    prove scene.neighbors(one) >= 3 and scene.neighbors(other) >= 3
    prove scene.has(third) and 4 <= scene.neighbors(third) <= 5
  }
}

pub proof fn gains_half_a_diagonal(scene: Scene, heading: Spot, line: Int, age: Int) {
  require scene.age >= 0, age >= 0, has_half_speed(scene.rule)
  require is_diagonal(heading), is_behind(scene, heading, line)
  decreases age
  claim is_behind(scene.later(age), heading, line + (age + 1) / 2)

  if age < 2 {} else {
    gains_half_a_diagonal(scene, heading, line, age - 2)
    prove every spot: Spot {
      if scene.later(age).has(spot) { along(heading, spot) <= line + (age + 1) / 2 }
    } by {
      second_diagonal_waits(scene.later(age - 2), heading, line + (age - 1) / 2, spot)
    }
  }
}
