// Why a pattern with two fronts doesn't travel.
part of escape

spec fn is_pair_in_column(cells: u64, y: Int) -> Bool {
  has_bit(cells, y)
    and has_bit(cells, y + 1)
    and not (has_bit(cells, y - 2)
      or has_bit(cells, y - 1)
      or has_bit(cells, y + 2)
      or has_bit(cells, y + 3))
}

spec fn is_pair_in_row(row: u64, x: Int) -> Bool {
  has_column(row, x)
    and has_column(row, x + 1)
    and not (has_column(row, x - 2)
      or has_column(row, x - 1)
      or has_column(row, x + 2)
      or has_column(row, x + 3))
}

spec fn beside(spot: Spot, heading: Spot, distance: Int) -> Spot {
  if heading.x == 0 { spot.plus(distance, 0) } else { spot.plus(0, distance) }
}

// Whether an outermost row or column has a lone pair that starts at this spot.
spec fn is_front(scene: Scene, heading: Spot, first: Spot) -> Bool {
  is_behind(scene, heading, along(heading, first))
    and scene.has(first)
    and scene.has(beside(first, heading, 1))
    and not scene.has(beside(first, heading, -2))
    and not scene.has(beside(first, heading, -1))
    and not scene.has(beside(first, heading, 2))
    and not scene.has(beside(first, heading, 3))
}

proof fn front_steps(scene: Scene, heading: Spot, first: Spot) {
  spec next = first.plus(heading.x, heading.y)

  require scene.age >= 0,
    has_fronts(scene.rule),
    is_straight(heading),
    is_front(scene, heading, first)

  claim is_front(scene.later(1), heading, next)

  prove every spot: Spot {
    if scene.later(1).has(spot) { along(heading, spot) <= along(heading, next) }
  }

  prove every distance in -2..4 {
    scene.later(1).has(beside(next, heading, distance)) == (0 <= distance <= 1)
  } by {
    spot = beside(next, heading, distance)
    prove not scene.has(spot)
    prove scene.neighbors(spot)
      == Int(scene.has(beside(first, heading, distance - 1)))
        + Int(scene.has(beside(first, heading, distance)))
        + Int(scene.has(beside(first, heading, distance + 1)))
  }
}

proof fn front_lasts(scene: Scene, heading: Spot, first: Spot, age: Int) {
  require scene.age >= 0,
    age >= 0,
    has_fronts(scene.rule),
    is_straight(heading),
    is_front(scene, heading, first)
  decreases age
  claim is_front(
    scene.later(age),
    heading,
    first.plus(signed(heading.x, age), signed(heading.y, age)),
  )

  if age > 0 {
    front_lasts(scene, heading, first, age - 1)
    front_steps(
      scene.later(age - 1),
      heading,
      first.plus(signed(heading.x, age - 1), signed(heading.y, age - 1)),
    )
  }
}

proof fn front_sets_the_speed(scene: Scene, period: Int, step: Spot, heading: Spot, first: Spot) {
  require scene.age >= 0, has_fronts(scene.rule), is_straight(heading), scene.has_gait(period, step)
  require is_front(scene, heading, first)
  claim along(heading, step) >= period

  front_lasts(scene, heading, first, period)
  speed.outruns(
    scene,
    period,
    step,
    heading,
    along(heading, first),
    first.plus(signed(heading.x, period), signed(heading.y, period)),
  )
}

proof fn row_sets_the_speed(
  shape: Frame,
  phase: Pattern,
  rule: Rule,
  period: Int,
  step: Spot,
  sign: Int,
) {
  spec y = if sign == 1 { shape.height - 1 } else { 0 }

  require shape.shows(phase),
    has_fronts(rule),
    phase.alone(rule).has_gait(period, step),
    sign == 1 or sign == -1

  claim if any x in 0..64 { is_pair_in_row(shape.rows[y], x) } { signed(sign, step.y) >= period }

  pattern.starts_as_placed(phase, rule)
  prove every x in 0..64 {
    if is_pair_in_row(shape.rows[y], x) { signed(sign, step.y) >= period }
  } by {
    front_sets_the_speed(phase.alone(rule), period, step, Spot { x: 0, y: sign }, Spot { x, y })
  }
}

spec fn is_column(cells: u64, shape: Frame, x: Int) -> Bool {
  every y in 0..64 {
    has_bit(cells, y) == (y < shape.height and has_column(shape.rows[y], x))
  }
}

proof fn column_sets_the_speed(
  shape: Frame,
  cells: u64,
  phase: Pattern,
  rule: Rule,
  period: Int,
  step: Spot,
  sign: Int,
) {
  spec x = if sign == 1 { shape.width - 1 } else { 0 }

  require shape.is_trimmed(), is_column(cells, shape, x)
  require shape.shows(phase),
    has_fronts(rule),
    phase.alone(rule).has_gait(period, step),
    sign == 1 or sign == -1

  claim if any y in 0..64 { is_pair_in_column(cells, y) } { signed(sign, step.x) >= period }

  pattern.starts_as_placed(phase, rule)
  prove every y in 0..64 {
    if is_pair_in_column(cells, y) { signed(sign, step.x) >= period }
  } by {
    front_sets_the_speed(phase.alone(rule), period, step, Spot { x: sign, y: 0 }, Spot { x, y })
  }
}

spec fn count_fronts(shape: Frame, west: u64, east: u64) -> Int {
  Int(any x in 0..64 { is_pair_in_row(shape.rows[0], x) })
    + Int(any x in 0..64 { is_pair_in_row(shape.rows[shape.height - 1], x) })
    + Int(any y in 0..64 { is_pair_in_column(west, y) })
    + Int(any y in 0..64 { is_pair_in_column(east, y) })
}

proof fn two_fronts_spread(shape: Frame, west: u64, east: u64, phase: Pattern, rule: Rule) {
  require shape.is_trimmed(), shape.shows(phase), has_fronts(rule)
  require is_column(west, shape, 0), is_column(east, shape, shape.width - 1)
  require count_fronts(shape, west, east) >= 2
  claim not phase.alone(rule).travels()

  prove every period: Int {
    every step: Spot { not phase.alone(rule).has_gait(period, step) }
  } by {
    row_sets_the_speed(shape, phase, rule, period, step, -1)
    row_sets_the_speed(shape, phase, rule, period, step, 1)
    column_sets_the_speed(shape, west, phase, rule, period, step, -1)
    column_sets_the_speed(shape, east, phase, rule, period, step, 1)
    heading = Spot { x: if step.x < 0 { -1 } else { 1 }, y: if step.y < 0 { -1 } else { 1 } }
    speed.limits_diagonal_speed(phase, rule, period, step, heading)
  }
}

proof fn fronts_are_ruled_out(shape: Frame, west: u64, east: u64) {
  require shape.is_trimmed(), is_column(west, shape, 0), is_column(east, shape, shape.width - 1)
  require count_fronts(shape, west, east) >= 2
  claim Escape.fronts.rules_out(shape)

  prove every rule: Rule {
    every phase: Pattern {
      if has_fronts(rule) and shape.shows(phase) { is_hopeless(phase.alone(rule)) }
    }
  } by {
    two_fronts_spread(shape, west, east, phase, rule)
    prove every group: Pattern {
      every pose: Pose {
        if group.alone(rule).strikes(pose, phase.alone(rule)) { not group.alone(rule).travels() }
      }
    } by {
      plane.poses_travel_alike(group.alone(rule), pose, phase.alone(rule))
    }
  }
}
