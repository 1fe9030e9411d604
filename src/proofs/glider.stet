// Why nothing catches a glider that has a head start, and why that rules out a traveling wide
// group.
part of escape

// A glider that heads southeast, with its middle at the origin. Its other two phases mirror these.
spec fn is_glider_cell(phase: Int, spot: Spot) -> Bool {
  if phase == 0 {
    (spot.y == -1 and spot.x == 0)
      or (spot.y == 0 and spot.x == 1)
      or (spot.y == 1 and -1 <= spot.x <= 1)
  } else {
    (spot.y == -1 and (spot.x == -1 or spot.x == 1))
      or (spot.y == 0 and 0 <= spot.x <= 1)
      or (spot.y == 1 and spot.x == 0)
  }
}

spec fn lone_glider(rule: Rule, phase: Int) -> Scene {
  opaque

  claim result.rule == rule and result.age == 0
  claim every spot: Spot { is_among(result.start, spot) == is_glider_cell(phase, spot) }

  start = if phase == 0 {
    [
      Cell { y: -1, x: 0 },
      Cell { y: 0, x: 1 },
      Cell { y: 1, x: -1 },
      Cell { y: 1, x: 0 },
      Cell { y: 1, x: 1 },
    ]
  } else {
    [
      Cell { y: -1, x: -1 },
      Cell { y: -1, x: 1 },
      Cell { y: 0, x: 0 },
      Cell { y: 0, x: 1 },
      Cell { y: 1, x: 0 },
    ]
  }

  Scene { start, rule, age: 0 }
}

proof fn glider_has_its_cells(rule: Rule, phase: Int) {
  claim every spot: Spot {
    lone_glider(rule, phase).has(spot) == is_glider_cell(phase, spot)
  }
}

// Takes the other phase to what this one becomes.
spec fn stride(phase: Int) -> Motion {
  if phase == 0 { shift(0, 1) } else { Motion { ..shift(0, 0), swaps_axes: true } }
}

proof fn glider_steps(rule: Rule, phase: Int) {
  require has_gliders(rule), 0 <= phase <= 1
  claim lone_glider(rule, 1 - phase).matches(lone_glider(rule, phase).later(1), stride(phase))

  now = lone_glider(rule, phase)
  glider_has_its_cells(rule, phase)
  glider_has_its_cells(rule, 1 - phase)
  prove every spot: Spot {
    lone_glider(rule, 1 - phase).has(spot) == now.later(1).has(stride(phase).move(spot))
  } by {
    there = stride(phase).move(spot)
    steps_at(now, there)
    prove now.neighbors(there) <= 5
    if -2 <= there.x <= 2 and -2 <= there.y <= 2 {
      cases phase, there.x, there.y
    } else {
      prove now.neighbors(there) == 0
    }
  }
}

spec fn heading_of(motion: Motion) -> Spot { motion.turn(Spot { x: 1, y: 1 }) }

// Whether it has a live cell, and all are in the four diagonals from this one on.
spec fn is_within(scene: Scene, heading: Spot, rear: Int) -> Bool {
  (any spot: Spot { scene.has(spot) }) and every spot: Spot {
    if scene.has(spot) { rear <= along(heading, spot) <= rear + 3 }
  }
}

proof fn glider_flies(ship: Scene, phase: Int, motion: Motion, age: Int) {
  spec heading = heading_of(motion)

  require has_gliders(ship.rule),
    0 <= phase <= 1,
    age >= 0,
    lone_glider(ship.rule, phase).matches(ship, motion)
  decreases age

  claim is_within(ship.later(age), heading, along(heading, motion.step) - 2 + (age + 2 - phase) / 2)

  now = lone_glider(ship.rule, phase)
  if age == 0 {
    plane.matches_at(now, ship, motion, Spot { x: 1, y: 0 })
    prove every spot: Spot {
      if ship.has(spot) {
        -1 - phase <= along(heading, spot) - along(heading, motion.step) <= 2 - phase
      }
    } by {
      plane.matches_at(now, ship, motion, motion.undone().move(spot))
      prove motion.move(motion.undone().move(spot)) == spot
    }
  } else {
    glider_steps(ship.rule, phase)
    plane.matches_later(now, ship, motion, 1)
    next = stride(phase).then(motion)

    // It keeps its heading, and its middle gains a diagonal in every other generation.
    prove heading_of(next) == heading
      and along(heading, next.step) == along(heading, motion.step) + 1 - phase
    glider_flies(ship.later(1), 1 - phase, next, age - 1)
  }
}

spec fn is_union(whole: Scene, ship: Scene, rest: Scene) -> Bool {
  whole.rule == ship.rule
    and whole.rule == rest.rule
    and whole.age >= 0
    and ship.age >= 0
    and rest.age >= 0
    and every spot: Spot { whole.has(spot) == (ship.has(spot) or rest.has(spot)) }
}

// Cells that are five diagonals apart have no neighbor in common.
proof fn parts_step_alone(whole: Scene, ship: Scene, rest: Scene, heading: Spot, rear: Int) {
  require not whole.rule.gives_life(false, 0), is_diagonal(heading), is_union(whole, ship, rest)
  require is_within(ship, heading, rear), is_behind(rest, heading, rear - 5)
  claim is_union(whole.later(1), ship.later(1), rest.later(1))

  prove every spot: Spot {
    whole.later(1).has(spot) == (ship.later(1).has(spot) or rest.later(1).has(spot))
  } by {
    steps_at(ship, spot)
    if along(heading, spot) <= rear - 3 {
      prove ship.neighbors(spot) == 0 and whole.neighbors(spot) == rest.neighbors(spot)
    } else {
      prove rest.neighbors(spot) == 0 and whole.neighbors(spot) == ship.neighbors(spot)
    }
  }
}

// A glider, and what's behind it.
spec data Chase { ship: Scene, rest: Scene, phase: Int, motion: Motion }

spec fn Chase.rear(self, age: Int) -> Int {
  along(heading_of(@motion), @motion.step) - 2 + (age + 2 - @phase) / 2
}

spec fn Chase.has_head_start(self, whole: Scene) -> Bool {
  has_gliders(whole.rule)
    and 0 <= @phase <= 1
    and is_union(whole, @ship, @rest)
    and lone_glider(whole.rule, @phase).matches(@ship, @motion)
    and is_behind(
      @rest,
      heading_of(@motion),
      along(heading_of(@motion), @motion.step) - 2 - head_start,
    )
}

proof fn is_never_caught(chase: Chase, whole: Scene, age: Int) {
  spec heading = heading_of(chase.motion)

  require chase.has_head_start(whole), age >= 0
  decreases age

  claim is_union(whole.later(age), chase.ship.later(age), chase.rest.later(age))
  claim is_within(chase.ship.later(age), heading, chase.rear(age))
  claim is_behind(chase.rest.later(age), heading, chase.rear(age) - 7)

  glider_flies(chase.ship, chase.phase, chase.motion, age)
  speed.gains_half_a_diagonal(
    chase.rest,
    heading,
    along(heading, chase.motion.step) - 2 - head_start,
    age,
  )
  if age > 0 {
    is_never_caught(chase, whole, age - 1)
    parts_step_alone(
      whole.later(age - 1),
      chase.ship.later(age - 1),
      chase.rest.later(age - 1),
      heading,
      chase.rear(age - 1),
    )
  }
}

proof fn stays_empty(scene: Scene, age: Int) {
  require scene.age >= 0,
    age >= 0,
    not scene.rule.gives_life(false, 0),
    every spot: Spot { not scene.has(spot) }
  decreases age
  claim every spot: Spot { not scene.later(age).has(spot) }

  if age > 0 { stays_empty(scene, age - 1) }
}

// If the rest died out, the glider alone would be too small to be the whole again.
proof fn rest_lives_on(chase: Chase, whole: Scene, period: Int, step: Spot, age: Int) {
  require chase.has_head_start(whole), any spot: Spot { chase.rest.has(spot) }
  require whole.repeats(period, step), 0 <= age <= period
  claim any spot: Spot { chase.rest.later(age).has(spot) }

  is_never_caught(chase, whole, 0)
  is_never_caught(chase, whole, period)
  if every spot: Spot { not chase.rest.later(age).has(spot) } {
    stays_empty(chase.rest.later(age), period - age)
    prove every ahead: Spot {
      every behind: Spot { not (chase.ship.has(ahead) and chase.rest.has(behind)) }
    } by {
      plane.matches_at(whole, whole.later(period), shift(step.x, step.y), ahead)
      plane.matches_at(whole, whole.later(period), shift(step.x, step.y), behind)
      prove chase.ship.later(period).has(ahead.plus(step.x, step.y))
      prove chase.ship.later(period).has(behind.plus(step.x, step.y))
    }
  }
}

// Whether the six diagonals before `rear` are empty, and there are live cells on both sides.
spec fn is_cut(scene: Scene, heading: Spot, rear: Int) -> Bool {
  is_diagonal(heading)
    and (any spot: Spot { scene.has(spot) and along(heading, spot) >= rear })
    and (any spot: Spot { scene.has(spot) and along(heading, spot) < rear })
    and every spot: Spot {
      if scene.has(spot) { not (rear - 7 < along(heading, spot) < rear) }
    }
}

proof fn group_is_uncut(group: Pattern, rule: Rule, heading: Spot, rear: Int) {
  require is_cut(group.alone(rule), heading, rear)
  claim not group.is_wide_group()

  // The cells beyond the cut are a part that nothing else is near.
  part = group.cells.filter(cell => along(heading, cell.spot()) >= rear)
  prove every cell in group.cells { group.alone(rule).has(cell.spot()) }
  prove every cell in group.cells { part.has(cell) == (along(heading, cell.spot()) >= rear) }
}

proof fn cut_moves(scene: Scene, other: Scene, motion: Motion, heading: Spot, rear: Int) {
  spec turned = motion.turn(heading)

  require scene.matches(other, motion), is_cut(scene, heading, rear)

  claim is_cut(other, turned, rear + along(turned, motion.step))

  prove every spot: Spot {
    if other.has(spot) {
      not (rear - 7 < along(turned, spot) - along(turned, motion.step) < rear)
    }
  } by {
    prove motion.move(motion.undone().move(spot)) == spot
  }
}

proof fn chase_is_hopeless(chase: Chase, whole: Scene) {
  require chase.has_head_start(whole), any spot: Spot { chase.rest.has(spot) }
  claim is_hopeless(whole)

  prove every group: Pattern {
    every pose: Pose {
      every period: Int {
        every step: Spot {
          if group.alone(whole.rule).strikes(pose, whole)
              and group.alone(whole.rule).has_gait(period, step) {
            not group.is_wide_group()
          }
        }
      }
    }
  } by {
    (start, back, heading) =
      (group.alone(whole.rule), pose.undone(period, step), heading_of(chase.motion))
    plane.poses_share_a_gait(start, pose, whole, period, step)
    plane.strikes_early(start, pose, whole, period, step)
    plane.strikes_back(start, pose, whole, period, step)
    rest_lives_on(chase, whole, period, pose.motion.turn(step), back.age)
    is_never_caught(chase, whole, back.age)
    cut_moves(whole.later(back.age), start, back.motion, heading, chase.rear(back.age))
    turned = back.motion.turn(heading)
    group_is_uncut(
      group,
      whole.rule,
      turned,
      chase.rear(back.age) + along(turned, back.motion.step),
    )
  }
}

// A picture's middle cell is at the origin.
spec fn picture_has(picture: u16, spot: Spot) -> Bool { has_bit(picture, 4 + 3 * spot.y + spot.x) }

spec fn is_picture_of(picture: u16, phase: Int, turning: Motion) -> Bool {
  every y in -1..2 {
    every x in -1..2 {
      picture_has(picture, turning.turn(Spot { x, y })) == is_glider_cell(phase, Spot { x, y })
    }
  }
}

spec fn is_glider_picture(picture: u16, heading: Spot) -> Bool {
  any phase in 0..2 {
    any turning: Motion {
      is_picture_of(picture, phase, turning) and heading == heading_of(turning)
    }
  }
}

spec fn is_picture_at(picture: u16, shape: Frame, left: Int, top: Int) -> Bool {
  every y in -1..2 {
    every x in -1..2 {
      picture_has(picture, Spot { x, y }) == shape.has(Spot { x: left + 1 + x, y: top + 1 + y })
    }
  }
}

spec fn is_in_box(spot: Spot, left: Int, top: Int) -> Bool {
  left <= spot.x < left + 3 and top <= spot.y < top + 3
}

spec fn is_clear_up_to(
  shape: Frame,
  left: Int,
  top: Int,
  heading: Spot,
  line: Int,
  end: Int,
) -> Bool {
  every spot: Spot {
    if shape.has(spot) and spot.y < end {
      is_in_box(spot, left, top) or along(heading, spot) <= line
    }
  }
}

spec fn boxed(phase: Pattern, rule: Rule, left: Int, top: Int, is_inside: Bool) -> Scene {
  Scene {
    start: phase.cells.filter(cell => is_in_box(cell.spot(), left, top) == is_inside),
    rule,
    age: 0,
  }
}

proof fn box_cuts(phase: Pattern, rule: Rule, left: Int, top: Int, is_inside: Bool) {
  spec part = boxed(phase, rule, left, top, is_inside)
  claim every spot: Spot {
    part.has(spot) == (is_among(phase.cells, spot) and is_in_box(spot, left, top) == is_inside)
  }
}

proof fn overflows_box(shape: Frame, left: Int, top: Int) {
  require shape.is_trimmed(), max(shape.width, shape.height) > 5
  claim any spot: Spot { shape.has(spot) and not is_in_box(spot, left, top) }

  prove shape.has(Spot { x: frame.live_column(shape.rows[0]), y: 0 })
  prove shape.has(Spot { x: frame.live_column(shape.rows[shape.height - 1]), y: shape.height - 1 })
  prove every y in 0..shape.height {
    shape.has(Spot { x: 0, y }) == has_column(shape.rows[y], 0)
      and shape.has(Spot { x: shape.width - 1, y }) == has_column(shape.rows[y], shape.width - 1)
  }
}

proof fn leader_is_ruled_out(shape: Frame, left: Int, top: Int, picture: u16, heading: Spot) {
  spec middle = Spot { x: left + 1, y: top + 1 }

  require shape.is_trimmed(), max(shape.width, shape.height) > 5
  require is_picture_at(picture, shape, left, top), is_glider_picture(picture, heading)
  require is_clear_up_to(
    shape,
    left,
    top,
    heading,
    along(heading, middle) - 2 - head_start,
    shape.height,
  )

  claim Escape.glider.rules_out(shape)

  overflows_box(shape, left, top)
  prove every rule: Rule {
    every whole: Pattern {
      every phase in 0..2 {
        every turning: Motion {
          if has_gliders(rule)
              and shape.shows(whole)
              and is_picture_of(picture, phase, turning)
              and heading == heading_of(turning) {
            is_hopeless(whole.alone(rule))
          }
        }
      }
    }
  } by {
    (ship, rest) = (boxed(whole, rule, left, top, true), boxed(whole, rule, left, top, false))
    motion = Motion { ..turning, step: middle }
    box_cuts(whole, rule, left, top, true)
    box_cuts(whole, rule, left, top, false)
    pattern.starts_as_placed(whole, rule)
    prove every spot: Spot {
      lone_glider(rule, phase).has(spot) == ship.has(motion.move(spot))
    }

    prove lone_glider(rule, phase).matches(ship, motion)
    chase_is_hopeless(Chase { ship, rest, phase, motion }, whole.alone(rule))
  }
}
