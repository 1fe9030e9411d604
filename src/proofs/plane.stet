// A rule is the same everywhere and in every direction, and what that means for a traveler.
part of plane

pub proof fn matches_at(one: Scene, other: Scene, motion: Motion, spot: Spot) {
  require one.matches(other, motion)
  claim one.rule == other.rule and one.age >= 0 and other.age >= 0
  claim one.has(spot) == other.has(motion.move(spot))
}

pub proof fn matches_itself(scene: Scene) {
  require scene.age >= 0
  claim scene.matches(scene, shift(0, 0))
}

pub proof fn matches_back(one: Scene, other: Scene, motion: Motion) {
  require one.matches(other, motion)
  claim other.matches(one, motion.undone())
}

pub proof fn matches_through(
  one: Scene,
  middle: Scene,
  other: Scene,
  first: Motion,
  second: Motion,
) {
  require one.matches(middle, first), middle.matches(other, second)
  claim one.matches(other, first.then(second))
}

pub proof fn steps_at(scene: Scene, spot: Spot) {
  require scene.age >= 0
  claim scene.later(1).has(spot) == scene.rule.gives_life(scene.has(spot), scene.neighbors(spot))
}

proof fn matches_next_at(one: Scene, other: Scene, motion: Motion, spot: Spot) {
  require one.matches(other, motion)
  claim one.later(1).has(spot) == other.later(1).has(motion.move(spot))

  prove one.neighbors(spot) == other.neighbors(motion.move(spot)) by {
    matches_at(one, other, motion, spot.plus(-1, -1))
    matches_at(one, other, motion, spot.plus(0, -1))
    matches_at(one, other, motion, spot.plus(1, -1))
    matches_at(one, other, motion, spot.plus(-1, 0))
    matches_at(one, other, motion, spot.plus(1, 0))
    matches_at(one, other, motion, spot.plus(-1, 1))
    matches_at(one, other, motion, spot.plus(0, 1))
    matches_at(one, other, motion, spot.plus(1, 1))
  }

  steps_at(other, motion.move(spot))
}

// Scenes that match go on matching.
pub proof fn matches_later(one: Scene, other: Scene, motion: Motion, generations: Int) {
  require one.matches(other, motion), generations >= 0
  decreases generations
  claim one.later(generations).matches(other.later(generations), motion)

  if generations > 0 {
    matches_later(one, other, motion, generations - 1)
    prove every spot: Spot {
      one.later(generations).has(spot) == other.later(generations).has(motion.move(spot))
    } by {
      matches_next_at(one.later(generations - 1), other.later(generations - 1), motion, spot)
    }
  }
}

pub proof fn repeats_turned(one: Scene, other: Scene, motion: Motion, period: Int, step: Spot) {
  require one.matches(other, motion), period >= 0, one.repeats(period, step)
  claim other.repeats(period, motion.turn(step))

  matches_later(one, other, motion, period)
  matches_through(other, one, one.later(period), motion.undone(), shift(step.x, step.y))
}

proof fn gait_turns(one: Scene, other: Scene, motion: Motion, period: Int, step: Spot) {
  require one.matches(other, motion), one.has_gait(period, step)
  claim other.has_gait(period, motion.turn(step))

  repeats_turned(one, other, motion, period, step)
  matches_back(one, other, motion)
}

pub proof fn repeats_later(scene: Scene, period: Int, step: Spot, generations: Int) {
  require scene.repeats(period, step), generations >= 0
  claim scene.later(generations).repeats(period, step)

  matches_later(scene, scene.later(period), shift(step.x, step.y), generations)
}

proof fn gait_lasts(scene: Scene, period: Int, step: Spot, generations: Int) {
  require scene.has_gait(period, step), generations >= 0
  decreases generations
  claim scene.later(generations).has_gait(period, step)

  if generations > 0 {
    gait_lasts(scene, period, step, generations - 1)
    (before, now) = (scene.later(generations - 1), scene.later(generations))
    unfold before.has_gait(period, step)
    repeats_later(before, period, step, 1)
    prove every age in 1..period + 1 {
      every other: Spot {
        if now.repeats(age, other) { age == period and other == step }
      }
    } by {
      repeats_later(now, age, other, period - 1)
      repeats_turned(before.later(period), before, shift(-step.x, -step.y), age, other)
    }
  }
}

// Each pose of a traveler has its period, and its step turned the same way.
pub proof fn poses_share_a_gait(one: Scene, pose: Pose, other: Scene, period: Int, step: Spot) {
  require one.has_gait(period, step), one.strikes(pose, other)
  claim other.has_gait(period, pose.motion.turn(step))

  gait_lasts(one, period, step, pose.age)
  gait_turns(one.later(pose.age), other, pose.motion, period, step)
}

pub proof fn has_one_gait(
  scene: Scene,
  period: Int,
  step: Spot,
  other_period: Int,
  other_step: Spot,
) {
  require scene.has_gait(period, step), scene.has_gait(other_period, other_step)
  claim period == other_period and step == other_step and period >= 1
}

pub spec fn Pose.then(self, next: Pose) -> Pose {
  Pose { age: @age + next.age, motion: @motion.then(next.motion) }
}

pub proof fn strikes_through(one: Scene, first: Pose, middle: Scene, second: Pose, other: Scene) {
  require one.strikes(first, middle), middle.strikes(second, other)
  claim one.strikes(first.then(second), other)

  matches_later(one.later(first.age), middle, first.motion, second.age)
}

// The same pose, as a traveler strikes it in its first period.
pub spec fn Pose.earliest(self, period: Int, step: Spot) -> Pose {
  decreases @age

  if period < 1 or @age < period { return self }
  Pose { age: @age - period, motion: shift(step.x, step.y).then(@motion) }.earliest(period, step)
}

pub proof fn strikes_early(one: Scene, pose: Pose, other: Scene, period: Int, step: Spot) {
  spec early = pose.earliest(period, step)

  require one.has_gait(period, step), one.strikes(pose, other)
  decreases pose.age

  claim one.strikes(early, other) and early.age < period
  claim early.motion.turn(step) == pose.motion.turn(step)

  if pose.age >= period {
    sooner = Pose { age: pose.age - period, motion: shift(step.x, step.y).then(pose.motion) }
    repeats_later(one, period, step, sooner.age)
    strikes_early(one, sooner, other, period, step)
  }
}

// The pose that finishes a traveler's period, and undoes the motion.
pub spec fn Pose.undone(self, period: Int, step: Spot) -> Pose {
  early = @earliest(period, step)
  Pose { age: period - early.age, motion: early.motion.undone().then(shift(-step.x, -step.y)) }
}

pub proof fn strikes_back(one: Scene, pose: Pose, other: Scene, period: Int, step: Spot) {
  require one.has_gait(period, step), one.strikes(pose, other)
  claim other.strikes(pose.undone(period, step), one)

  early = pose.earliest(period, step)
  strikes_early(one, pose, other, period, step)
  matches_later(other, one.later(early.age), early.motion.undone(), period - early.age)
  matches_back(one, one.later(period), shift(step.x, step.y))
  matches_through(
    other.later(period - early.age),
    one.later(period),
    one,
    early.motion.undone(),
    shift(-step.x, -step.y),
  )
}

pub proof fn is_among_more(cells: [Cell], cell: Cell) {
  claim every spot: Spot {
    is_among(cells + [cell], spot) == (is_among(cells, spot) or spot == cell.spot())
  }
}

pub proof fn poses_travel_alike(one: Scene, pose: Pose, other: Scene) {
  require one.strikes(pose, other)
  claim if one.travels() { other.travels() }

  prove every period: Int {
    every step: Spot {
      if one.has_gait(period, step) { other.travels() }
    }
  } by {
    poses_share_a_gait(one, pose, other, period, step)
  }
}
