// The plain simulation on a plane with no edges, which claims about creatures are stated in.
// Nothing here is compiled, and no number here has a limit.
import ./pattern { Cell }
import ./rule { Rule }

// A position, or the step from one to another.
pub spec data Spot { x: Int, y: Int }

pub spec fn Spot.plus(self, x: Int, y: Int) -> Spot { Spot { x: @x + x, y: @y + y } }

pub spec fn is_among(cells: [Cell], spot: Spot) -> Bool {
  opaque
  any cell in cells { cell.x == spot.x and cell.y == spot.y }
}

// Some cells, `age` generations after they were placed alone in empty space.
pub spec data Scene { start: List<Cell>, rule: Rule, age: Int }

pub spec fn Scene.later(self, generations: Int) -> Scene {
  Scene { start: @start, rule: @rule, age: @age + generations }
}

pub spec fn Scene.has(self, spot: Spot) -> Bool {
  opaque

  decreases @age

  if @age <= 0 { return is_among(@start, spot) }
  before = @later(-1)
  neighbors = Int(before.has(spot.plus(-1, -1)))
    + Int(before.has(spot.plus(0, -1)))
    + Int(before.has(spot.plus(1, -1)))
    + Int(before.has(spot.plus(-1, 0)))
    + Int(before.has(spot.plus(1, 0)))
    + Int(before.has(spot.plus(-1, 1)))
    + Int(before.has(spot.plus(0, 1)))
    + Int(before.has(spot.plus(1, 1)))
  @rule.gives_life(before.has(spot), neighbors)
}

// Any way to turn or mirror the plane, and then move it.
pub spec data Motion { swaps_axes: Bool, flips_x: Bool, flips_y: Bool, step: Spot }

pub spec fn shift(x: Int, y: Int) -> Motion {
  Motion { swaps_axes: false, flips_x: false, flips_y: false, step: Spot { x, y } }
}

pub spec fn Motion.turn(self, spot: Spot) -> Spot {
  (x, y) = if @swaps_axes { (spot.y, spot.x) } else { (spot.x, spot.y) }
  Spot { x: if @flips_x { -x } else { x }, y: if @flips_y { -y } else { y } }
}

pub spec fn Motion.move(self, spot: Spot) -> Spot { @turn(spot).plus(@step.x, @step.y) }

pub spec fn Motion.then(self, next: Motion) -> Motion {
  claim every spot: Spot { result.move(spot) == next.move(@move(spot)) }

  Motion {
    swaps_axes: @swaps_axes != next.swaps_axes,
    flips_x: next.flips_x != if next.swaps_axes { @flips_y } else { @flips_x },
    flips_y: next.flips_y != if next.swaps_axes { @flips_x } else { @flips_y },
    step: next.move(@step),
  }
}

pub spec fn Motion.undone(self) -> Motion {
  (flips_x, flips_y) = if @swaps_axes { (@flips_y, @flips_x) } else { (@flips_x, @flips_y) }
  turning = Motion { swaps_axes: @swaps_axes, flips_x, flips_y, step: Spot { x: 0, y: 0 } }
  Motion { ..turning, step: turning.turn(Spot { x: -@step.x, y: -@step.y }) }
}

// Whether the motion takes this scene's live cells to just those of the other.
pub spec fn Scene.matches(self, other: Scene, motion: Motion) -> Bool {
  opaque
  @rule == other.rule
    and @age >= 0
    and other.age >= 0
    and every spot: Spot { @has(spot) == other.has(motion.move(spot)) }
}

// Whether it's the same shape after `period` generations, `step` further on.
pub spec fn Scene.repeats(self, period: Int, step: Spot) -> Bool {
  @matches(@later(period), shift(step.x, step.y))
}

// Whether it's first its own shape again after `period` generations, and is then somewhere else.
pub spec fn Scene.has_gait(self, period: Int, step: Spot) -> Bool {
  opaque
  period >= 1
    and step != Spot { x: 0, y: 0 }
    and @repeats(period, step)
    and every age in 1..period + 1 {
      every other: Spot {
        if @repeats(age, other) { age == period and other == step }
      }
    }
}

pub proof fn matches_at(one: Scene, other: Scene, motion: Motion, spot: Spot) {
  require one.matches(other, motion)
  claim one.rule == other.rule and one.age >= 0 and other.age >= 0
  claim one.has(spot) == other.has(motion.move(spot))

  unfold one.matches(other, motion)
}

pub proof fn matches_itself(scene: Scene) {
  require scene.age >= 0
  claim scene.matches(scene, shift(0, 0))
}

pub proof fn matches_back(one: Scene, other: Scene, motion: Motion) {
  require one.matches(other, motion)
  claim other.matches(one, motion.undone())

  matches_at(one, other, motion, motion.step)
  prove every spot: Spot { other.has(spot) == one.has(motion.undone().move(spot)) } by {
    prove motion.move(motion.undone().move(spot)) == spot
    matches_at(one, other, motion, motion.undone().move(spot))
  }
}

pub proof fn matches_through(
  one: Scene,
  middle: Scene,
  other: Scene,
  first: Motion,
  second: Motion,
) {
  require one.matches(middle, first), middle.matches(other, second)
  claim one.matches(other, first.then(second))

  matches_at(one, middle, first, first.step)
  matches_at(middle, other, second, first.step)
  prove every spot: Spot { one.has(spot) == other.has(first.then(second).move(spot)) } by {
    matches_at(one, middle, first, spot)
    matches_at(middle, other, second, first.move(spot))
  }
}

pub spec fn Scene.neighbors(self, spot: Spot) -> Int {
  Int(@has(spot.plus(-1, -1)))
    + Int(@has(spot.plus(0, -1)))
    + Int(@has(spot.plus(1, -1)))
    + Int(@has(spot.plus(-1, 0)))
    + Int(@has(spot.plus(1, 0)))
    + Int(@has(spot.plus(-1, 1)))
    + Int(@has(spot.plus(0, 1)))
    + Int(@has(spot.plus(1, 1)))
}

pub proof fn steps_at(scene: Scene, spot: Spot) {
  require scene.age >= 0
  claim scene.later(1).has(spot) == scene.rule.gives_life(scene.has(spot), scene.neighbors(spot))

  unfold scene.later(1).has(spot)
}

proof fn matches_next_at(one: Scene, other: Scene, motion: Motion, spot: Spot) {
  require one.matches(other, motion)
  claim one.later(1).has(spot) == other.later(1).has(motion.move(spot))

  matches_at(one, other, motion, spot)
  prove one.neighbors(spot) == other.neighbors(motion.move(spot)) by {
    matches_at(one, other, motion, spot.plus(-1, -1))
    matches_at(one, other, motion, spot.plus(0, -1))
    matches_at(one, other, motion, spot.plus(1, -1))
    matches_at(one, other, motion, spot.plus(-1, 0))
    matches_at(one, other, motion, spot.plus(1, 0))
    matches_at(one, other, motion, spot.plus(-1, 1))
    matches_at(one, other, motion, spot.plus(0, 1))
    matches_at(one, other, motion, spot.plus(1, 1))
    cases motion.swaps_axes, motion.flips_x, motion.flips_y
  }

  steps_at(one, spot)
  steps_at(other, motion.move(spot))
}

// A rule is the same everywhere and in every direction, so scenes that match go on matching. That's
// why a clump's verdict stands for all its poses.
pub proof fn matches_later(one: Scene, other: Scene, motion: Motion, generations: Int) {
  require one.matches(other, motion), generations >= 0
  decreases generations
  claim one.later(generations).matches(other.later(generations), motion)

  if generations > 0 {
    matches_at(one, other, motion, motion.step)
    matches_later(one, other, motion, generations - 1)
    prove every spot: Spot {
      one.later(generations).has(spot) == other.later(generations).has(motion.move(spot))
    } by {
      matches_next_at(one.later(generations - 1), other.later(generations - 1), motion, spot)
    }
  }
}
