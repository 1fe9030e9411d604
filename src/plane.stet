// The plain simulation on a plane with no edges, which claims about creatures are stated in.
// Nothing here is compiled, and no number here has a limit.
part proofs/plane

import ./pattern { Cell }
import ./rule { Rule }

// A position, or the step from one to another.
pub spec data Spot { x: Int, y: Int }

pub spec fn Spot.plus(self, x: Int, y: Int) -> Spot { Spot { x: @x + x, y: @y + y } }

pub spec fn is_among(cells: [Cell], spot: Spot) -> Bool {
  opaque
  any cell in cells { cell.x == spot.x and cell.y == spot.y }
}

// Some cells, `age` generations after they were placed alone in empty space.
pub spec data Scene { start: List<Cell>, rule: Rule, age: Int }

pub spec fn Scene.later(self, generations: Int) -> Scene {
  Scene { start: @start, rule: @rule, age: @age + generations }
}

pub spec fn Scene.has(self, spot: Spot) -> Bool {
  opaque

  decreases @age

  if @age <= 0 { return is_among(@start, spot) }
  before = @later(-1)
  neighbors = Int(before.has(spot.plus(-1, -1)))
    + Int(before.has(spot.plus(0, -1)))
    + Int(before.has(spot.plus(1, -1)))
    + Int(before.has(spot.plus(-1, 0)))
    + Int(before.has(spot.plus(1, 0)))
    + Int(before.has(spot.plus(-1, 1)))
    + Int(before.has(spot.plus(0, 1)))
    + Int(before.has(spot.plus(1, 1)))
  @rule.gives_life(before.has(spot), neighbors)
}

pub spec fn Scene.neighbors(self, spot: Spot) -> Int {
  Int(@has(spot.plus(-1, -1)))
    + Int(@has(spot.plus(0, -1)))
    + Int(@has(spot.plus(1, -1)))
    + Int(@has(spot.plus(-1, 0)))
    + Int(@has(spot.plus(1, 0)))
    + Int(@has(spot.plus(-1, 1)))
    + Int(@has(spot.plus(0, 1)))
    + Int(@has(spot.plus(1, 1)))
}

// Any way to turn or mirror the plane, and then move it.
pub spec data Motion { swaps_axes: Bool, flips_x: Bool, flips_y: Bool, step: Spot }

pub spec fn shift(x: Int, y: Int) -> Motion {
  Motion { swaps_axes: false, flips_x: false, flips_y: false, step: Spot { x, y } }
}

pub spec fn Motion.turn(self, spot: Spot) -> Spot {
  (x, y) = if @swaps_axes { (spot.y, spot.x) } else { (spot.x, spot.y) }
  Spot { x: if @flips_x { -x } else { x }, y: if @flips_y { -y } else { y } }
}

pub spec fn Motion.move(self, spot: Spot) -> Spot { @turn(spot).plus(@step.x, @step.y) }

pub spec fn Motion.then(self, next: Motion) -> Motion {
  claim every spot: Spot { result.move(spot) == next.move(@move(spot)) }

  Motion {
    swaps_axes: @swaps_axes != next.swaps_axes,
    flips_x: next.flips_x != if next.swaps_axes { @flips_y } else { @flips_x },
    flips_y: next.flips_y != if next.swaps_axes { @flips_x } else { @flips_y },
    step: next.move(@step),
  }
}

pub spec fn Motion.undone(self) -> Motion {
  (flips_x, flips_y) = if @swaps_axes { (@flips_y, @flips_x) } else { (@flips_x, @flips_y) }
  turning = Motion { swaps_axes: @swaps_axes, flips_x, flips_y, step: Spot { x: 0, y: 0 } }
  Motion { ..turning, step: turning.turn(Spot { x: -@step.x, y: -@step.y }) }
}

// Whether the motion takes this scene's live cells to just those of the other.
pub spec fn Scene.matches(self, other: Scene, motion: Motion) -> Bool {
  opaque
  @rule == other.rule
    and @age >= 0
    and other.age >= 0
    and every spot: Spot { @has(spot) == other.has(motion.move(spot)) }
}

// Whether it's the same shape after `period` generations, `step` further on.
pub spec fn Scene.repeats(self, period: Int, step: Spot) -> Bool {
  @matches(@later(period), shift(step.x, step.y))
}

// Whether it's first its own shape again after `period` generations, and is then somewhere else.
pub spec fn Scene.has_gait(self, period: Int, step: Spot) -> Bool {
  opaque
  period >= 1
    and step != Spot { x: 0, y: 0 }
    and @repeats(period, step)
    and every age in 1..period + 1 {
      every other: Spot {
        if @repeats(age, other) { age == period and other == step }
      }
    }
}

pub spec fn Scene.travels(self) -> Bool {
  any period: Int {
    any step: Spot { @has_gait(period, step) }
  }
}

// A way to catch a creature: so many generations on, and turned, mirrored or moved.
pub spec data Pose { age: Int, motion: Motion }

pub spec fn Scene.strikes(self, pose: Pose, other: Scene) -> Bool {
  pose.age >= 0 and @later(pose.age).matches(other, pose.motion)
}
