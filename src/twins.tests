import random
import ./pattern { Cell, Orientation, Pattern }
import ./samples { packed }

test "twins are just the shapes that are mirrored east to west, or in the diagonal" (seed: u32) {
  var rng = random.new(seed)
  (width, height) = (rng.between(1, 62), rng.between(1, 62))
  one = Pattern(List.filled_by(rng.between(1, 30), _ => Cell {
    y: rng.below(height),
    x: rng.below(width),
  }))

  frame = Frame.of(packed(one))
  twins = [packed(one.oriented(:mirror_x)), packed(one.oriented(:mirror_diagonal))]
  for way in Orientation.all {
    other = packed(one.oriented(way))
    expect Build.of(Frame.of(other)) == Build.of(frame)
    expect are_twins(frame, other) == twins.has(other)
  }

  expect Build.of(frame).population == u16(one.population())
}

test "shapes that have the same build and differ in one cell aren't twins" {
  one = samples.drawn("ooo./o..o/.o..")
  near_twin = samples.drawn("ooo./o..o/..o.").oriented(each(Orientation.all))
  expect Build.of(Frame.of(packed(near_twin))) == Build.of(Frame.of(packed(one)))
  expect not are_twins(Frame.of(packed(one)), packed(near_twin))
}
