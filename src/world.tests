import random
import ./rule { Rule }
import ./samples { advanced, life }

fn World.cells(self) -> List<Bool> {
  List.filled_by(cell_count, i => {
    (x, y) = (i % side, i / side)
    strip = @strips[y % band_height + 1]
    word = if x % 2 == 0 { strip.even[y / band_height] } else { strip.odd[y / band_height] }
    (word >> (x / 2)) & 1 == 1
  })
}

// The plain version, which shares no code with the fast one.
fn plain_generation(cells: [Bool], rule: Rule) -> List<Bool> {
  List.filled_by(cell_count, i => {
    var neighbors = 0
    for dy in [side - 1, 0, 1] {
      for dx in [side - 1, 0, 1] {
        neighbor = (i / side + dy) % side * side + (i + dx) % side
        if neighbor != i and cells[neighbor] { neighbors += 1 }
      }
    }

    counts = if cells[i] { rule.survival } else { rule.birth }
    (counts >> neighbors) & 1 == 1
  })
}

fn expect_plain_generations(rule: Rule, seed: Int, strides: [Size]) {
  var rng = random.new(seed), world = World()
  var cells = List.filled_by(cell_count, _ => rng.chance(0.5))
  for i, is_alive in cells {
    if is_alive { world.set_alive(i % side, i / side) }
  }

  for stride in strides {
    world = advanced(world, rule, stride)
    for _ in 0..stride { cells = plain_generation(cells, rule) }
    expect world.cells() == cells
    expect world.population() == cells.count(is_alive => is_alive)
  }
}

test "generations match a plain simulation under any rule" (rule: Rule, seed: u32) {
  set_time_limit(120s)
  expect_plain_generations(rule, seed, [1, 2])
}

test "a longer run matches a plain simulation" {
  set_time_limit(120s)
  rule = Rule.parse(each("B3/S23", "B3678/S34678", "B0123478/S01234678"))
  expect_plain_generations(rule, 1, [0, 1, 13, 13])
}

test "a glider crosses both edges and comes home" {
  var world = World()
  for (x, y) in [(1, 0), (2, 1), (0, 2), (1, 2), (2, 2)] { world.set_alive(x, y) }
  home = world
  world = advanced(world, life, 2 * side)
  expect not world.is_same_as(home) and world.population() == 5
  world = advanced(world, life, 2 * side)
  expect world == home and world.is_same_as(home)
}

test "worlds that differ in any one cell aren't the same" (x: Coordinate, y: Coordinate) {
  var world = World()
  world.set_alive(x, y)
  expect not world.is_same_as(World())
}
