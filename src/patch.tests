test "each seed and index has its own world, with room to spare" (seed: u32, index: u16) {
  world = stirred_world(seed, index)
  expect world != stirred_world(seed, Int(index) + 1)
  expect world != stirred_world(u64(seed) + 1, index)
  expect world.population() <= side * side / 4
}

// The plain version sets one cell at a time.
fn plain_world(seed: u64, index: Int) -> World {
  var rng = random.stream(seed, index), world = World()
  plots_across = rng.between(1, 4)
  plot_side = side / plots_across
  for plot in 0..plots_across * plots_across {
    (left, top) = (plot % plots_across * plot_side, plot / plots_across * plot_side)
    plain_patch(
      edit rng,
      min(plot_side / 2, max_patch_side),
      (x, y) => world.set_alive(left + x, top + y),
    )
  }

  world
}

fn plain_patch(edit rng: Rng, max_side: Int, set_alive: fn(Int, Int)) {
  size = rng.between(min_patch_side, max_side)
  percent_alive = rng.between(15, 75)
  symmetry = Symmetry.all[rng.below(Symmetry.all.size)]
  for y in 0..size {
    for x in 0..size {
      (twin_x, twin_y) = match symmetry {
        :lopsided => (x, y)
        :mirrored => (size - 1 - x, y)
        :diagonal => (y, x)
      }

      if x <= twin_x and rng.below(100) < percent_alive {
        set_alive(x, y)
        set_alive(twin_x, twin_y)
      }
    }
  }
}

test "a world is the plain version's" (seed: u64, index: u16) {
  expect stirred_world(seed, index) == plain_world(seed, index)
}
