// The random patches of cells that a world starts from.
//
// No one recipe suits every rule. A lively rule needs room for creatures to get clear, and a quiet
// one needs many patches to make any. So each world draws its own number, sizes and densities.
import random { Rng }
import ./row { side }
import ./world { World }

const min_patch_side = 6
const max_patch_side = 40

// Many creatures are symmetric, and seldom come out of a patch that isn't.
type Symmetry = lopsided | mirrored | diagonal

// Divides a world into 1, 4, 9 or 16 plots, and puts a patch in each. A world depends only on the
// seed and its index, so a longer hunt starts with the worlds of a shorter one.
pub fn stirred_world(seed: u64, index: Int) -> World {
  var rng = random.stream(seed, index), world = World()
  plots_across = rng.between(1, 4)
  plot_side = side / plots_across
  for plot in 0..plots_across * plots_across {
    (left, top) = (plot % plots_across * plot_side, plot / plots_across * plot_side)
    stir_patch(
      edit rng,
      min(plot_side / 2, max_patch_side),
      (x, y) => world.set_alive(left + x, top + y),
    )
  }

  world
}

fn stir_patch(edit rng: Rng, max_side: Int, set_alive: fn(Int, Int)) {
  size = rng.between(min_patch_side, max_side)
  percent_alive = rng.between(15, 75)
  symmetry = Symmetry.all[rng.below(Symmetry.all.size)]
  for y in 0..size {
    for x in 0..size {
      (twin_x, twin_y) = match symmetry {
        :lopsided => (x, y)
        :mirrored => (size - 1 - x, y)
        :diagonal => (y, x)
      }

      if x <= twin_x and rng.below(100) < percent_alive {
        set_alive(x, y)
        set_alive(twin_x, twin_y)
      }
    }
  }
}
