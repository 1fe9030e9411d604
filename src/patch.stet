// The random patches of cells that a world starts from.
//
// No one recipe suits every rule. A lively rule needs room for creatures to get clear, and a quiet
// one needs many patches to make any. So each world draws its own number, sizes and densities.
import random { Rng }
import ./row { Row, column_bits, side }
import ./world { World }

const min_patch_side = 6
const max_patch_side = 40

// Many creatures are symmetric, and seldom come out of a patch that isn't.
type Symmetry = lopsided | mirrored | diagonal

// Divides a world into 1, 4, 9 or 16 plots, and puts a patch in each. A world depends only on the
// seed and its index, so a longer hunt starts with the worlds of a shorter one.
pub fn stirred_world(seed: u64, index: Int) -> World {
  var rng = random.stream(seed, index), world = World()
  plots_across = rng.between(1, 4)
  plot_side = side / plots_across
  for plot in 0..plots_across * plots_across {
    (left, top) = (plot % plots_across * plot_side, plot / plots_across * plot_side)
    size = rng.between(min_patch_side, min(plot_side / 2, max_patch_side))
    for y, row in stirred_patch(edit rng, size)[..size] {
      cells = Row.unfolded(row).starting_at((side - left) % side)
      world.set_row(top + y, world.row(top + y).union(cells))
    }
  }

  world
}

// Returns folded rows. Nothing here branches on a random cell, which couldn't be predicted.
inline fn stirred_patch(edit rng: Rng, size: Int) -> [u64; max_patch_side] {
  require 1 <= size <= max_patch_side

  percent_alive = rng.between(15, 75)
  symmetry = Symmetry.all[rng.below(Symmetry.all.size)]
  var rows = [u64(0); max_patch_side]
  for y in 0..size {
    var row: u64 = 0
    match symmetry {
      :lopsided => for x in 0..size { row |= draw(edit rng, percent_alive) & column_bits[x] }
      :mirrored => for x in 0..(size + 1) / 2 {
        row |= draw(edit rng, percent_alive) & (column_bits[x] | column_bits[size - 1 - x])
      }
      :diagonal => for x in 0..=y {
        is_alive = draw(edit rng, percent_alive)
        row |= is_alive & column_bits[x]
        rows[x] |= is_alive & column_bits[y]
      }
    }

    rows[y] = row
  }

  rows
}

// Returns all ones for a live cell, and 0 for a dead one.
inline fn draw(edit rng: Rng, percent_alive: Int) -> u64 {
  0 -% u64(rng.below(100) < percent_alive)
}
