import random
import ./pattern { Cell }
import ./samples { world_of }

fn in_reach(cell: Cell, live: Set<Cell>) -> List<Cell> {
  List
    .filled_by(25, i => Cell { y: (cell.y + i / 5 + 126) % 128, x: (cell.x + i % 5 + 126) % 128 })
    .filter(near => live.has(near))
}

test "just the clumps of one or two cells are left out" (seed: u32) {
  set_time_limit(120s)
  var rng = random.new(seed)
  cells = List.filled_by(rng.below(1500), _ => Cell { y: rng.below(128), x: rng.below(128) })
  live = Set.of(cells)
  kept = cells.filter(cell => in_reach(cell, live).any(near => in_reach(near, live).size >= 3))
  expect all_but_specks(world_of(Pattern(cells)))[..] == world_of(Pattern(kept)).bands()
}
