test "each seed and index has its own world, with room to spare" (seed: u32, index: u16) {
  world = stirred_world(seed, index)
  expect world != stirred_world(seed, Int(index) + 1)
  expect world != stirred_world(u64(seed) + 1, index)
  expect world.population() <= side * side / 4
}
