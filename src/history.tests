import ./samples { advanced, drawn, life, world_of }

test "a history skips to the world that it would have come to" {
  becomes_pulsar = world_of(drawn("ooooo.ooooo"))
  censuses = each(1..8)
  var history = History(becomes_pulsar, Circuit(life)), earlier = World(), scratch = World()
  var taken = 0
  while not history.skip_repeats(censuses) {
    history.advance(Circuit(life), census_interval, edit earlier, edit scratch)
    taken += 1
    expect taken <= 6
  }

  expect history.latest() == advanced(becomes_pulsar, life, census_interval * (taken + censuses))
  expect history.population() == history.latest().population()
}
