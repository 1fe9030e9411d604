import ./samples { blinker, block, drawn, evolved, glider, heavyweight, life, lightweight }

test "well-known spaceships have their well-known gaits" {
  expect Gait.measure(glider, life, 99) == Gait { period: 4, step: Cell { y: 1, x: 1 } }
  expect Gait.measure(lightweight, life, 4) == Gait { period: 4, step: Cell { y: 0, x: 2 } }
  expect Gait.measure(samples.moon, samples.seeds, 9)
    == Gait { period: 1, step: Cell { y: 0, x: 1 } }
}

test "what doesn't travel is no species" {
  glider_with_dying_cell = drawn(".o...o/..o/ooo")
  seen = each(block, blinker, samples.r_pentomino, drawn("o"), drawn(""), glider_with_dying_cell)
  expect Species.identify(seen, life, 20) is none
}

expect Species.identify(glider, life, 3) is none

test "a creature is one species however it's turned, mirrored or caught mid-stride" {
  ship = each(glider, lightweight, heavyweight)
  expected = Species.identify(ship, life, 4)
  expect expected is not none
  for generation in 0..4 {
    for orientation in Orientation.all {
      seen = evolved(ship, life, generation).oriented(orientation).moved(Cell { y: -70, x: 9 })
      expect Species.identify(seen, life, 4) == expected
    }
  }
}

test "the portrait is the simplest phase, and faces east" {
  seen = lightweight.next(life).oriented(:quarter_turn)
  species = Species.identify(seen, life, 4) else panic("it travels")
  expect seen.population() == 12 and species.portrait == lightweight
  expect species.gait.step == Cell { y: 0, x: 2 }
}
