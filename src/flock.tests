import ./samples {
  evolved, glider, heavyweight, life, lightweight, members, moon, seeds, species_of,
}

test "a spaceship keeps its loose sparks" {
  ship = each(glider, lightweight, heavyweight)
  expect members(evolved(ship, life, each(0..4)), life, 4) == [species_of(ship, life)]
}

test "what doesn't travel has no members" {
  expect members(each(samples.blinker, samples.r_pentomino), life, 9).is_empty()
}

// Tries the companion in every nearby place, and returns in how many the two left each other alone.
fn expect_told_apart(leader: Pattern, companion: Pattern, rule: Rule) -> Int {
  expected = [species_of(leader, rule), species_of(companion, rule)]
  var formations = 0
  for y in 0..8 {
    for x in -7..8 {
      ships = [leader, companion.moved(Cell { y, x })]
      both = Pattern.union(ships)
      is_peaceful = [0, 1, 2, 3, 4].all(age => {
        ships.flat_map(ship => evolved(ship, rule, age).cells).sorted()
          == evolved(both, rule, age).cells
      })

      if not is_peaceful { continue }
      found = members(both, rule, 4)
      expect found == expected or found.reversed() == expected
      formations += 1
    }
  }

  formations
}

test "two creatures in formation are two creatures, however close they fly" {
  phase = each(0..4)
  expect expect_told_apart(glider, evolved(glider, life, phase), life) > 0
  expect expect_told_apart(lightweight, evolved(heavyweight, life, phase), life) > 0
}

test "two creatures in formation at the speed of light are two creatures" {
  expect expect_told_apart(moon, moon, seeds) > 0
}

test "a line of three gliders is three creatures" {
  line = Pattern.union([0, 5, 10].map(x => glider.moved(Cell { y: 0, x })))
  expect members(line, life, 4) == List.filled(3, species_of(glider, life))
}

test "each creature has its own cells, however the flock was seen" {
  (age, way) = (each(0..4), each(Orientation.all))
  ships = [
    lightweight,
    evolved(heavyweight, life, 1).moved(Cell { y: 8, x: -3 }),
    lightweight.moved(Cell { y: 0, x: 9 }),
  ].map(ship => evolved(ship, life, age).oriented(way).moved(Cell { y: 7, x: -20 }))

  seen = Pattern.union(ships)
  expect Set.of(individuals(seen, species_of(seen, life)))
    == Set.of(ships.map(body => Individual { species: species_of(body, life), body }))
}

test "the Schick engine is one creature, though its two escorts could fly alone" {
  expect members(samples.schick_engine, life, 12).map(member => member.gait.period) == [12]
}
