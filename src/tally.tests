import ./pattern { Cell, Pattern }
import ./samples { glider, life, lightweight, packed }

fn journey_of(ship: Pattern) -> Journey { Journey { shape: packed(ship), period: 4 } }

test "a world's sightings are the most in one census, however late they're reported" {
  var tally = Tally(life, 4)
  one = tally.identify(journey_of(glider), :clump)
  pair = Pattern.union([glider, glider.moved(Cell { y: 0, x: 5 })])
  two = tally.identify(journey_of(pair), :clump)
  ship = tally.identify(journey_of(lightweight), :clump)
  expect tally.identify(journey_of(glider.next(life).oriented(:mirror_x)), :clump) == one

  tally.add(Census { world: 0, number: 1 }, one, 2)
  tally.add(Census { world: 1, number: 2 }, one, 1)
  tally.add(Census { world: 0, number: 0 }, one, 1)
  tally.add(Census { world: 0, number: 0 }, two, 1)
  if each(false, true) { tally.settle() }
  tally.add(Census { world: 1, number: 3 }, ship, 1)
  tally.add(Census { world: 1, number: 3 }, one, 1)
  tally.add(Census { world: 1, number: 3 }, one, 1)
  expect tally.totals().values()
    == [Sightings { individuals: 3 + 2, worlds: 2 }, Sightings { individuals: 1, worlds: 1 }]
}
