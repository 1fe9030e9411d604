import ./pattern { Pattern }
import ./samples { glider, heavyweight, life, lightweight }

fn names_of(ships: [Pattern]) -> List<Text> {
  for_all(ships.filter_map(ship => Species.identify(ship, life, 4)))
}

test "creatures with the same velocity share a genus" {
  names = names_of([lightweight, heavyweight, glider])
  expect names[0] != names[1] and names[0].cut(' ').0 == names[1].cut(' ').0
  expect names[0].cut(' ').0 != names[2].cut(' ').0
}

test "a name doesn't depend on the creature's place in the guide" {
  expect names_of([glider, lightweight]) == names_of([lightweight, glider]).reversed()
}

test "no two entries have the same name" {
  names = names_of([glider, glider, glider])
  expect names[1..] == ["{names[0]} var. 2", "{names[0]} var. 3"]
}
