// From the rows of the bands to the cells of a world, and from one generation to many.
part of world

// The rows above and below a cell's are in the same lane, of the strips beside its own.
proof fn rows_are_in_line(world: World, x: Coordinate, y: Coordinate) {
  claim world.has(x, preceding(y)) == world.strips[y % band_height].has(y / band_height, x)
  claim world.has(x, following(y)) == world.strips[y % band_height + 2].has(y / band_height, x)
}

proof fn cell_follows(before: World, next: Strip, rule: Rule, x: Coordinate, y: Coordinate) {
  spec level = y % band_height

  require follows(
    next,
    rule,
    before.strips[level],
    before.strips[level + 1],
    before.strips[level + 2],
  )

  claim next.has(y / band_height, x) == before.will_have(rule, 1, x, y)

  rows_are_in_line(before, preceding(x), y)
  rows_are_in_line(before, x, y)
  rows_are_in_line(before, following(x), y)
  unfold follows(
    next,
    rule,
    before.strips[level],
    before.strips[level + 1],
    before.strips[level + 2],
  )
}

pub proof fn is_after_none(world: World, rule: Rule) { claim world.is_after(world, rule, 0) }

pub proof fn futures_agree(
  start: World,
  middle: World,
  rule: Rule,
  age: Int,
  more: Int,
  x: Coordinate,
  y: Coordinate,
) {
  require age >= 0, more >= 0, middle.is_after(start, rule, age)
  decreases more
  claim middle.will_have(rule, more, x, y) == start.will_have(rule, age + more, x, y)

  if more == 0 {} else {
    prove every row in 0..side {
      every column in 0..side {
        middle.will_have(rule, more - 1, column, row)
          == start.will_have(rule, age + more - 1, column, row)
      }
    } by {
      futures_agree(start, middle, rule, age, more - 1, column, row)
    }
  }
}

pub proof fn ages_add_up(start: World, middle: World, end: World, rule: Rule, age: Int, more: Int) {
  require age >= 0, more >= 0, middle.is_after(start, rule, age), end.is_after(middle, rule, more)
  claim end.is_after(start, rule, age + more)

  prove every y in 0..side {
    every x in 0..side { end.has(x, y) == start.will_have(rule, age + more, x, y) }
  } by {
    futures_agree(start, middle, rule, age, more, x, y)
  }
}
