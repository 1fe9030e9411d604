// Cuts a world into clumps. Two live cells are in the same clump if they're at most two apart each
// way, which is as far as they can be and still have a neighbor in common.
import ./row { Coordinate, Row, side }
import ./shape { Shape, max_side }
import ./world { World }

const reach = 2

// Returns each clump that has a cell which was dead in `earlier`, and is small enough to be a
// Shape. If `earlier` is two generations back, that cheaply leaves out most of what stays in one
// place.
pub simd fn stirring(now: World, earlier: World) -> List<Shape> {
  var found = List<Shape>(), flood = Flood { unclaimed: now, clump: World() }
  for y in 0..side {
    while flood.unclaimed.row(y).without(earlier.row(y)).first_column() is some(x) {
      flood.fill_from(x, y)
      if flood.shape_around(x) is some(shape) { found.push(shape) }
      flood.clear_clump()
    }
  }

  found
}

// A flood fill that moves cells from `unclaimed` to `clump`, a row at a time. The clump is in rows
// `top` to `bottom`, whose numbers carry on past the world's edges.
type Flood { unclaimed: World, clump: World, top: Int = 0, bottom: Int = 0 }

inline fn Flood.fill_from(edit self, x: Coordinate, y: Coordinate) {
  (@top, @bottom) = (y, y)
  @move_to_clump(y, Row.only(x))

  // Sweeping both ways crosses even a full world in a few passes.
  var downward = true
  while @sweep(downward) { downward = not downward }
}

// Grows each row that's in reach of the clump. Returns whether any of them gained a cell.
inline fn Flood.sweep(edit self, downward: Bool) -> Bool {
  var y = if downward { @top - reach } else { @bottom + reach }, grew = false
  while @top - reach <= y <= @bottom + reach {
    is_second_lap = y >= @top + side or y <= @bottom - side
    if not is_second_lap and @grow_row(y) {
      (@top, @bottom, grew) = (min(@top, y), max(@bottom, y), true)
    }

    y += if downward { 1 } else { -1 }
  }

  grew
}

inline fn Flood.grow_row(edit self, y: Int) -> Bool {
  var frontier = Row {}, grew = false
  for dy in -reach..=reach { frontier = frontier.union(@clump.row(wrapped(y + dy))) }
  loop {
    frontier = frontier.widened().widened().intersection(@unclaimed.row(wrapped(y)))
    if frontier.is_empty() { return grew }
    @move_to_clump(wrapped(y), frontier)
    grew = true
  }
}

inline fn Flood.move_to_clump(edit self, y: Coordinate, cells: Row) {
  @unclaimed.set_row(y, @unclaimed.row(y).without(cells))
  @clump.set_row(y, @clump.row(y).union(cells))
}

// Packs the clump, given one of its columns. Returns none if it's too large.
inline fn Flood.shape_around(self, x: Coordinate) -> Shape? {
  height = @bottom - @top + 1
  if height > max_side { return none }

  var columns = Row {}
  for y in @top..=@bottom { columns = columns.union(@clump.row(wrapped(y))) }

  // A clump that's narrow enough can't cross the column opposite x, so cut the ring there.
  cut = wrapped(x + side / 2)
  gap = columns.starting_at(cut).first_column() else panic("a clump has its first cell")
  left = wrapped(cut + gap)
  if columns.starting_at(left).width() > max_side { return none }

  Shape {
    rows: List.filled_by(height, i => @clump.row(wrapped(@top + i)).starting_at(left).folded()),
  }
}

inline fn Flood.clear_clump(edit self) {
  for y in @top..=@bottom { @clump.set_row(wrapped(y), Row {}) }
}

inline fn wrapped(position: Int) -> Coordinate { position.floor_mod(side) }
