// Cuts a world into clumps and wide groups. Two live cells are in the same clump if they're at most
// two apart each way, which is as far as they can be and still have a neighbor in common. They're
// in the same wide group if they're at most three apart, so a wide group is one clump or several.
//
// Each is flooded from one of its cells, its source. Most fit in a window that stays in registers,
// and the rest take sweeps over the whole world.
import ./frame { Frame, even_columns, frame_side }
import ./row { Coordinate, Row, side }
import ./shape { max_side }
import ./specks
import ./strip { Strip, Words, lane_count, lanes_where, words }
import ./world { Bands, World, across_bands, band_height }

// Whether cells are linked as a clump's are, or as a wide group's, and the longest step that links
// them.
pub table Reach | max_step: Int {
  clump         | 2
  wide          | 3
}

// Passes on each clump and wide group that's small enough to be a Shape, with the least reach that
// links it. So one that's both comes once, as a clump.
//
// It leaves out one that `earlier` has too, the very same and in the same place, but never a clump
// of a wide group that it passes on. If `earlier` is two generations back, that cheaply leaves out
// most of what isn't going anywhere. With `skips_specks`, it may leave out clumps of one or two
// cells too.
pub inline fn each_stirring(
  now: World,
  earlier: World,
  skips_specks: Bool,
  edit frame: Frame,
  found: fn(Frame, Reach),
) {
  var cells: Blocks = [Strip {}; block_count], sources = Sources {}
  find_sources(now, earlier, edit cells, edit sources)

  // The wide groups go first, since that deals with each clump that has its group to itself.
  flood_each(now, cells, :wide, edit sources, edit frame, found)
  if skips_specks { drop_specks(now, edit sources.clump) }
  flood_each(now, cells, :clump, edit sources, edit frame, found)
}

// A world's rows in order, eight to a strip.
type Blocks = [Strip; block_count]

const block_count = side / lane_count

// Each clump and wide group that has yet to be flooded has a cell here.
data Sources { clump: Blocks = [Strip {}; block_count], wide: Blocks = [Strip {}; block_count] }

// A source is a live cell in reach of one that has changed. What has none had the same cells
// before, and the same empty space around it. Deaths matter as much as births, since a traveler may
// have no cell that it hadn't two generations ago.
simd fn find_sources(now: World, earlier: World, edit cells: Blocks, edit sources: Sources) {
  var two: Bands = [Strip {}; band_height], three: Bands = [Strip {}; band_height]
  for level in 0..band_height {
    (is_now, was) = (now.bands()[level], earlier.bands()[level])
    changes = is_now.without(was).union(was.without(is_now))
    (two[level], three[level]) = (changes.within_two_columns(), changes.within_three_columns())
  }

  each_block(level => now.bands()[level], (i, block) => { cells[i] = block })
  each_block(
    level => world.within_two_rows(two, level),
    (i, block) => { sources.clump[i] = block.intersection(cells[i]) },
  )

  each_block(
    level => world.within_two_rows(three, level)
      .union(across_bands(three, level - 3))
      .union(across_bands(three, level + 3)),
    (i, block) => { sources.wide[i] = block.intersection(cells[i]) },
  )
}

simd fn drop_specks(now: World, edit sources: Blocks) {
  kept = specks.all_but_specks(now)
  each_block(level => kept[level], (i, block) => { sources[i] = sources[i].intersection(block) })
}

// Given the strip at each level of the bands, passes on each block with its index.
inline fn each_block(band_strip: fn(Int) -> Strip, use: fn(Int, Strip)) {
  for half in 0..2 {
    even = strip.transposed(i => band_strip(half * lane_count + i).even)
    odd = strip.transposed(i => band_strip(half * lane_count + i).odd)
    for band in 0..lane_count {
      use(2 * band + half, Strip { even: even[band], odd: odd[band] })
    }
  }
}

// Floods from each source of one reach. A flood goes as far as its reach allows, so a wide one may
// find one clump or several.
inline fn flood_each(
  now: World,
  cells: Blocks,
  reach: Reach,
  edit sources: Sources,
  edit frame: Frame,
  found: fn(Frame, Reach),
) {
  for block in 0..block_count {
    loop {
      pending = if reach is :wide { sources.wide[block] } else { sources.clump[block] }
      lane = pending.live_lanes().trailing_zeros()
      if lane == lane_count { break }
      x = pending.row(lane).first_column() else panic("the row has a source")
      y = block * lane_count + lane
      flooded = flood_window(cells, x, y, reach, edit sources, edit frame)
        else flood_world(now, x, y, reach, edit sources, edit frame)
      if frame.trim(flooded.row_count) is not none {
        found(frame, if flooded.has_several_clumps { :wide } else { :clump })
      }
    }
  }
}

// What a flood found. It uses no rows of the frame if it's too large.
data Flooded { row_count: Size, has_several_clumps: Bool }

// Takes account of a flood, given the cells that it covered in one block.
inline fn Sources.update(edit self, flooded: Flooded, block: Int, cells: Strip) {
  @wide[block] = @wide[block].without(cells)
  if not flooded.has_several_clumps {
    @clump[block] = @clump[block].without(cells)
  } else if flooded.row_count > 0 {
    // The group is passed on, so each of its clumps has to be too, whether it's stirring or not.
    @clump[block] = @clump[block].union(cells)
  }
}

inline fn Sources.update_all(edit self, flooded: Flooded, cells: Blocks) {
  for block in 0..block_count { @update(flooded, block, cells[block]) }
}

// Floods the clump or the wide group that has cell (x, y), updates the sources and puts it in the
// frame. Returns none if it comes too near the window's edge.
inline fn flood_window(
  cells: Blocks,
  x: Coordinate,
  y: Coordinate,
  reach: Reach,
  edit sources: Sources,
  edit frame: Frame,
) -> Flooded? {
  var short = window_around(x, y)
  if short.flood(cells, reach) { return short.finish(edit sources, edit frame) }
  var tall = heightened(short)
  if tall.flood(cells, reach) { return tall.finish(edit sources, edit frame) }
  none
}

// A flood in n blocks of a world. Its rows are folded, and have the 64 cells from column 2 * turn.
type Window<n> {
  first_block: Size,
  turn: Int where 0 <= it < 64,
  group: [Words; n],
  has_several_clumps: Bool = false,
}

// A group may lie to either side of its source, so that goes in the middle of a window's columns.
// But sources are taken from the top down, so most of a group is below it.
const columns_to_west = frame_side / 2
const min_rows_above = 4

// Starts a flood at cell (x, y). A window begins at an even column, and at the top of a block.
inline fn window_around(x: Coordinate, y: Coordinate) -> Window<3> {
  (left, top) = (x + side - columns_to_west, y + side - min_rows_above)
  source = Row.only(columns_to_west + x % 2).folded()
  source_row = u64(top % lane_count + min_rows_above)
  var group = [words(_ => 0); 3]
  for i in 0..2 {
    group[i] = words(k => if u64(i * lane_count + k) == source_row { source } else { 0 })
  }

  Window { first_block: top / lane_count, turn: left / 2 % 64, group }
}

// Returns the same flood, with one more block above it and two below.
inline fn heightened(short: Window<3>) -> Window<6> {
  empty = words(_ => 0)
  Window {
    first_block: short.first_block - 1,
    turn: short.turn,
    group: [empty, short.group[0], short.group[1], short.group[2], empty, empty],
    has_several_clumps: short.has_several_clumps,
  }
}

// Grows the group until it's whole. Gives up and returns false as soon as it could reach outside.
inline fn Window.flood<n>(edit self, cells: Blocks, reach: Reach) -> Bool {
  var live = [words(_ => 0); n]
  for i in 0..n {
    block = cells[(@first_block + i) % block_count]
    live[i] = words(k => {
      (block.even[k].rotate_right(@turn) & even_columns)
        | (block.odd[k].rotate_right(@turn ^ 32) & ~even_columns)
    })
  }

  // The source's own clump is finished first, so whatever a wide step then adds is another clump.
  if not @has_several_clumps {
    loop {
      if reaches_outside(@group, :clump) { return false }
      if not spread(live, :clump, edit @group) { break }
    }
  }

  if reach is :clump { return true }
  loop {
    if reaches_outside(@group, :wide) { return false }
    if not spread(live, :wide, edit @group) { return true }
    @has_several_clumps = true
  }
}

inline fn reaches_outside<n>(group: [Words; n], reach: Reach) -> Bool {
  // The two or three columns at each side of a folded row.
  side_columns: u64 = if reach is :wide { 0xc000_0001_8000_0003 } else { 0x8000_0001_8000_0001 }
  var outside = words(k => {
    (if k < reach.max_step { group[0][k] } else { 0 })
      | (if k >= lane_count - reach.max_step { group[n - 1][k] } else { 0 })
  })

  for i in 0..n {
    outside = words(k => outside[k] | (group[i][k] & side_columns))
  }

  lanes_where(k => outside[k] != 0) != 0
}

// Adds the live cells that are in reach of the group. Returns whether there were any.
inline fn spread<n>(live: [Words; n], reach: Reach, edit group: [Words; n]) -> Bool {
  var above = words(_ => 0), gained = words(_ => 0)
  for i in 0..n {
    here = group[i]
    below = if i + 1 < n { group[i + 1] } else { words(_ => 0) }
    near = rows_in_reach(above, here, below, reach)
    grown = words(k => columns_in_reach(near[k], reach) & live[i][k])
    gained = words(k => gained[k] | (grown[k] ^ here[k]))
    (group[i], above) = (grown, here)
  }

  lanes_where(k => gained[k] != 0) != 0
}

inline fn rows_in_reach(above: Words, here: Words, below: Words, reach: Reach) -> Words {
  (two_up, one_up) = (strip.spliced(above, here, 6), strip.spliced(above, here, 7))
  (one_down, two_down) = (strip.spliced(here, below, 1), strip.spliced(here, below, 2))
  near = words(k => two_up[k] | one_up[k] | here[k] | one_down[k] | two_down[k])
  if reach is :clump { return near }
  (three_up, three_down) = (strip.spliced(above, here, 5), strip.spliced(here, below, 3))
  words(k => three_up[k] | near[k] | three_down[k])
}

// The row has no cell in its side columns, so none is shifted from one half to the other.
inline fn columns_in_reach(folded: u64, reach: Reach) -> u64 {
  other = folded.rotate_left(32)
  (odds, evens) = (other & even_columns, other & ~even_columns)
  if reach is :clump {
    return folded | other | ((folded | odds) <<% 1) | ((folded | evens) >> 1)
  }

  pairs = folded | other
  pairs | (pairs <<% 1) | (pairs >> 1) | (odds <<% 2) | (evens >> 2)
}

// Updates the sources for a group that's whole, and puts it in the frame.
inline fn Window.finish<n>(self, edit sources: Sources, edit frame: Frame) -> Flooded {
  flooded = Flooded { row_count: n * lane_count, has_several_clumps: @has_several_clumps }
  for i in 0..n {
    cells = Strip {
      even: words(k => (@group[i][k] & even_columns).rotate_left(@turn)),
      odd: words(k => (@group[i][k] >> 32).rotate_left(@turn)),
    }

    sources.update(flooded, (@first_block + i) % block_count, cells)
    for k in 0..lane_count { frame.rows[i * lane_count + k] = @group[i][k] }
  }

  flooded
}

// Does what flood_window does, for any group.
simd fn flood_world(
  now: World,
  x: Coordinate,
  y: Coordinate,
  reach: Reach,
  edit sources: Sources,
  edit frame: Frame,
) -> Flooded {
  var bands: Bands = [Strip {}; band_height], group: Blocks = [Strip {}; block_count]
  bands[y % band_height].set_row(y / band_height, Row.only(x))
  while sweep(now, :clump, edit bands, 1) and sweep(now, :clump, edit bands, -1) {}
  var row_count = framed(bands, x, y, edit group, edit frame)
  has_several_clumps = reach is :wide and sweep(now, :wide, edit bands, 1)
  if has_several_clumps {
    // A clump that's too large is done with, whatever else its group has.
    if row_count == 0 {
      sources.update_all(Flooded { row_count, has_several_clumps: false }, group)
    }

    while sweep(now, :wide, edit bands, -1) and sweep(now, :wide, edit bands, 1) {}
    row_count = framed(bands, x, y, edit group, edit frame)
  }

  flooded = Flooded { row_count, has_several_clumps }
  sources.update_all(flooded, group)
  flooded
}

// Sorts a group that has cell (x, y) into blocks, and puts it in the frame if it's small enough.
// Returns how many rows of the frame it used.
inline fn framed(
  bands: Bands,
  x: Coordinate,
  y: Coordinate,
  edit group: Blocks,
  edit frame: Frame,
) -> Size {
  var in_lanes = Strip {}
  each_block(
    level => bands[level],
    (i, block) => {
      group[i] = block
      in_lanes = in_lanes.union(block)
    },
  )

  columns = Row { even: strip.union_of(in_lanes.even), odd: strip.union_of(in_lanes.odd) }

  // A group that's small enough can't cross the column or the row opposite its source.
  cut = (x + side / 2) % side
  left = (cut + (columns.starting_at(cut).first_column() else panic("it has its source"))) % side
  if columns.starting_at(left).width() > max_side { return 0 }

  var top = y + side / 2
  while group_row(group, top).is_empty() { top += 1 }
  for i in max_side..side {
    if not group_row(group, top + i).is_empty() { return 0 }
  }

  for i in 0..max_side {
    frame.rows[i] = group_row(group, top + i).starting_at(left).folded()
  }

  max_side
}

inline fn group_row(group: Blocks, y: Size) -> Row {
  group[y / lane_count % block_count].row(y % lane_count)
}

// Grows the group through all bands at once, a strip at a time, going down for a direction of 1 and
// up for -1. Each strip builds on what the last one gained. Returns whether any did.
inline fn sweep(now: World, reach: Reach, edit group: Bands, direction: Int) -> Bool {
  first = if direction == 1 { 0 } else { band_height - 1 }
  var gained = words(_ => 0)
  var three_back = across_bands(group, first - 3 * direction)
  var two_back = across_bands(group, first - 2 * direction)
  var one_back = across_bands(group, first - direction)
  var here = group[first], one_on = group[first + direction]
  for step in 0..band_height {
    level = first + step * direction
    two_on = across_bands(group, level + 2 * direction)
    rows = here.union(one_on).union(two_on).union(two_back).union(one_back)
    near = if reach is :wide {
      rows
        .union(three_back)
        .union(across_bands(group, level + 3 * direction))
        .within_three_columns()
    } else {
      rows.within_two_columns()
    }

    grown = near.intersection(now.strips[level + 1])
    gained = words(k => gained[k] | (grown.even[k] ^ here.even[k]) | (grown.odd[k] ^ here.odd[k]))
    group[level] = grown
    (three_back, two_back, one_back, here, one_on) = (two_back, one_back, grown, one_on, two_on)
  }

  lanes_where(k => gained[k] != 0) != 0
}
