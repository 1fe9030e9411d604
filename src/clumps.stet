// Cuts a world into clumps and wide groups. Two live cells are in the same clump if they're at most
// two apart each way, which is as far as they can be and still have a neighbor in common. They're
// in the same wide group if they're at most three apart, so a wide group is one clump or several.
//
// Each is flooded from one of its cells, its source. Most fit in a window that stays in registers,
// and the rest take sweeps over the whole world.
import ./frame { Frame, even_columns }
import ./row { Coordinate, Row, side }
import ./shape { max_side }
import ./specks
import ./strip { Strip, Words, lane_count, lanes_where, words }
import ./world { Bands, World, across_bands, band_height }

// Whether cells are linked as a clump's are, or as a wide group's.
pub type Reach = clump | wide

// Passes on each clump and wide group that's small enough to be a Shape, with the least reach that
// links it. So one that's both comes once, as a clump.
//
// It leaves out one that `earlier` has too, the very same and in the same place, but never a clump
// of a wide group that it passes on. If `earlier` is two generations back, that cheaply leaves out
// most of what isn't going anywhere. With `skips_specks`, it may leave out clumps of one or two
// cells too.
pub inline fn each_stirring(
  now: World,
  earlier: World,
  skips_specks: Bool,
  edit frame: Frame,
  found: fn(Frame, Reach),
) {
  var cells: Blocks = [Strip {}; block_count], sources = Sources {}
  find_sources(now, earlier, edit cells, edit sources)

  // The wide groups go first, since that deals with each clump that has its group to itself.
  flood_each(now, cells, :wide, edit sources, edit frame, found)
  if skips_specks { drop_specks(now, edit sources.clump) }
  flood_each(now, cells, :clump, edit sources, edit frame, found)
}

// A world's rows in order, eight to a strip.
type Blocks = [Strip; block_count]

const block_count = side / lane_count

// Each clump and wide group that has yet to be flooded has a cell here.
data Sources { clump: Blocks = [Strip {}; block_count], wide: Blocks = [Strip {}; block_count] }

// A source is a live cell in reach of one that has changed. What has none had the same cells
// before, and the same empty space around it. Deaths matter as much as births, since a traveler may
// have no cell that it hadn't two generations ago.
simd fn find_sources(now: World, earlier: World, edit cells: Blocks, edit sources: Sources) {
  var two: Bands = [Strip {}; band_height], three: Bands = [Strip {}; band_height]
  for level in 0..band_height {
    (is_now, was) = (now.bands()[level], earlier.bands()[level])
    changes = is_now.without(was).union(was.without(is_now))
    (two[level], three[level]) = (changes.within_two_columns(), changes.within_three_columns())
  }

  each_block(level => now.bands()[level], (i, block) => { cells[i] = block })
  each_block(
    level => world.within_two_rows(two, level),
    (i, block) => { sources.clump[i] = block.intersection(cells[i]) },
  )

  each_block(
    level => world.within_two_rows(three, level)
      .union(across_bands(three, level - 3))
      .union(across_bands(three, level + 3)),
    (i, block) => { sources.wide[i] = block.intersection(cells[i]) },
  )
}

simd fn drop_specks(now: World, edit sources: Blocks) {
  kept = specks.all_but_specks(now)
  each_block(level => kept[level], (i, block) => { sources[i] = sources[i].intersection(block) })
}

// Given the strip at each level of the bands, passes on each block with its index.
inline fn each_block(band_strip: fn(Int) -> Strip, use: fn(Int, Strip)) {
  for half in 0..2 {
    even = strip.transposed(i => band_strip(half * lane_count + i).even)
    odd = strip.transposed(i => band_strip(half * lane_count + i).odd)
    for band in 0..lane_count {
      use(2 * band + half, Strip { even: even[band], odd: odd[band] })
    }
  }
}

inline fn flood_each(
  now: World,
  cells: Blocks,
  reach: Reach,
  edit sources: Sources,
  edit frame: Frame,
  found: fn(Frame, Reach),
) {
  for block in 0..block_count {
    loop {
      pending = if reach is :wide { sources.wide[block] } else { sources.clump[block] }
      lane = pending.live_lanes().trailing_zeros()
      if lane == lane_count { break }
      x = pending.row(lane).first_column() else panic("the row has a source")
      y = block * lane_count + lane
      flooded = flood_window(cells, x, y, reach, edit sources, edit frame)
        else flood_world(now, x, y, reach, edit sources, edit frame)
      if frame.trim(flooded.row_count) is not none { found(frame, flooded.reach) }
    }
  }
}

// How many rows of the frame were used, and the least reach that links their cells.
data Flooded { row_count: Size, reach: Reach }

// Floods the clump or the wide group that has cell (x, y), takes it out of the sources and puts it
// in the frame. If it has several clumps, each gets sources. Returns none if it comes too near the
// window's edge.
inline fn flood_window(
  cells: Blocks,
  x: Coordinate,
  y: Coordinate,
  reach: Reach,
  edit sources: Sources,
  edit frame: Frame,
) -> Flooded? {
  // Sources are taken from the top down, so most of a group is below its first.
  top = y + side - 4
  place = Place { first_block: top / lane_count, turn: (x / 2 + 48) % 64 }
  source = Row.only(32 + x % 2).folded()
  var short = [words(_ => 0); 3], needed = Reach.clump
  for i in 0..2 {
    short[i] =
      words(k => if u64(i * lane_count + k) == u64(top % lane_count + 4) { source } else { 0 })
  }

  if place.flood(cells, reach, edit short, edit needed) {
    return place.claim(short, reach, needed, edit sources, edit frame)
  }

  higher = Place { ..place, first_block: place.first_block - 1 }
  var tall = [words(_ => 0), short[0], short[1], short[2], words(_ => 0), words(_ => 0)]
  if higher.flood(cells, reach, edit tall, edit needed) {
    return higher.claim(tall, reach, needed, edit sources, edit frame)
  }

  none
}

// Where a window is. It has folded rows of 64 cells, starting at column 2 * turn.
data Place { first_block: Size, turn: Int where 0 <= it < 64 }

// Grows a group until it's whole. Gives up and returns false as soon as it could reach outside.
// A wide group starts as one clump, and `needed` says whether it has taken more to link it.
inline fn Place.flood<n>(
  self,
  cells: Blocks,
  reach: Reach,
  edit group: [Words; n],
  edit needed: Reach,
) -> Bool {
  var window = [words(_ => 0); n]
  for i in 0..n {
    block = cells[(@first_block + i) % block_count]
    window[i] = words(k => {
      (block.even[k].rotate_right(@turn) & even_columns)
        | (block.odd[k].rotate_right(@turn ^ 32) & ~even_columns)
    })
  }

  if needed is :clump {
    loop {
      if reaches_outside(group, :clump) { return false }
      if not spread(window, :clump, edit group) { break }
    }
  }

  if reach is :clump { return true }
  loop {
    if reaches_outside(group, :wide) { return false }
    if not spread(window, :wide, edit group) { return true }
    needed = :wide
  }
}

inline fn reaches_outside<n>(group: [Words; n], reach: Reach) -> Bool {
  // The two or three columns at each side of a folded row.
  side_columns: u64 = if reach is :wide { 0xc000_0001_8000_0003 } else { 0x8000_0001_8000_0001 }
  rows = if reach is :wide { 3 } else { 2 }
  var outside = words(k => {
    (if k < rows { group[0][k] } else { 0 })
      | (if k >= lane_count - rows { group[n - 1][k] } else { 0 })
  })

  for i in 0..n {
    outside = words(k => outside[k] | (group[i][k] & side_columns))
  }

  lanes_where(k => outside[k] != 0) != 0
}

// Adds the window's cells that are in reach of the group. Returns whether there were any.
inline fn spread<n>(window: [Words; n], reach: Reach, edit group: [Words; n]) -> Bool {
  var above = words(_ => 0), gained = words(_ => 0)
  for i in 0..n {
    here = group[i]
    below = if i + 1 < n { group[i + 1] } else { words(_ => 0) }
    near = rows_in_reach(above, here, below, reach)
    grown = words(k => columns_in_reach(near[k], reach) & window[i][k])
    gained = words(k => gained[k] | (grown[k] ^ here[k]))
    (group[i], above) = (grown, here)
  }

  lanes_where(k => gained[k] != 0) != 0
}

inline fn rows_in_reach(above: Words, here: Words, below: Words, reach: Reach) -> Words {
  (two_up, one_up) = (strip.spliced(above, here, 6), strip.spliced(above, here, 7))
  (one_down, two_down) = (strip.spliced(here, below, 1), strip.spliced(here, below, 2))
  near = words(k => two_up[k] | one_up[k] | here[k] | one_down[k] | two_down[k])
  if reach is :clump { return near }
  (three_up, three_down) = (strip.spliced(above, here, 5), strip.spliced(here, below, 3))
  words(k => three_up[k] | near[k] | three_down[k])
}

// The row has no cell in its side columns, so none is shifted from one half to the other.
inline fn columns_in_reach(folded: u64, reach: Reach) -> u64 {
  other = folded.rotate_left(32)
  (odds, evens) = (other & even_columns, other & ~even_columns)
  if reach is :clump {
    return folded | other | ((folded | odds) <<% 1) | ((folded | evens) >> 1)
  }

  pairs = folded | other
  pairs | (pairs <<% 1) | (pairs >> 1) | (odds <<% 2) | (evens >> 2)
}

inline fn Place.claim<n>(
  self,
  group: [Words; n],
  reach: Reach,
  needed: Reach,
  edit sources: Sources,
  edit frame: Frame,
) -> Flooded {
  for i in 0..n {
    block = (@first_block + i) % block_count
    cells = Strip {
      even: words(k => (group[i][k] & even_columns).rotate_left(@turn)),
      odd: words(k => (group[i][k] >> 32).rotate_left(@turn)),
    }

    if reach is :wide { sources.wide[block] = sources.wide[block].without(cells) }
    edit clump = sources.clump[block]
    clump = if needed is :wide { clump.union(cells) } else { clump.without(cells) }
    for k in 0..lane_count { frame.rows[i * lane_count + k] = group[i][k] }
  }

  Flooded { row_count: n * lane_count, reach: needed }
}

// Does what flood_window does, for any group. It uses no rows if the group is too large.
simd fn flood_world(
  now: World,
  x: Coordinate,
  y: Coordinate,
  reach: Reach,
  edit sources: Sources,
  edit frame: Frame,
) -> Flooded {
  var bands: Bands = [Strip {}; band_height], group: Blocks = [Strip {}; block_count]
  bands[y % band_height].set_row(y / band_height, Row.only(x))
  while sweep(now, :clump, edit bands, 1) and sweep(now, :clump, edit bands, -1) {}
  var row_count = framed(bands, x, y, edit group, edit frame)
  has_more = reach is :wide and sweep(now, :wide, edit bands, 1)

  // A clump that's too large is done with, whatever else its group has.
  if not has_more or row_count == 0 {
    for i in 0..block_count { sources.clump[i] = sources.clump[i].without(group[i]) }
  }

  if has_more {
    while sweep(now, :wide, edit bands, -1) and sweep(now, :wide, edit bands, 1) {}
    row_count = framed(bands, x, y, edit group, edit frame)
    if row_count > 0 {
      for i in 0..block_count { sources.clump[i] = sources.clump[i].union(group[i]) }
    }
  }

  if reach is :wide {
    for i in 0..block_count { sources.wide[i] = sources.wide[i].without(group[i]) }
  }

  Flooded { row_count, reach: if has_more { :wide } else { :clump } }
}

// Sorts a group that has cell (x, y) into blocks, and puts it in the frame if it's small enough.
// Returns how many rows of the frame it used.
inline fn framed(
  bands: Bands,
  x: Coordinate,
  y: Coordinate,
  edit group: Blocks,
  edit frame: Frame,
) -> Size {
  var in_lanes = Strip {}
  each_block(
    level => bands[level],
    (i, block) => {
      group[i] = block
      in_lanes = in_lanes.union(block)
    },
  )

  columns = Row { even: strip.union_of(in_lanes.even), odd: strip.union_of(in_lanes.odd) }

  // A group that's small enough can't cross the column or the row opposite its source.
  cut = (x + side / 2) % side
  left = (cut + (columns.starting_at(cut).first_column() else panic("it has its source"))) % side
  if columns.starting_at(left).width() > max_side { return 0 }

  var top = y + side / 2
  while group_row(group, top).is_empty() { top += 1 }
  for i in max_side..side {
    if not group_row(group, top + i).is_empty() { return 0 }
  }

  for i in 0..max_side {
    frame.rows[i] = group_row(group, top + i).starting_at(left).folded()
  }

  max_side
}

inline fn group_row(group: Blocks, y: Size) -> Row {
  group[y / lane_count % block_count].row(y % lane_count)
}

// Grows the group through all bands at once, a strip at a time, going down for a direction of 1 and
// up for -1. Each strip builds on what the last one gained. Returns whether any did.
inline fn sweep(now: World, reach: Reach, edit group: Bands, direction: Int) -> Bool {
  first = if direction == 1 { 0 } else { band_height - 1 }
  var gained = words(_ => 0)
  var three_back = across_bands(group, first - 3 * direction)
  var two_back = across_bands(group, first - 2 * direction)
  var one_back = across_bands(group, first - direction)
  var here = group[first], one_on = group[first + direction]
  for step in 0..band_height {
    level = first + step * direction
    two_on = across_bands(group, level + 2 * direction)
    rows = here.union(one_on).union(two_on).union(two_back).union(one_back)
    near = if reach is :wide {
      rows
        .union(three_back)
        .union(across_bands(group, level + 3 * direction))
        .within_three_columns()
    } else {
      rows.within_two_columns()
    }

    grown = near.intersection(now.strips[level + 1])
    gained = words(k => gained[k] | (grown.even[k] ^ here.even[k]) | (grown.odd[k] ^ here.odd[k]))
    group[level] = grown
    (three_back, two_back, one_back, here, one_on) = (two_back, one_back, grown, one_on, two_on)
  }

  lanes_where(k => gained[k] != 0) != 0
}
