// Cuts a world into clumps. Two live cells are in the same clump if they're at most two apart each
// way, which is as far as they can be and still have a neighbor in common.
//
// A clump is flooded from one of its cells. Most fit in a window that stays in registers, and the
// rest take sweeps over the whole world.
import ./frame { Frame, even_columns }
import ./row { Coordinate, Row, side }
import ./shape { max_side }
import ./specks
import ./strip { Strip, Words, lane_count, lanes_where, words }
import ./world { Bands, World, across_bands, band_height }

// Passes on each clump that's small enough to be a Shape, unless `earlier` has the very same clump
// in the same place. If `earlier` is two generations back, that cheaply leaves out most of what
// isn't going anywhere. With `skips_specks`, it leaves out the clumps of one or two cells too.
pub inline fn each_stirring(
  now: World,
  earlier: World,
  skips_specks: Bool,
  edit frame: Frame,
  found: fn(Frame),
) {
  var cells: Blocks = [Strip {}; block_count], seeds: Blocks = [Strip {}; block_count]
  stirred = near_changes(now, earlier)
  if skips_specks {
    sort_into_blocks(specks.all_but_specks(now), stirred, edit cells, edit seeds)
  } else {
    sort_into_blocks(now.bands(), stirred, edit cells, edit seeds)
  }

  for block in 0..block_count {
    loop {
      lane = seeds[block].live_lanes().trailing_zeros()
      if lane == lane_count { break }
      x = seeds[block].row(lane).first_column() else panic("the row has a seed")
      y = block * lane_count + lane
      row_count = flood_window(cells, x, y, edit seeds, edit frame)
        else flood_world(now, x, y, edit seeds, edit frame)
      if frame.trim(row_count) is not none { found(frame) }
    }
  }
}

// Returns the cells that are at most two from one that has changed. A clump with none of them had
// the same cells before, and the same empty space around it. Deaths matter as much as births, since
// a traveler may have no cell that it hadn't two generations ago.
simd fn near_changes(now: World, earlier: World) -> Bands {
  var beside: Bands = [Strip {}; band_height], near: Bands = [Strip {}; band_height]
  for level in 0..band_height {
    (is_now, was) = (now.bands()[level], earlier.bands()[level])
    beside[level] = is_now.without(was).union(was.without(is_now)).within_two_columns()
  }

  for level in 0..band_height { near[level] = world.within_two_rows(beside, level) }
  near
}

// A world's rows in order, eight to a strip.
type Blocks = [Strip; block_count]

const block_count = side / lane_count

simd fn sort_into_blocks(now: [Strip], stirred: Bands, edit cells: Blocks, edit seeds: Blocks) {
  require now.size == band_height

  each_block(level => now[level], (i, block) => { cells[i] = block })
  each_block(level => now[level].intersection(stirred[level]), (i, block) => { seeds[i] = block })
}

// Given the strip at each level of the bands, passes on each block with its index.
inline fn each_block(band_strip: fn(Int) -> Strip, use: fn(Int, Strip)) {
  for half in 0..2 {
    even = strip.transposed(i => band_strip(half * lane_count + i).even)
    odd = strip.transposed(i => band_strip(half * lane_count + i).odd)
    for band in 0..lane_count {
      use(2 * band + half, Strip { even: even[band], odd: odd[band] })
    }
  }
}

// Floods the clump that has cell (x, y), takes it out of the seeds and puts it in the frame.
// Returns how many rows of the frame it used, or none if the clump comes too near the window's
// edge.
inline fn flood_window(
  cells: Blocks,
  x: Coordinate,
  y: Coordinate,
  edit seeds: Blocks,
  edit frame: Frame,
) -> Size? {
  // Seeds are taken from the top down, so most of a clump is below its first.
  top = y + side - 4
  place = Place { first_block: top / lane_count, turn: (x / 2 + 48) % 64 }
  seed = Row.only(32 + x % 2).folded()
  var short = [words(_ => 0); 3]
  for i in 0..2 {
    short[i] =
      words(k => if u64(i * lane_count + k) == u64(top % lane_count + 4) { seed } else { 0 })
  }

  if place.flood(cells, edit short) { return place.claim(short, edit seeds, edit frame) }

  higher = Place { ..place, first_block: place.first_block - 1 }
  var tall = [words(_ => 0), short[0], short[1], short[2], words(_ => 0), words(_ => 0)]
  if higher.flood(cells, edit tall) { return higher.claim(tall, edit seeds, edit frame) }
  none
}

// Where a window is. It has folded rows of 64 cells, starting at column 2 * turn.
data Place { first_block: Size, turn: Int where 0 <= it < 64 }

// The two columns at each side of a folded row.
const side_columns: u64 = 0x8000_0001_8000_0001

// Grows the clump until it's whole. Gives up and returns false as soon as it could reach outside.
inline fn Place.flood<n>(self, cells: Blocks, edit clump: [Words; n]) -> Bool {
  var window = [words(_ => 0); n]
  for i in 0..n {
    block = cells[(@first_block + i) % block_count]
    window[i] = words(k => {
      (block.even[k].rotate_right(@turn) & even_columns)
        | (block.odd[k].rotate_right(@turn ^ 32) & ~even_columns)
    })
  }

  loop {
    var outside = words(k => {
      (if k < 2 { clump[0][k] } else { 0 }) | (if k >= 6 { clump[n - 1][k] } else { 0 })
    })

    for i in 0..n {
      outside = words(k => outside[k] | (clump[i][k] & side_columns))
    }

    if lanes_where(k => outside[k] != 0) != 0 { return false }

    var above = words(_ => 0), gained = words(_ => 0)
    for i in 0..n {
      here = clump[i]
      below = if i + 1 < n { clump[i + 1] } else { words(_ => 0) }
      near = within_two_rows(above, here, below)
      grown = words(k => within_two_columns(near[k]) & window[i][k])
      gained = words(k => gained[k] | (grown[k] ^ here[k]))
      (clump[i], above) = (grown, here)
    }

    if lanes_where(k => gained[k] != 0) == 0 { return true }
  }
}

inline fn within_two_rows(above: Words, here: Words, below: Words) -> Words {
  (two_up, one_up) = (strip.spliced(above, here, 6), strip.spliced(above, here, 7))
  (one_down, two_down) = (strip.spliced(here, below, 1), strip.spliced(here, below, 2))
  words(k => two_up[k] | one_up[k] | here[k] | one_down[k] | two_down[k])
}

// The row has no cell in its side columns, so none is shifted from one half to the other.
inline fn within_two_columns(folded: u64) -> u64 {
  other = folded.rotate_left(32)
  (eastward, westward) = (folded | (other & even_columns), folded | (other & ~even_columns))
  eastward | westward | (eastward <<% 1) | (westward >> 1)
}

inline fn Place.claim<n>(self, clump: [Words; n], edit seeds: Blocks, edit frame: Frame) -> Size {
  for i in 0..n {
    edit block = seeds[(@first_block + i) % block_count]
    block = block.without(Strip {
      even: words(k => (clump[i][k] & even_columns).rotate_left(@turn)),
      odd: words(k => (clump[i][k] >> 32).rotate_left(@turn)),
    })

    for k in 0..lane_count { frame.rows[i * lane_count + k] = clump[i][k] }
  }

  n * lane_count
}

// Does what flood_window does, for any clump. It uses no rows if the clump is too large.
simd fn flood_world(
  now: World,
  x: Coordinate,
  y: Coordinate,
  edit seeds: Blocks,
  edit frame: Frame,
) -> Size {
  var bands: Bands = [Strip {}; band_height]
  bands[y % band_height].set_row(y / band_height, Row.only(x))
  while sweep(now, edit bands, 1) and sweep(now, edit bands, -1) {}

  var clump: Blocks = [Strip {}; block_count], in_lanes = Strip {}
  each_block(
    level => bands[level],
    (i, block) => {
      clump[i] = block
      seeds[i] = seeds[i].without(block)
      in_lanes = in_lanes.union(block)
    },
  )

  columns = Row { even: strip.union_of(in_lanes.even), odd: strip.union_of(in_lanes.odd) }

  // A clump that's small enough can't cross the column or the row opposite its seed.
  cut = (x + side / 2) % side
  left = (cut + (columns.starting_at(cut).first_column() else panic("it has its seed"))) % side
  if columns.starting_at(left).width() > max_side { return 0 }

  var top = y + side / 2
  while clump_row(clump, top).is_empty() { top += 1 }
  for i in max_side..side {
    if not clump_row(clump, top + i).is_empty() { return 0 }
  }

  for i in 0..max_side {
    frame.rows[i] = clump_row(clump, top + i).starting_at(left).folded()
  }

  max_side
}

inline fn clump_row(clump: Blocks, y: Size) -> Row {
  clump[y / lane_count % block_count].row(y % lane_count)
}

// Grows the clump through all bands at once, a strip at a time, going down for a direction of 1 and
// up for -1. Each strip builds on what the last one gained. Returns whether any did.
inline fn sweep(now: World, edit clump: Bands, direction: Int) -> Bool {
  first = if direction == 1 { 0 } else { band_height - 1 }
  var gained = words(_ => 0)
  var two_back = across_bands(clump, first - 2 * direction)
  var one_back = across_bands(clump, first - direction)
  var here = clump[first], one_on = clump[first + direction]
  for step in 0..band_height {
    level = first + step * direction
    two_on = across_bands(clump, level + 2 * direction)
    near = here.union(one_on).union(two_on).union(two_back).union(one_back)
    grown = near.within_two_columns().intersection(now.strips[level + 1])
    gained = words(k => gained[k] | (grown.even[k] ^ here.even[k]) | (grown.odd[k] ^ here.odd[k]))
    clump[level] = grown
    (two_back, one_back, here, one_on) = (one_back, grown, one_on, two_on)
  }

  lanes_where(k => gained[k] != 0) != 0
}
