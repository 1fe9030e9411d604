// Finds the cells that aren't specks, which are the clumps of one or two cells. A speck looks the
// same turned halfway around, so it has no way to head, and can't travel. Rules with birth on 2
// make them by the dozen, and it's quicker to rule them out all at once than to flood each.
part proofs/specks

import ./pattern { Pattern }
import ./plane { Motion, Pose, Spot, is_among, shift }
import ./row { Coordinate, following, preceding, side }
import ./rule { Rule }
import ./strip { Lane, Strip, Words, lane_count, words }
import ./world { Bands, World, across_bands, band_height, bands_have, is_level, within_two_rows }

pub proof fn specks_do_not_travel(speck: Pattern, rule: Rule) {
  require speck.cells.size <= 2
  claim not speck.alone(rule).travels()

  prove every period: Int {
    every step: Spot { not speck.alone(rule).has_gait(period, step) }
  } by {
    heads_both_ways(speck, rule, period, step)
  }
}

// A hub has two other live cells in reach. In a clump of three or more, every cell is in reach of
// one.
spec fn is_hub(bands: [Strip], x: Int, y: Int) -> Bool {
  bands_have(bands, x, y) and count_in_reach(bands, x, y) >= 3
}

spec fn is_near_a_hub(bands: [Strip], x: Int, y: Int) -> Bool {
  any down in -2..3 {
    any across in -2..3 { is_hub(bands, x + across, y + down) }
  }
}

spec fn count_in_reach(bands: [Strip], x: Int, y: Int) -> Int {
  opaque
  count_in_row(bands, x, y - 2)
    + count_in_row(bands, x, y - 1)
    + count_in_row(bands, x, y)
    + count_in_row(bands, x, y + 1)
    + count_in_row(bands, x, y + 2)
}

spec fn count_in_row(bands: [Strip], x: Int, y: Int) -> Int {
  opaque

  claim result >= 0

  Int(bands_have(bands, x - 2, y))
    + Int(bands_have(bands, x - 1, y))
    + Int(bands_have(bands, x, y))
    + Int(bands_have(bands, x + 1, y))
    + Int(bands_have(bands, x + 2, y))
}

// Returns the live cells whose clumps have three or more.
pub simd fn all_but_specks(now: World) -> Bands {
  spec bands = now.bands()
  claim every level in 0..band_height { has_no_specks(result[level], bands, level) }

  var evens = [Count {}; band_height + 4], odds = [Count {}; band_height + 4]
  for level in 0..band_height + 4 {
    strip = across_bands(now.bands(), level - 2)
    (evens[level], odds[level]) = count_across(strip)
    proof row_is_counted(evens[level], odds[level], strip, bands, level - 2)
  }

  var hubs: Bands = [Strip {}; band_height]
  for level in 0..band_height {
    invariant every done in 0..level { is_beside_hubs(hubs[done], bands, done) }

    crowded = Strip {
      even: has_three(evens[level..level + 5]),
      odd: has_three(odds[level..level + 5]),
    }

    live = crowded.intersection(across_bands(now.bands(), level))
    proof hubs_are_found(
      live,
      crowded,
      evens[level..level + 5],
      odds[level..level + 5],
      bands,
      level,
    )
    hubs[level] = live.within_two_columns()
    proof hubs_are_spread(hubs[level], live, bands, level)
  }

  var found: Bands = [Strip {}; band_height]
  for level in 0..band_height {
    found[level] = within_two_rows(hubs, level).intersection(across_bands(now.bands(), level))
    proof specks_are_left_out(found[level], hubs, bands, level)
  }

  found
}

spec fn has_no_specks(strip: Strip, bands: [Strip], level: Int) -> Bool {
  opaque
  every lane in 0..lane_count {
    every x in 0..side {
      y = band_height * lane + level
      strip.has(lane, x) == (bands_have(bands, x, y) and is_near_a_hub(bands, x, y))
    }
  }
}

// Where a number of cells is at least one, two and three.
data Count { one: Words = [0; 8], two: Words = [0; 8], three: Words = [0; 8] }

inline fn Count.plus(self, cells: Words) -> Count {
  claim every lane in 0..lane_count {
    every bit in 0..64 {
      if @is_sound(lane, bit) {
        result.is_sound(lane, bit)
          and result.at(lane, bit) == min(@at(lane, bit) + Int(has_bit(cells[lane], bit)), 3)
      }
    }
  }

  Count {
    one: words(k => @one[k] | cells[k]),
    two: words(k => @two[k] | (@one[k] & cells[k])),
    three: words(k => @three[k] | (@two[k] & cells[k])),
  }
}

// Counts each cell along with the two on each side, for the even columns and the odd ones.
inline fn count_across(strip: Strip) -> (Count, Count) {
  claim counts_across(result.0, strip, 0) and counts_across(result.1, strip, 1)

  (west_even, west_odd) =
    (words(k => strip.even[k].rotate_left(1)), words(k => strip.odd[k].rotate_left(1)))
  (east_even, east_odd) =
    (words(k => strip.even[k].rotate_right(1)), words(k => strip.odd[k].rotate_right(1)))
  in_common = Count { one: strip.even }.plus(strip.odd).plus(west_odd).plus(east_even)
  (in_common.plus(west_even), in_common.plus(east_odd))
}

// Where five rows' counts add up to three or more.
inline fn has_three(rows: [Count]) -> Words {
  require rows.size == 5
  claim is_crowded(result, rows)

  var total = rows[0]
  for i in 1..5 { total = total.plus_count(rows[i]) }
  total.three
}

inline fn Count.plus_count(self, row: Count) -> Count {
  claim every lane in 0..lane_count {
    every bit in 0..64 {
      if @is_sound(lane, bit) and row.is_sound(lane, bit) {
        result.is_sound(lane, bit)
          and result.at(lane, bit) == min(@at(lane, bit) + row.at(lane, bit), 3)
      }
    }
  }

  Count {
    one: words(k => @one[k] | row.one[k]),
    two: words(k => @two[k] | row.two[k] | (@one[k] & row.one[k])),
    three: words(k => @three[k] | row.three[k] | (@two[k] & row.one[k]) | (@one[k] & row.two[k])),
  }
}
