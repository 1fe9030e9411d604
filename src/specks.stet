// Finds the cells that aren't specks, which are the clumps of one or two cells. A speck looks the
// same turned halfway around, so it has no way to head, and can't travel. Rules with birth on 2
// make them by the dozen, and it's quicker to rule them out all at once than to flood each.
import ./strip { Strip, Words, words }
import ./world { Bands, World, across_bands, band_height }

// Returns the live cells whose clumps have three or more.
pub simd fn all_but_specks(now: World) -> Bands {
  var evens = [Count {}; band_height + 4], odds = [Count {}; band_height + 4]
  for level in 0..band_height + 4 {
    (evens[level], odds[level]) = count_across(across_bands(now.bands(), level - 2))
  }

  // In such a clump, every cell has two others in reach, or is in reach of one that has.
  var hubs: Bands = [Strip {}; band_height]
  for level in 0..band_height {
    crowded = Strip {
      even: has_three(evens[level..level + 5]),
      odd: has_three(odds[level..level + 5]),
    }

    hubs[level] = crowded.intersection(now.bands()[level]).within_two_columns()
  }

  var found: Bands = [Strip {}; band_height]
  for level in 0..band_height {
    var near = Strip {}
    for step in -2..=2 { near = near.union(across_bands(hubs, level + step)) }
    found[level] = near.intersection(now.bands()[level])
  }

  found
}

// Where a number of cells is at least one, two and three.
data Count { one: Words = [0; 8], two: Words = [0; 8], three: Words = [0; 8] }

inline fn Count.plus(self, cells: Words) -> Count {
  Count {
    one: words(k => @one[k] | cells[k]),
    two: words(k => @two[k] | (@one[k] & cells[k])),
    three: words(k => @three[k] | (@two[k] & cells[k])),
  }
}

// Counts each cell along with the two on each side, for the even columns and the odd ones.
inline fn count_across(strip: Strip) -> (Count, Count) {
  (west_even, west_odd) =
    (words(k => strip.even[k].rotate_left(1)), words(k => strip.odd[k].rotate_left(1)))
  (east_even, east_odd) =
    (words(k => strip.even[k].rotate_right(1)), words(k => strip.odd[k].rotate_right(1)))
  in_common = Count { one: strip.even }.plus(strip.odd).plus(west_odd).plus(east_even)
  (in_common.plus(west_even), in_common.plus(east_odd))
}

// Where five rows' counts add up to three or more.
inline fn has_three(rows: [Count]) -> Words {
  require rows.size == 5

  var total = rows[0]
  for i in 1..5 {
    row = rows[i]
    total = Count {
      one: words(k => total.one[k] | row.one[k]),
      two: words(k => total.two[k] | row.two[k] | (total.one[k] & row.one[k])),
      three: words(k => {
        total.three[k] | row.three[k] | (total.two[k] & row.one[k]) | (total.one[k] & row.two[k])
      }),
    }
  }

  total.three
}
