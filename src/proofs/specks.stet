// Why specks don't travel, and what each stage of finding them holds.
part of specks

proof fn heads_both_ways(speck: Pattern, rule: Rule, period: Int, step: Spot) {
  require speck.cells.size <= 2, speck.alone(rule).has_gait(period, step)
  claim step == Spot { x: 0, y: 0 }

  scene = speck.alone(rule)
  pattern.traveler_has_a_cell(speck, rule, period, step)
  (first, last) = (speck.cells[0].spot(), speck.cells[speck.cells.size - 1].spot())
  half_turn = Motion {
    swaps_axes: false,
    flips_x: true,
    flips_y: true,
    step: first.plus(last.x, last.y),
  }

  plane.poses_share_a_gait(scene, Pose { age: 0, motion: half_turn }, scene, period, step)
}

spec fn Count.at(self, lane: Lane, bit: Int) -> Int {
  Int(has_bit(@one[lane], bit)) + Int(has_bit(@two[lane], bit)) + Int(has_bit(@three[lane], bit))
}

// Three includes two, and two includes one.
spec fn Count.is_sound(self, lane: Lane, bit: Int) -> Bool {
  (has_bit(@one[lane], bit) or not has_bit(@two[lane], bit))
    and (has_bit(@two[lane], bit) or not has_bit(@three[lane], bit))
}

spec fn counts_across(count: Count, strip: Strip, parity: Int) -> Bool {
  0 <= parity <= 1 and every lane in 0..lane_count {
    every bit in 0..64 {
      count.is_sound(lane, bit)
        and count.at(lane, bit) == min(strip.five_across(lane, 2 * bit + parity), 3)
    }
  }
}

spec fn is_crowded(crowded: Words, rows: [Count]) -> Bool {
  rows.size == 5 and every lane in 0..lane_count {
    every bit in 0..64 {
      if every i in 0..5 { rows[i].is_sound(lane, bit) } {
        total = rows[0].at(lane, bit)
          + rows[1].at(lane, bit)
          + rows[2].at(lane, bit)
          + rows[3].at(lane, bit)
          + rows[4].at(lane, bit)
        has_bit(crowded[lane], bit) == (total >= 3)
      }
    }
  }
}

spec fn counts_row(count: Count, bands: [Strip], level: Int, lane: Lane, x: Int) -> Bool {
  count.is_sound(lane, x / 2)
    and count.at(lane, x / 2) == min(count_in_row(bands, x, band_height * lane + level), 3)
}

spec fn are_row_counts(even: Count, odd: Count, bands: [Strip], level: Int) -> Bool {
  opaque
  every lane in 0..lane_count {
    every x in 0..side {
      counts_row(if x % 2 == 0 { even } else { odd }, bands, level, lane, x)
    }
  }
}

proof fn cells_wrap(bands: [Strip], x: Int, y: Int, other_x: Int, other_y: Int) {
  require (x - other_x) % side == 0, (y - other_y) % side == 0
  claim bands_have(bands, x, y) == bands_have(bands, other_x, other_y)
}

proof fn hubs_wrap(bands: [Strip], x: Int, y: Int, other_x: Int, other_y: Int) {
  require (x - other_x) % side == 0, (y - other_y) % side == 0
  claim is_hub(bands, x, y) == is_hub(bands, other_x, other_y)

  prove every down in -2..3 {
    count_in_row(bands, x, y + down) == count_in_row(bands, other_x, other_y + down)
  } by {
    cells_wrap(bands, x - 2, y + down, other_x - 2, other_y + down)
    cells_wrap(bands, x, y + down, other_x, other_y + down)
    cells_wrap(bands, x + 1, y + down, other_x + 1, other_y + down)
  }
}

proof fn row_is_counted(even: Count, odd: Count, strip: Strip, bands: [Strip], level: Int) {
  require is_level(strip, bands, level), counts_across(even, strip, 0), counts_across(odd, strip, 1)
  claim are_row_counts(even, odd, bands, level)

  prove every lane in 0..lane_count {
    every x in 0..side {
      counts_row(if x % 2 == 0 { even } else { odd }, bands, level, lane, x)
    }
  } by {
    y = band_height * lane + level
    prove strip.five_across(lane, x) == count_in_row(bands, x, y) by {
      cells_wrap(bands, x - 2, y, preceding(preceding(x)), y)
      cells_wrap(bands, x - 1, y, preceding(x), y)
      cells_wrap(bands, x + 1, y, following(x), y)
      cells_wrap(bands, x + 2, y, following(following(x)), y)
    }
  }
}

spec fn are_hubs(strip: Strip, bands: [Strip], level: Int) -> Bool {
  every lane in 0..lane_count {
    every x in 0..side {
      strip.has(lane, x) == is_hub(bands, x, band_height * lane + level)
    }
  }
}

proof fn hubs_are_found(
  live: Strip,
  crowded: Strip,
  evens: [Count],
  odds: [Count],
  bands: [Strip],
  level: Int,
) {
  require is_crowded(crowded.even, evens), is_crowded(crowded.odd, odds)
  require every i in 0..5 { are_row_counts(evens[i], odds[i], bands, level + i - 2) }
  require every lane in 0..lane_count {
    every x in 0..side {
      live.has(lane, x)
        == (crowded.has(lane, x) and bands_have(bands, x, band_height * lane + level))
    }
  }

  claim are_hubs(live, bands, level)

  prove every lane in 0..lane_count {
    every x in 0..side {
      crowded.has(lane, x) == (count_in_reach(bands, x, band_height * lane + level) >= 3)
    }
  } by {
    rows = if x % 2 == 0 { evens } else { odds }
    prove every i in 0..5 { counts_row(rows[i], bands, level + i - 2, lane, x) }
  }
}

spec fn is_beside_a_hub(bands: [Strip], x: Int, y: Int) -> Bool {
  any across in -2..3 { is_hub(bands, x + across, y) }
}

spec fn is_beside_hubs(strip: Strip, bands: [Strip], level: Int) -> Bool {
  opaque
  every lane in 0..lane_count {
    every x in 0..side {
      strip.has(lane, x) == is_beside_a_hub(bands, x, band_height * lane + level)
    }
  }
}

proof fn hubs_are_spread(spread: Strip, live: Strip, bands: [Strip], level: Int) {
  require are_hubs(live, bands, level)
  require every lane in 0..lane_count {
    every x in 0..side { spread.has(lane, x) == (live.five_across(lane, x) > 0) }
  }

  claim is_beside_hubs(spread, bands, level)

  prove every lane in 0..lane_count {
    every x in 0..side {
      spread.has(lane, x) == is_beside_a_hub(bands, x, band_height * lane + level)
    }
  } by {
    y = band_height * lane + level
    hubs_wrap(bands, x - 2, y, preceding(preceding(x)), y)
    hubs_wrap(bands, x - 1, y, preceding(x), y)
    hubs_wrap(bands, x + 1, y, following(x), y)
    hubs_wrap(bands, x + 2, y, following(following(x)), y)
  }
}

proof fn spread_wraps(hubs: [Strip], bands: [Strip], x: Coordinate, y: Int) {
  require hubs.size == band_height,
    every level in 0..band_height { is_beside_hubs(hubs[level], bands, level) }
  claim bands_have(hubs, x, y) == is_beside_a_hub(bands, x, y)

  row = y.floor_mod(side)
  unfold bands_have(hubs, x, y)
  unfold is_beside_hubs(hubs[row % band_height], bands, row % band_height)
  prove every across in -2..3 {
    is_hub(bands, x + across, y) == is_hub(bands, x + across, row)
  } by {
    hubs_wrap(bands, x + across, y, x + across, row)
  }
}

proof fn specks_are_left_out(found: Strip, hubs: [Strip], bands: [Strip], level: Int) {
  require hubs.size == band_height, every i in 0..band_height { is_beside_hubs(hubs[i], bands, i) }
  require every lane in 0..lane_count {
    every x in 0..side {
      y = band_height * lane + level
      found.has(lane, x)
        == (bands_have(bands, x, y) and any down in -2..3 { bands_have(hubs, x, y + down) })
    }
  }

  claim has_no_specks(found, bands, level)

  prove every lane in 0..lane_count {
    every x in 0..side {
      y = band_height * lane + level
      found.has(lane, x) == (bands_have(bands, x, y) and is_near_a_hub(bands, x, y))
    }
  } by {
    y = band_height * lane + level
    prove every down in -2..3 {
      bands_have(hubs, x, y + down) == is_beside_a_hub(bands, x, y + down)
    } by {
      spread_wraps(hubs, bands, x, y + down)
    }
  }
}
