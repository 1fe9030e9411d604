// Why a key is a drawing of its shape.
part of small

spec fn fits(key: Key, width: Int, height: Int) -> Bool {
  every y in 0..8 {
    every x in 0..8 { (x < width and y < height) or not has_bit(key, 8 * y + x) }
  }
}

spec fn are_alike(one: Key, other: Key, motion: Motion) -> Bool {
  every spot: Spot { key_has(one, spot) == key_has(other, motion.move(spot)) }
}

spec fn mirroring(width: Int) -> Motion { Motion { ..shift(width - 1, 0), flips_x: true } }
spec fn flipping(height: Int) -> Motion { Motion { ..shift(0, height - 1), flips_y: true } }

spec fn is_in_key(spot: Spot) -> Bool { 0 <= spot.x < 8 and 0 <= spot.y < 8 }

// It's enough to look at the 64 cells, if none is reflected out of them.
proof fn reflects(one: Key, other: Key, motion: Motion) {
  require motion.undone() == motion
  require every y in 0..8 {
    every x in 0..8 {
      has_bit(other, 8 * y + x) == key_has(one, motion.move(Spot { x, y }))
    }
  }

  require every y in 0..8 {
    every x in 0..8 {
      if has_bit(one, 8 * y + x) { is_in_key(motion.move(Spot { x, y })) }
    }
  }

  claim are_alike(one, other, motion)

  prove every spot: Spot { key_has(one, spot) == key_has(other, motion.move(spot)) } by {
    there = motion.move(spot)
    prove motion.move(Spot { x: there.x, y: there.y }) == spot
  }
}

proof fn alike_through(one: Key, middle: Key, other: Key, first: Motion, second: Motion) {
  require are_alike(one, middle, first), are_alike(middle, other, second)
  claim are_alike(one, other, first.then(second))
}

proof fn reflection_is_drawn(key: Key, shape: Frame, cells: Key, crossed: Key) {
  require shape.is_trimmed(), is_drawn(cells, shape, shift(0, 0))
  require every y in 0..8 {
    every x in 0..8 { has_bit(crossed, 8 * y + x) == has_bit(cells, 8 * x + y) }
  }

  require any motion: Motion {
    are_alike(cells, key, motion) or are_alike(crossed, key, motion)
  }

  claim key != 0 and any motion: Motion { is_drawn(key, shape, motion) }

  crossing = Motion { ..shift(0, 0), swaps_axes: true }
  reflects(cells, crossed, crossing)
  prove every motion: Motion {
    if are_alike(crossed, key, motion) { are_alike(cells, key, crossing.then(motion)) }
  }

  prove every motion: Motion {
    if are_alike(cells, key, motion) { is_drawn(key, shape, motion) }
  }

  prove shape.has(Spot { x: frame.live_column(shape.rows[0]), y: 0 })
}

proof fn drawings_match(
  key: Key,
  one: Frame,
  other: Frame,
  first: Pattern,
  second: Pattern,
  rule: Rule,
) {
  require one.shows(first), other.shows(second)
  require any motion: Motion { is_drawn(key, one, motion) }
  require any motion: Motion { is_drawn(key, other, motion) }
  claim any pose: Pose { first.alone(rule).strikes(pose, second.alone(rule)) }

  prove every there: Motion {
    every back: Motion {
      if is_drawn(key, one, there) and is_drawn(key, other, back) {
        first.alone(rule)
          .strikes(Pose { age: 0, motion: there.then(back.undone()) }, second.alone(rule))
      }
    }
  } by {
    motion = there.then(back.undone())
    prove every spot: Spot {
      first.alone(rule).has(spot) == second.alone(rule).has(motion.move(spot))
    } by {
      prove back.move(motion.move(spot)) == there.move(spot)
    }
  }
}
