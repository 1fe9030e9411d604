import random
import ./pattern { Cell, Pattern }
import ./rule { Rule }
import ./samples { blinker, life, packed }

fn Paddock.admit_pattern(edit self, edit yard: Yard, pattern: Pattern, ticket: Int, max_stay: Int) {
  shape = Frame.of(packed(pattern))
  guest = Guest {
    ticket: u32(ticket),
    width: shape.width,
    height: shape.height,
    max_stay: u16(max_stay),
    likeness: Likeness.of(shape),
  }

  var rows = List<Words>()
  shape.push_rows(edit rows)
  @admit(edit yard, guest, rows)
}

// Fills every pen with a random pattern, and follows each with a plain simulation until it's in the
// news. The paddock is parked now and then, while another one dirties the yard.
fn expect_plain_stays(rule: Rule, width: PenWidth, height: PenHeight, seed: Int) {
  var rng = random.new(seed), yard = Yard(), paddock = Paddock(width, height), frame = Frame {}
  var histories = List<List<Pattern>>()
  paddock.open(edit yard)
  while paddock.has_vacancy() {
    (across, down) = (rng.between(1, width - 2), rng.between(1, min(height - 2, 9)))
    cells =
      List.filled_by(rng.between(1, 14), _ => Cell { y: rng.below(down), x: rng.below(across) })
    histories.push([Pattern(cells).at_origin()])
    paddock.admit_pattern(edit yard, Pattern(cells), histories.size - 1, 9)
  }

  for age in 1..=9 {
    if rng.chance(0.2) {
      paddock.park(yard)
      yard.generations = [[Strip { even: [u64.max_value(); 8] }; yard_height]; 3]
      for edit strips in yard.generations { strips[0] = Strip {} }
      paddock.open(edit yard)
    }

    present = paddock.occupied
    news = paddock.advance(edit yard, Circuit(rule))
    for pen in 0..64 {
      if (present >> pen) & 1 == 0 { continue }
      edit history = histories[pen]
      now = history[age - 1].next(rule)
      history.push(now)
      if (news.still >> pen) & 1 == 1 {
        expect now == history[age - 2]
        expect paddock.vacate(pen) == u32(pen)
      } else if (news.notable >> pen) & 1 == 1 {
        bounds = now.bounds()
        fits = 1 <= max(bounds.width, bounds.height) <= 62
        step: Margin? = if fits {
          Margin { left: bounds.corner.x, top: bounds.corner.y }
        } else {
          none
        }

        expect paddock.release(yard, pen, edit frame)
          == Departure { ticket: u32(pen), generations: age, step }
        if fits { expect frame.shape() == packed(now) }
      } else {
        expect now.at_origin() != history[0]
      }
    }
  }

  expect paddock.is_empty()
}

test "each pen matches a plain simulation, under any rule" (rule: Rule, seed: u32) {
  set_time_limit(120s)
  var rng = random.new(seed)
  expect_plain_stays(samples.huntable(rule), 2 * rng.between(8, 32), 8 * rng.between(1, 8), seed)
}

test "each pen of Life matches a plain simulation, in the narrowest and the widest paddock" {
  expect_plain_stays(life, each(16, 42, 64), each(8, 64), 1)
}

test "a pattern is left alone until it's back, at an edge, due or still" {
  (pattern, max_stay, age, is_still) = each(
    (blinker, 99, 2, false),
    (samples.r_pentomino, 99, 16, false),
    (samples.r_pentomino, 7, 7, false),
    (samples.drawn("oo/o"), 99, 8, true),
  )

  var yard = Yard(), paddock = Paddock(16, 16)
  paddock.open(edit yard)
  paddock.admit_pattern(edit yard, pattern, 0, max_stay)
  for _ in 1..age {
    expect paddock.advance(edit yard, Circuit(life)) == News { still: 0, notable: 0 }
  }

  expect paddock.advance(edit yard, Circuit(life))
    == News { still: u64(is_still), notable: u64(not is_still) }
}

test "a newcomer isn't still because it's where its pen's last pattern was" {
  becomes_block = samples.drawn("oo/o")
  var yard = Yard(), paddock = Paddock(16, 16), frame = Frame {}
  paddock.open(edit yard)
  paddock.admit_pattern(edit yard, becomes_block, 0, stillness_interval - 1)
  for _ in 1..stillness_interval { _ = paddock.advance(edit yard, Circuit(life)) }
  _ = paddock.release(yard, 0, edit frame)
  paddock.admit_pattern(edit yard, becomes_block, 1, 99)
  if each(false, true) {
    paddock.park(yard)
    paddock.open(edit yard)
  }

  expect paddock.advance(edit yard, Circuit(life)) == News { still: 0, notable: 0 }
}
