import random
import ./pattern { Cell, Orientation, Pattern }
import ./rule { Rule }
import ./samples { drawn, glider, life, packed, plain_period, slow_rule, slow_ship }

// Tries all the shapes together, as a hunt does.
fn periods(shapes: [Shape], circuit: Circuit, escape: Escape, max_period: Int) -> List<Int?> {
  var trials = Trials<Int>(circuit, escape, max_period), verdicts = List<Verdict<Int>>()
  for index, shape in shapes {
    if trials.add(index, Frame.of(shape)) is none {
      verdicts.push(Verdict { tag: index, journey: none })
    }

    if index % 50 == 49 { verdicts.append(trials.work(to_the_end: false)) }
  }

  verdicts.append(trials.work(to_the_end: true))
  verdicts.sort_by(verdict => verdict.tag)
  expect verdicts.map(verdict => verdict.tag) == List.filled_by(shapes.size, index => index)
  for verdict in verdicts {
    if verdict.journey is some(journey) { expect journey.shape == shapes[verdict.tag] }
  }

  verdicts.map(verdict => verdict.journey?.period)
}

fn travel_period(shape: Shape, circuit: Circuit, max_period: Int) -> Int? {
  periods([shape], circuit, :nothing_known, max_period)[0]
}

test "spaceships travel, in every direction" {
  way = each(Orientation.all)
  ship = each(glider, samples.heavyweight).oriented(way)
  expect travel_period(packed(ship), Circuit(life), 4) == 4
  expect travel_period(packed(ship), Circuit(life), 3) is none
  expect travel_period(packed(samples.moon.oriented(way)), Circuit(samples.seeds), 9) == 1
}

test "what isn't a spaceship doesn't travel, even if it turns into one" {
  becomes_glider = drawn(".o...o/..o/ooo")
  other = each(samples.block, samples.blinker, samples.r_pentomino, drawn("o"), becomes_glider)
  expect travel_period(packed(other), Circuit(life), Int.max_value()) is none
}

test "a traveler may be 62 cells across in any phase, but no more" {
  way = each(Orientation.all)
  for (lag, expected) in [(0, 4), (2, 0)] {
    companion = samples.evolved(glider, life, lag).at_origin().moved(Cell { y: 0, x: 59 })
    pair = Pattern.union([glider, companion]).oriented(way)
    widest = [0, 1, 2, 3].map(age => {
      bounds = samples.evolved(pair, life, age).bounds()
      max(bounds.width, bounds.height)
    })

    expect (widest.max() == 62) == (expected == 4)
    expect (travel_period(packed(pair), Circuit(life), 9) else 0) == expected
  }
}

test "a cycle ends a trial that has no time limit, though the shape isn't in it" {
  becomes_pulsar = drawn("ooooo.ooooo")
  expect travel_period(packed(becomes_pulsar), Circuit(life), Int.max_value()) is none
  becomes_pentadecathlon = drawn("oooooooooo")
  expect travel_period(packed(becomes_pentadecathlon), Circuit(life), Int.max_value()) is none
}

test "a traveler isn't taken for a cycle, however long its period" {
  set_time_limit(120s)
  shape = packed(slow_ship.oriented(each(:unchanged, :quarter_turn)))
  expect travel_period(shape, Circuit(slow_rule), each(5648, Int.max_value())) == 5648
  expect travel_period(shape, Circuit(slow_rule), each(255, 256, 257, 5647)) is none
}

test "a slow traveler in a crowd isn't taken for a cycle, while its forerunner is given up on" {
  set_time_limit(120s)
  var shapes = List<Shape>(), phase = slow_ship
  for _ in 0..5 {
    phase = samples.evolved(phase, slow_rule, 301)
    shapes.push(packed(phase))
    shapes.push(packed(Pattern.union([phase, drawn("o").moved(Cell { y: -6, x: 0 })])))
  }

  found = periods(shapes, Circuit(slow_rule), Escape.under(slow_rule), Int.max_value())
  for i, period in found {
    expect period == if i % 2 == 0 { 5648 } else { none }
  }
}

fn expect_plain_periods(rule: Rule, seed: Int, count: Int, max_period: Int) -> List<Int?> {
  var rng = random.new(seed)
  patterns = List.filled_by(count, _ => {
    (width, height) = (rng.between(2, 5), rng.between(2, 5))
    Pattern(List.filled_by(rng.between(3, 9), _ => Cell {
      y: rng.below(height),
      x: rng.below(width),
    }))
  })

  found =
    periods(patterns.map(pattern => packed(pattern)), Circuit(rule), Escape.under(rule), max_period)
  expect found == patterns.map(pattern => plain_period(pattern, rule, max_period))
  found
}

test "the verdicts are a plain simulation's, under any rule" (rule: Rule, seed: u32) {
  set_time_limit(120s)
  _ = expect_plain_periods(samples.huntable(rule), seed, 20, 1 + seed % 12)
}

test "crowded paddocks give a plain simulation's verdicts, under rules that have small travelers" {
  set_time_limit(120s)
  rule = Rule.parse(each("B3/S23", "B368/S245", "B2/S0"))
  expect expect_plain_periods(rule, 1, 1500, 8).any(period => period is not none)
}
