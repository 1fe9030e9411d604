// The law of a Life-like universe, and its usual notation, as in B3/S23.
import ./pattern { Pattern }
import ./speed

// A set of neighbor counts from 0 to 8. Bit n is set if it has the count n.
pub type Counts = u16 where it < 1 << 9

pub data Rule { birth: Counts, survival: Counts }

// What a rule means. Every claim about a generation comes down to this.
pub spec fn Rule.gives_life(self, is_alive: Bool, neighbors: Int) -> Bool {
  if is_alive { has_bit(@survival, neighbors) } else { has_bit(@birth, neighbors) }
}

// Says whether a cell is alive in the next generation.
pub fn Rule.lives(self, is_alive: Bool, neighbors: Int) -> Bool {
  claim result == @gives_life(is_alive, neighbors)

  has_count(if is_alive { @survival } else { @birth }, neighbors)
}

pub fn Rule.fills_empty_space(self) -> Bool { @lives(false, 0) }

// With birth on 1, every pattern grows on all sides. Without birth on 2 or 3, none leaves its
// bounds.
pub fn Rule.allows_travel(self) -> Bool {
  claim if not result and not @fills_empty_space() {
    every start: Pattern { not start.alone(self).travels() }
  }

  proof if not @gives_life(false, 0)
      and (@gives_life(false, 1) or speed.has_no_birth_below(self, 4)) {
    prove every start: Pattern { not start.alone(self).travels() } by {
      speed.stays_home(start, self)
    }
  }

  not @lives(false, 1) and (@lives(false, 2) or @lives(false, 3))
}

pub table ParseError | message: LogLine {
  malformed          | "write the rule as birth and survival counts, as in B3/S23 or B2/S"
  bad_count          | "a rule's neighbor counts are digits from 0 to 8, as in B36/S23"
}

// Reads B3/S23. The letters can be in either case, and the slash can be left out.
pub fn Rule.parse(text: Str) -> Rule {
  lower = text.lower_ascii()
  counts = lower.strip_prefix("b") else fail ParseError.malformed
  (birth, some(survival)) = counts.cut('s') else fail ParseError.malformed
  Rule { birth: parse_counts(birth.trim_suffix("/")), survival: parse_counts(survival) }
}

pub fn Rule.notation(self) -> Text { "B{listed(@birth).join("")}/S{listed(@survival).join("")}" }

// Returns the digit of each count, from the lowest up.
pub fn listed(counts: Counts) -> List<Text> {
  var digits = List<Text>()
  for count in 0..=8 {
    if has_count(counts, count) { digits.push("{count}") }
  }

  digits
}

fn has_count(counts: Counts, count: Int) -> Bool { 0 <= count <= 8 and (counts >> count) & 1 == 1 }

fn parse_counts(digits: Str) -> Counts {
  var counts: Counts = 0
  for digit in digits.bytes {
    if digit is not '0'..='8' { fail ParseError.bad_count }
    counts |= u16(1) << (digit - '0')
  }

  counts
}
