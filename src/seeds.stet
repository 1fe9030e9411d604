// The seeds of a hunt, and their notation, as in 5,13,24-26.
//
// They're a set. A seed that's listed twice is hunted once, or its creatures would be counted
// twice.

// A range includes both of its ends.
data Range { first: u64, last: u64 } where first <= last

fn Range.size(self) -> i128 { i128(@last) - @first + 1 }

pub type Seeds {
  // What a guide calls them, as in "seed 5" or "seeds 5,13".
  pub readonly label: Text,

  // These go from the lowest up, and don't overlap.
  ranges: List<Range>,

  // How many seeds come before each range, and then how many there are in all.
  counts: List<i128>,
}

pub table ParseError | message: LogLine {
  empty_item         | "--seed has an empty item"
  backward           | "--seed has a range that runs backward"
  malformed
    | "--seed takes whole numbers from 0 to 18446744073709551615 and ranges, as in 5,13,24-26"
}

pub fn Seeds.one(seed: u64) -> Seeds {
  Seeds.of([Range { first: seed, last: seed }], "seed {seed}")
}

pub fn Seeds.parse(text: Str) -> Seeds {
  if text.to_u64() is some(seed) { return Seeds.one(seed) }
  Seeds.of(text.split(',').map(parse_item), "seeds {text}")
}

// This can be as much as 2^64.
pub fn Seeds.count(self) -> i128 { @counts[@ranges.size] }

// The lowest seed is at position 0, the next at 1, and so on.
pub fn Seeds.at(self, position: i128) -> u64 {
  require 0 <= position < @count()

  index = @counts.partition_point(count => count <= position) - 1
  u64(@ranges[index].first + position - @counts[index])
}

fn Seeds.of(listed: [Range], take label: Text) -> Seeds {
  ranges = merged(listed)
  var counts: List<i128> = [0]
  for i, range in ranges { counts.push(counts[i] + range.size()) }
  Seeds { label, ranges, counts }
}

fn merged(listed: [Range]) -> List<Range> {
  var ranges = List<Range>()
  for range in listed.sorted_by(range => range.first) {
    if ranges.last() is some(top) and range.first <= top.last {
      ranges[ranges.size - 1] = Range { first: top.first, last: max(top.last, range.last) }
    } else {
      ranges.push(range)
    }
  }

  ranges
}

fn parse_item(item: Str) -> Range {
  if item.is_empty() { fail ParseError.empty_item }
  (start, end) = item.cut('-')
  first = start.to_u64() else fail ParseError.malformed
  last = (end else start).to_u64() else fail ParseError.malformed
  if first > last { fail ParseError.backward }
  Range { first, last }
}
