// The seeds of a hunt, and their notation, as in 5,13,24-26.
//
// They're a set. A seed that's listed twice is hunted once, or its creatures would be counted
// twice.

// A range includes both of its ends.
data Range { first: u64, last: u64 } where first <= last

fn Range.size(self) -> i128 { i128(@last) - @first + 1 }

spec fn covers(ranges: [Range], seed: u64) -> Bool {
  any range in ranges { range.first <= seed <= range.last }
}

// Whether they go from the lowest up, and don't overlap.
spec fn are_rising(ranges: [Range]) -> Bool {
  every j in 0..ranges.size {
    every i in 0..j { ranges[i].last < ranges[j].first }
  }
}

pub type Seeds {
  // What a guide calls them, as in "seed 5" or "seeds 5,13".
  pub readonly label: Text,
  ranges: List<Range>,

  // How many seeds come before each range, and then how many there are in all.
  counts: List<i128>,
}
  claim are_rising(@ranges)
  claim @counts.size == @ranges.size + 1 and @counts[0] == 0
  claim @counts.is_sorted()
  claim every i, range in @ranges { @counts[i + 1] == @counts[i] + range.last - range.first + 1 }

pub table ParseError | message: LogLine {
  empty_item         | "--seed has an empty item"
  backward           | "--seed has a range that runs backward"
  malformed
    | "--seed takes whole numbers from 0 to 18446744073709551615 and ranges, as in 5,13,24-26"
}

pub fn Seeds.one(seed: u64) -> Seeds {
  Seeds.of([Range { first: seed, last: seed }], "seed {seed}")
}

pub fn Seeds.parse(text: Str) -> Seeds {
  if text.to_u64() is some(seed) { return Seeds.one(seed) }
  Seeds.of(text.split(',').map(parse_item), "seeds {text}")
}

// This can be as much as 2^64.
pub fn Seeds.count(self) -> i128 { @counts[@ranges.size] }

// The lowest seed is at position 0, the next at 1, and so on.
pub fn Seeds.at(self, position: i128) -> u64 {
  require 0 <= position < @count()
  claim covers(@ranges, result)
  claim every i, range in @ranges {
    if @counts[i] <= position < @counts[i + 1] { result == range.first + position - @counts[i] }
  }

  index = @counts.partition_point(count => count <= position) - 1
  u64(@ranges[index].first + position - @counts[index])
}

pub proof fn no_seed_comes_twice(seeds: Seeds, earlier: i128, later: i128) {
  require 0 <= earlier < later < seeds.count()

  claim seeds.at(earlier) < seeds.at(later)
}

pub proof fn no_seed_is_left_out(seeds: Seeds, index: Size, seed: u64) {
  require index < seeds.ranges.size
  require seeds.ranges[index].first <= seed <= seeds.ranges[index].last

  spec position = seeds.counts[index] + seed - seeds.ranges[index].first
  claim 0 <= position < seeds.count() and seeds.at(position) == seed
}

fn Seeds.of(listed: [Range], take label: Text) -> Seeds {
  claim every seed: u64 { covers(result.ranges, seed) == covers(listed, seed) }

  ranges = merged(listed)
  var counts: List<i128> = [0]
  for i, range in ranges { counts.push(counts[i] + range.size()) }
  Seeds { label, ranges, counts }
}

fn merged(listed: [Range]) -> List<Range> {
  claim are_rising(result)
  claim every seed: u64 { covers(result, seed) == covers(listed, seed) }

  sorted = listed.sorted_by(range => range.first)
  var ranges = List<Range>()
  for done, range in sorted {
    invariant every seed: u64 { covers(ranges, seed) == covers(sorted[..done], seed) }
    invariant if ranges.last() is some(top) { done > 0 and top.first <= sorted[done - 1].first }

    if ranges.last() is some(top) and range.first <= top.last {
      ranges[ranges.size - 1] = Range { first: top.first, last: max(top.last, range.last) }
    } else {
      ranges.push(range)
    }
  }

  ranges
}

fn parse_item(item: Str) -> Range {
  if item.is_empty() { fail ParseError.empty_item }
  (start, end) = item.cut('-')
  first = start.to_u64() else fail ParseError.malformed
  last = (end else start).to_u64() else fail ParseError.malformed
  if first > last { fail ParseError.backward }
  Range { first, last }
}
