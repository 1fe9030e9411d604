// Runs dozens of patterns at once, each alone in a pen of its own.
//
// A paddock's pens are all one size, and each lane of its strips has several side by side. A
// pattern stays where it was put until something happens that may decide whether it travels. It
// can't touch its neighbors, since it's let out as soon as it reaches its pen's outermost cells.
import ./circuit { Circuit }
import ./frame { Extent, Frame, Margin, Shift, even_columns, frame_side }
import ./strip { Strip, Words, lane_count, lanes_where, words }

const max_pens_across = 8
const max_pens = max_pens_across * lane_count

// Pen n is in lane n % 8, and has n / 8 others to its west.
pub type Pen = Int where 0 <= it < max_pens

pub type PenWidth = Int where 16 <= it <= frame_side and it % 2 == 0
pub type PenHeight = Int where 8 <= it <= frame_side and it % lane_count == 0

// What a shape's fingerprint is if its first column is an even one, and if it's an odd one.
pub data Likeness { at_even: u64, at_odd: u64 }

pub inline fn Likeness.of(shape: Frame) -> Likeness {
  var odd_in_lanes = words(_ => 0)
  for at in 0..shape.height by lane_count {
    odd_in_lanes = words(k => odd_in_lanes[k] ^ shape.rows[at + k])
  }

  var parities: u64 = 0
  for k in 0..lane_count { parities ^= odd_in_lanes[k] }
  east = Shift(1)
  Likeness {
    at_even: folded_fingerprint(shape.columns, parities),
    at_odd: folded_fingerprint(east.folded(shape.columns), east.folded(parities)),
  }
}

inline fn folded_fingerprint(columns: u64, parities: u64) -> u64 {
  fingerprint((columns | (columns >> 32)) & even_columns, parities & even_columns, parities >> 32)
}

// Sums up a pattern by which pairs of columns have a live cell, and which columns have an odd
// number of them. That stays the same if it moves north or south, or by pairs of columns.
inline fn fingerprint(pairs: u64, even_parities: u64, odd_parities: u64) -> u64 {
  first = pairs.trailing_zeros() & 63
  (even_parities >> first)
    ^ (odd_parities.rotate_left(32).rotate_right(first))
    ^ (pairs.rotate_left(16).rotate_right(first))
}

// A pattern that needs a pen. It's let out after `max_stay` generations at the latest, or when it
// may have the shape that `likeness` is of.
pub data Guest { ticket: u32, width: Extent, height: Extent, max_stay: u16, likeness: Likeness }

// The pens that need attention, as a bit for each. A still pattern is what it was two generations
// ago, which includes having died. The notable ones have to be let out.
pub data News { still: u64, notable: u64 }

// Holds the last three generations of the paddock that's being run. All paddocks share one, since a
// local variable is aligned for vectors, and this one stays in the processor's cache.
pub type Yard {
  generations: [[Strip; yard_height]; 3] = [[Strip {}; yard_height]; 3],
  now: Generation = 0,

  // A pattern's words on their way in. They start halfway along, after enough empty ones to pad it.
  evens: [u64; 2 * frame_side] = [0; 2 * frame_side],
  odds: [u64; 2 * frame_side] = [0; 2 * frame_side],

  // The pens whose patterns have been in the yard for fewer than two generations, and for none.
  recent: u64 = 0,
  newest: u64 = 0,
}

// The tallest pen has an empty strip above and below it.
const yard_height = frame_side + 2

type Generation = Int where 0 <= it < 3

pub inline fn Yard.new() -> Yard { Yard {} }

type PenWords = [Words; max_pens_across]

pub type Paddock {
  width: PenWidth,
  height: PenHeight,
  pens_across: Int where 1 <= it <= max_pens_across,
  west_edges: u64,
  east_edges: u64,

  // The bits that each pen has, in both words of a row.
  bits: [u64; max_pens_across],
  parked: List<Strip>,
  vacant: u64,
  occupied: u64 = 0,

  // The vacant pens that still have their last pattern. Nearly all are simply overwritten.
  soiled: u64 = 0,
  clock: u64 = 0,
  likenesses_at_even: PenWords = [[0; lane_count]; max_pens_across],
  likenesses_at_odd: PenWords = [[0; lane_count]; max_pens_across],
  due: PenWords = [[0; lane_count]; max_pens_across],
  stays: [Stay; max_pens] = [Stay {}; max_pens],
}

data Stay { ticket: u32 = 0, max_stay: u16 = 0, left: u8 = 0, top: u8 = 0 }

pub fn Paddock.new(width: PenWidth, height: PenHeight) -> Paddock {
  pens_across = 128 / width
  var west_edges: u64 = 0, bits = [u64(0); max_pens_across]
  for across in 0..pens_across {
    west_edges |= u64(1) << (across * width / 2)
    bits[across] = ((u64(1) << (width / 2)) - 1) << (across * width / 2)
  }

  Paddock {
    width,
    height,
    pens_across,
    west_edges,
    east_edges: west_edges << (width / 2 - 1),
    bits,
    parked: List.filled(height, Strip {}),
    vacant: u64.max_value() >> (max_pens - pens_across * lane_count),
  }
}

pub inline fn Paddock.has_vacancy(self) -> Bool { @vacant != 0 }
pub inline fn Paddock.is_empty(self) -> Bool { @occupied == 0 }

// Moves the patterns into the yard, which the other methods need until `park` moves them back.
pub inline fn Paddock.open(self, edit yard: Yard) {
  for edit strips in yard.generations { strips[@height + 1] = Strip {} }
  yard.generations[yard.now][1..=@height].copy_from(@parked)
  (yard.recent, yard.newest) = (0, u64.max_value())
}

pub inline fn Paddock.park(edit self, yard: Yard) {
  @parked.copy_from(yard.generations[yard.now][1..=@height])
}

// Puts a pattern in the middle of a vacant pen. Its rows come eight at a time, with any extra
// empty.
pub inline fn Paddock.admit(edit self, edit yard: Yard, guest: Guest, rows: [Words]) {
  require @vacant != 0, guest.width + 2 <= @width, guest.height + 2 <= @height
  require rows.size <= frame_side / lane_count

  pen: Pen = @vacant.trailing_zeros()
  (across, lane, bit) = (pen / lane_count, pen % lane_count, u64(1) << pen)
  (left, top) = ((@width - guest.width) / 2, (@height - guest.height) / 2)
  (shift, bits) = (Shift(across * @width + left), @bits[across])
  for at in 0..@height by lane_count {
    eight = rows[min(at / lane_count, rows.size - 1)]
    kept = bits & (0 -% u64(at < guest.height))
    for k in 0..lane_count {
      yard.evens[frame_side + at + k] = eight[k].rotate_left(shift.to_even) & kept
    }

    for k in 0..lane_count {
      yard.odds[frame_side + at + k] = eight[k].rotate_left(shift.to_odd) & kept
    }
  }

  edit strips = yard.generations[yard.now]
  (evens, odds, others) = (
    yard.evens[frame_side - top..][..frame_side],
    yard.odds[frame_side - top..][..frame_side],
    ~bits,
  )
  for y in 0..@height - 3 by 4 {
    edit four = strips[y + 1..y + 5]
    four_times(i => {
      four[i].even[lane] = (four[i].even[lane] & others) | evens[y + i]
      four[i].odd[lane] = (four[i].odd[lane] & others) | odds[y + i]
    })
  }

  @likenesses_at_even[across][lane] = guest.likeness.at_even
  @likenesses_at_odd[across][lane] = guest.likeness.at_odd
  @due[across][lane] = @clock + guest.max_stay
  @stays[pen] = Stay {
    ticket: guest.ticket,
    max_stay: guest.max_stay,
    left: u8(left),
    top: u8(top),
  }

  @vacant ^= bit
  @occupied |= bit
  @soiled &= ~bit
  yard.newest |= bit
}

// The compiler would leave this as a loop, and spend more on addresses than on the work.
inline fn four_times(step: fn(Int)) {
  step(0)
  step(1)
  step(2)
  step(3)
}

// Still patterns are looked for once in this many generations.
const stillness_interval = 8

// Runs one generation. Each pen in the news has to be vacated before the next.
pub inline fn Paddock.advance(edit self, edit yard: Yard, circuit: Circuit) -> News {
  if @soiled != 0 { @clean(edit yard) }
  before = yard.now
  yard.now = (before + 1) % 3
  yard.generations.edit_two(before, yard.now, (edit last, edit next) => {
    circuit.advance(last[..@height + 2], edit next[..@height + 2])
  })

  (yard.recent, yard.newest) = (yard.newest, 0)
  @clock += 1
  still = if @clock % stillness_interval == 0 { @unchanged(yard) & ~yard.recent } else { 0 }
  notable = @notable(yard.generations[yard.now][1..=@height])
  News { still: still & ~notable & @occupied, notable: notable & @occupied }
}

inline fn Paddock.clean(edit self, edit yard: Yard) {
  var kept = words(_ => u64.max_value())
  for pen in 0..@pens_across * lane_count {
    if (@soiled >> pen) & 1 == 1 { kept[pen % lane_count] &= ~@bits[pen / lane_count] }
  }

  for edit strip in yard.generations[yard.now][1..=@height] {
    strip = strip.intersection(Strip { even: kept, odd: kept })
  }

  @soiled = 0
}

inline fn Paddock.unchanged(self, yard: Yard) -> u64 {
  (now, earlier) = (yard.generations[yard.now][..], yard.generations[(yard.now + 1) % 3][..])
  var even = words(_ => 0), odd = words(_ => 0)
  for y in 1..=@height {
    even = words(k => even[k] | (now[y].even[k] ^ earlier[y].even[k]))
    odd = words(k => odd[k] | (now[y].odd[k] ^ earlier[y].odd[k]))
  }

  var found: u64 = 0
  for across in 0..@pens_across {
    bits = @bits[across]
    found |= u64(lanes_where(k => (even[k] | odd[k]) & bits == 0)) << (across * lane_count)
  }

  found
}

inline fn Paddock.notable(self, strips: [Strip]) -> u64 {
  require strips.size >= 2

  var columns = Strip {}, parities = Strip {}
  for y in 0..strips.size - 1 by 2 {
    (upper, lower) = (strips[y], strips[y + 1])
    columns.even = words(k => columns.even[k] | upper.even[k] | lower.even[k])
    columns.odd = words(k => columns.odd[k] | upper.odd[k] | lower.odd[k])
    parities.even = words(k => parities.even[k] ^ upper.even[k] ^ lower.even[k])
    parities.odd = words(k => parities.odd[k] ^ upper.odd[k] ^ lower.odd[k])
  }

  (north, south) = (strips[0], strips[strips.size - 1])
  at_edge = words(k => {
    (columns.even[k] & @west_edges)
      | (columns.odd[k] & @east_edges)
      | north.even[k]
      | north.odd[k]
      | south.even[k]
      | south.odd[k]
  })

  var found: u64 = 0
  for across in 0..@pens_across {
    bits = @bits[across]
    prints = words(k => {
      fingerprint(
        (columns.even[k] | columns.odd[k]) & bits,
        parities.even[k] & bits,
        parities.odd[k] & bits,
      )
    })

    lanes = lanes_where(k => {
      (at_edge[k] & bits != 0)
        | (@due[across][k] == @clock)
        | (prints[k] == @likenesses_at_even[across][k])
        | (prints[k] == @likenesses_at_odd[across][k])
    })

    found |= u64(lanes) << (across * lane_count)
  }

  found
}

// What became of a guest. `step` is how far its northwest corner moved, or none if it died or is
// too large for a Shape.
pub data Departure { ticket: u32, generations: Size, step: Margin? }

// Vacates a pen, and leaves its pattern in the frame.
pub inline fn Paddock.release(edit self, yard: Yard, pen: Pen, edit frame: Frame) -> Departure {
  claim result.step is none or frame.is_trimmed()

  (across, lane) = (pen / lane_count, pen % lane_count)
  (first, bits) = (((across * @width) >> 1) & 63, @bits[across])
  strips = yard.generations[yard.now]
  for at in 0..@height - 7 by lane_count {
    eight = strips[at + 1..at + 9]
    (even, odd) =
      (strip.gathered(i => eight[i].even[lane]), strip.gathered(i => eight[i].odd[lane]))
    for k in 0..lane_count {
      frame.rows[at + k] = ((even[k] & bits) | (odd[k] & bits).rotate_left(32)).rotate_right(first)
    }
  }

  stay = @stays[pen]
  Departure {
    ticket: @vacate(pen),
    generations: Int(@clock + stay.max_stay - @due[across][lane]),
    step: frame.trim(@height).map(margin => {
      Margin { left: margin.left - stay.left, top: margin.top - stay.top }
    }),
  }
}

// Returns the ticket of the pattern that was there.
pub inline fn Paddock.vacate(edit self, pen: Pen) -> u32 {
  @vacant |= u64(1) << pen
  @occupied ^= u64(1) << pen
  @soiled |= u64(1) << pen
  @stays[pen].ticket
}
