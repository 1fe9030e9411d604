// Watches shapes alone in empty space, to see whether they travel. Nearly all of them don't, and
// finding that out is most of a hunt's work.
//
// A shape waits for a pen that's a little larger than it is, and moves to another whenever it's let
// out undecided. A paddock only runs when it's full, so verdicts come late, and in no fixed order.
import masks
import ./circuit { Circuit }
import ./escape { Escape }
import ./frame { Frame }
import ./paddock { Departure, Guest, Likeness, Paddock, PenHeight, PenWidth, Yard }
import ./rule { Rule }
import ./shape { Shape }
import ./species { Species }
import ./strip { Words, lane_count }

// After `period` generations, the shape is itself again in a new place.
pub data Journey { shape: Shape, period: Int }

// Identifies the traveler as if it were one creature, though it may be a flock.
pub fn Journey.species(self, rule: Rule) -> Species {
  Species.identify(@shape.unpacked(), rule, @period)
    else panic("what travels in a pen travels in a plain simulation")
}

// Tries the shape of each item that has one, and returns the journeys in the items' order.
// No escape is looked for, since a shape may be a convoy, whose leader is never caught.
pub fn journeys<T>(
  items: [T],
  shape_of: fn(T) -> Shape?,
  rule: Rule,
  max_period: Int,
) -> List<Journey?> {
  var trials = Trials<Int>(Circuit(rule), :nothing_known, max_period)
  var found = List.filled_by<Journey?>(items.size, _ => none)
  for index, item in items {
    if shape_of(item) is some(shape) { _ = trials.add(index, Frame.of(shape)) }
    is_last = index == items.size - 1
    if is_last or trials.has_backlog() {
      for verdict in trials.work(to_the_end: is_last) { found[verdict.tag] = verdict.journey }
    }
  }

  found
}

// There's no journey if it would take more than max_period, or if the shape outgrows a Shape on the
// way.
pub data Verdict<T> { tag: T, journey: Journey? }

// Each shape has a tag of the caller's, which comes back with its verdict.
pub type Trials<T> { circuit: Circuit, paddocks: List<Box<Paddock>?>, docket: Docket<T> }

// The rule has to leave empty space empty. Unless no escape is known, each shape has to be a clump
// or a wide group.
pub fn Trials.new<T>(circuit: Circuit, escape: Escape, max_period: Int) -> Trials<T> {
  require max_period >= 1
  proved require escape.suits(circuit.rule)

  Trials {
    circuit,
    paddocks: List.filled_by(size_count, _ => none),
    docket: Docket { escape, max_period, queues: List.filled_by(size_count, _ => Queue {}) },
  }
}

// Returns the trial's ticket, which is good until `work` is called. Returns none, and gives no
// verdict, if it's already plain that the shape doesn't travel.
pub inline fn Trials.add<T: Plain>(edit self, tag: T, shape: Frame) -> Ticket? {
  proved require shape.is_trimmed()

  if @docket.escape.is_under_way(shape) { return none }
  ticket = @docket.file(Trial { tag, start: shape.shape(), likeness: Likeness.of(shape) })
  @docket.enqueue(ticket, shape)
  ticket
}

pub type Ticket = u32

pub inline fn Trials.shape<T>(self, ticket: Ticket) -> read Shape { @docket.trials[ticket].start }
pub inline fn Trials.tag<T>(self, ticket: Ticket) -> edit T { @docket.trials[ticket].tag }

// Whether so many shapes are waiting that it's worth calling `work`.
pub inline fn Trials.has_backlog<T>(self) -> Bool { @docket.new_trials >= 256 }

// Runs the paddocks that have enough shapes waiting. With `to_the_end`, it runs them even if
// they're nearly empty, until every shape has its verdict.
pub simd fn Trials.work<T: Plain>(edit self, to_the_end: Bool) -> List<Verdict<T>> {
  var yard = Yard(), frame = Frame {}, is_busy = true
  while is_busy {
    is_busy = false
    for size in 0..size_count {
      waiting = @docket.queues[size].guests.size
      has_work = if to_the_end {
        waiting > 0 or (@paddocks[size] is some(paddock) and not paddock.is_empty())
      } else {
        waiting >= min_queue
      }

      if not has_work { continue }
      if @paddocks[size] is none {
        @paddocks[size] = Box.of(Paddock(widths[size % widths.size], heights[size / widths.size]))
      }

      edit paddock = @paddocks[size] else panic("it was just made")
      @docket.run(edit paddock, size, @circuit, to_the_end, edit yard, edit frame)
      is_busy = true
    }
  }

  @docket.new_trials = 0
  replace(edit @docket.verdicts, List())
}

// A paddock isn't opened for fewer shapes than this.
const min_queue = 16

// The sizes of pen. Each width is the most that lets some number of pens share a row.
const widths: [PenWidth; 4] = [20, 32, 42, 64]
const heights: [PenHeight; 6] = [16, 24, 32, 40, 48, 64]
const size_count = widths.size * heights.size

// Besides its edges, a new pen has this many spare columns and rows if it can. More would waste
// work on empty cells, and fewer on moving from pen to pen.
const room_to_grow = 8

const width_choices = List.filled_by(63, extent => first_with_room(widths.map(n => Int(n)), extent))

const height_choices =
  List.filled_by(63, extent => first_with_room(heights.map(n => Int(n)), extent))

fn first_with_room(sides: [Int], extent: Int) -> u8 {
  u8(sides.find_where(side => side >= extent + 2 + room_to_grow) else sides.size - 1)
}

// A shape is let out at least this often, so that a long trial can be searched for cycles.
const longest_stay = 256

// The trials that are under way, and the shapes that are waiting for each size of pen.
type Docket<T> {
  escape: Escape,
  max_period: Int,
  queues: List<Queue>,
  trials: List<Trial<T>> = [],
  free_tickets: List<Ticket> = [],
  new_trials: Int = 0,
  verdicts: List<Verdict<T>> = [],
}

// `rows` has each guest's rows in turn.
type Queue { guests: List<Guest> = [], rows: List<Words> = [] }

// x and y say how far the shape's corner has moved in `age` generations.
type Trial<T> {
  tag: T,
  start: Shape,
  likeness: Likeness,
  age: Int = 0,
  x: Int = 0,
  y: Int = 0,
  checkpoint: Box<Checkpoint>? = none,
}

data Checkpoint { shape: Shape, age: Int }

inline fn Docket.file<T>(edit self, take trial: Trial<T>) -> Ticket {
  @new_trials += 1
  ticket = @free_tickets.pop() else {
    @trials.push(trial)
    return u32(@trials.size - 1)
  }

  @trials[ticket] = trial
  ticket
}

inline fn Docket.enqueue<T>(edit self, ticket: Ticket, shape: Frame) {
  trial = @trials[ticket]
  edit queue = @queues[Int(height_choices[shape.height]) * widths.size + width_choices[shape.width]]
  shape.push_rows(edit queue.rows)
  queue.guests.push(Guest {
    ticket,
    width: shape.width,
    height: shape.height,
    max_stay: u16(min(@max_period - trial.age, longest_stay)),
    likeness: trial.likeness,
  })
}

inline fn Docket.run<T: Plain>(
  edit self,
  edit paddock: Paddock,
  size: Int,
  circuit: Circuit,
  to_the_end: Bool,
  edit yard: Yard,
  edit frame: Frame,
) {
  paddock.open(edit yard)
  loop {
    edit queue = @queues[size]
    while paddock.has_vacancy() and queue.guests.pop() is some(guest) {
      first_row = queue.rows.size - guest.height.ceil_div(lane_count)
      paddock.admit(edit yard, guest, queue.rows[first_row..])
      queue.rows.truncate(first_row)
    }

    if paddock.has_vacancy() and (paddock.is_empty() or not to_the_end) { break }
    var news = paddock.advance(edit yard, circuit)
    while news.still != 0 {
      @close(paddock.vacate(news.still.trailing_zeros()), none)
      news.still = masks.clear_first_set_bit(news.still)
    }

    while news.notable != 0 {
      departure = paddock.release(yard, news.notable.trailing_zeros(), edit frame)
      @judge(departure, frame)
      news.notable = masks.clear_first_set_bit(news.notable)
    }
  }

  paddock.park(yard)
}

// Decides a trial, or else sends its shape on to another pen.
inline fn Docket.judge<T: Plain>(edit self, departure: Departure, shape: Frame) {
  proved require departure.step is none or shape.is_trimmed()

  ticket = departure.ticket
  step = departure.step else return @close(ticket, none)
  edit trial = @trials[ticket]
  trial.age += departure.generations
  trial.x += step.left
  trial.y += step.top
  if shape.is_same_as(trial.start) {
    period: Int? = if trial.x == 0 and trial.y == 0 { none } else { trial.age }
    @close(ticket, period)
  } else if trial.age == @max_period or @escape.is_under_way(shape) {
    @close(ticket, none)
  } else if trial.age >= longest_stay and trial.is_stuck(shape) {
    @close(ticket, none)
  } else {
    @enqueue(ticket, shape)
  }
}

// Brent's method notices a cycle that the first shape isn't in, and so will never come back to.
// It's enough to look between pens, since each shape that's let out determines the next.
fn Trial.is_stuck<T>(edit self, shape: Frame) -> Bool {
  if @checkpoint is some(checkpoint) {
    if shape.is_same_as(checkpoint.shape) { return true }
    if @age / 2 < checkpoint.age { return false }
  }

  @checkpoint = Box.of(Checkpoint { shape: shape.shape(), age: @age })
  false
}

inline fn Docket.close<T: Plain>(edit self, ticket: Ticket, period: Int?) {
  trial = @trials[ticket]
  @free_tickets.push(ticket)
  journey: Journey? = if period is some(found) {
    Journey { shape: trial.start, period: found }
  } else {
    none
  }

  @verdicts.push(Verdict { tag: trial.tag, journey })
}
