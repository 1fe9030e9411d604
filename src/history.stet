// Follows a world from census to census, and skips those that could only repeat earlier ones.
part proofs/history

import ./circuit { Circuit }
import ./row { side }
import ./rule { Rule }
import ./world { World, ages_add_up }

// This is a prime, so that successive censuses catch a creature in different phases.
pub const census_interval = 13

// A census compares a world with itself this many generations before, or else with its start.
pub const look_back = 2

// This many of a world's latest censuses are kept, which shows up cycles of up to 16 generations.
const history_size = 17

type Slot = Int where 0 <= it < history_size

// The world as it was at census n is in slot n % history_size, and so is its population. That's -1
// until the slot is used.
pub type History {
  worlds: [World; history_size],
  populations: [Int; history_size],
  now: Slot,
  pub readonly age: Int,
  pub readonly start: ProofOnly<World>,
  pub readonly rule: ProofOnly<Rule>,

  // Whether each census so far was a whole interval after the last.
  pub readonly is_regular: ProofOnly<Bool>,
}
  claim @age >= 0 and @worlds[@now].is_after(@start, @rule, @age) and @populations[@now] >= 0
  claim if @is_regular { remembers(@worlds, @populations, @now, @start, @rule, @age) }

pub inline fn History.new(start: World, circuit: Circuit) -> History {
  claim result.start == start
    and result.rule == circuit.rule
    and result.age == 0
    and result.is_regular
    and result.population() == start.population()

  var worlds = [World(); history_size], populations = [-1; history_size]
  (worlds[0], populations[0]) = (start, start.population())
  proof world.is_after_none(start, circuit.rule)
  History {
    worlds,
    populations,
    now: 0,
    age: 0,
    start: proof_only(start),
    rule: proof_only(circuit.rule),
    is_regular: proof_only(true),
  }
}

pub inline fn History.latest(self) -> read World {
  claim result.is_after(@start, @rule, @age)

  @worlds[@now]
}

pub inline fn History.population(self) -> Int { @populations[@now] }

// Goes on to the next census, and leaves in `earlier` what that's compared with. A short stride
// looks back past the last census, so it needs the `earlier` that was left then.
pub inline fn History.advance(
  edit self,
  circuit: Circuit,
  stride: Size,
  edit earlier: World,
  edit scratch: World,
) {
  proved require circuit.rule == @rule, @age + stride <= Int.max_value()
  proved require stride >= look_back or earlier.is_after(@start, @rule, max(@age - look_back, 0))
  claim @start == old @start and @rule == old @rule and @age == old @age + stride
  claim @is_regular == (old @is_regular and stride == census_interval)
  claim earlier.is_after(@start, @rule, max(@age - look_back, 0))
  claim @population() == @latest().population()

  earlier_age = max(@age + stride - look_back, 0)
  if stride >= look_back {
    earlier.succeed(@worlds[@now], circuit, earlier_age - @age, edit scratch)
    proof ages_add_up(@start, @worlds[@now], earlier, @rule, @age, earlier_age - @age)
  } else {
    (last, last_age) = (copy earlier, max(@age - look_back, 0))
    earlier.succeed(last, circuit, earlier_age - last_age, edit scratch)
    proof ages_add_up(@start, last, earlier, @rule, last_age, earlier_age - last_age)
  }

  @now = (@now + 1) % history_size
  @age += stride
  @worlds[@now].succeed(earlier, circuit, @age - earlier_age, edit scratch)
  proof ages_add_up(@start, earlier, @worlds[@now], @rule, earlier_age, @age - earlier_age)
  @populations[@now] = @worlds[@now].population()
  @is_regular = proof_only(@is_regular and stride == census_interval)
}

// Whether the world is the same at two ages.
pub spec fn agree(start: World, rule: Rule, age: Int, other: Int) -> Bool {
  opaque
  every y in 0..side {
    every x in 0..side {
      start.will_have(rule, age, x, y) == start.will_have(rule, other, x, y)
    }
  }
}

// Whether a census would see just what one of the first `taken` saw.
pub spec fn is_a_repeat(start: World, rule: Rule, census: Int, taken: Int) -> Bool {
  any earlier in 1..taken + 1 {
    agree(start, rule, census_interval * earlier, census_interval * census)
      and agree(
        start,
        rule,
        census_interval * earlier - look_back,
        census_interval * census - look_back,
      )
  }
}

// If the world is in a cycle, skips this many censuses and returns true.
pub inline fn History.skip_repeats(edit self, censuses: Int) -> Bool {
  spec taken = old @age / census_interval
  proved require @is_regular, censuses >= 0, @age + census_interval * censuses <= Int.max_value()
  claim @start == old @start and @rule == old @rule
  claim if result {
    @age == old @age + census_interval * censuses
      and every census in taken + 1..taken + censuses + 1 {
        is_a_repeat(@start, @rule, census, taken)
      }
  } else {
    @age == old @age and @is_regular
  }

  length = @cycle_length() else return false
  back = length - censuses % length
  proof cycle_is_skipped(self, length, censuses)
  @now = slot_before(@now, back)
  @age += census_interval * censuses
  @is_regular = proof_only(false)
  true
}

// Returns how many censuses ago the world was as it is now.
inline fn History.cycle_length(self) -> Int? {
  claim if result is some(length) { @has_cycle(length) }

  for length in 1..history_size {
    then = slot_before(@now, length)
    if @populations[then] == @populations[@now] and @worlds[then].is_same_as(@worlds[@now]) {
      return length
    }
  }

  none
}

inline fn slot_before(now: Slot, back: Slot) -> Slot { (now + history_size - back) % history_size }
