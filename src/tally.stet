// Turns glimpses of travelers into each species' sightings.
//
// A creature is seen again at each census, so a world's sightings are the most that were seen there
// at once. Only those are sure to be different individuals.
import ./clumps { Reach }
import ./flock
import ./overlap
import ./rule { Rule }
import ./shape { Shape }
import ./species { Species }
import ./trials { Journey }

pub data Sightings { individuals: Int = 0, worlds: Int = 0 }

pub fn Sightings.add(edit self, more: Sightings) {
  @individuals += more.individuals
  @worlds += more.worlds
}

// When a traveler was seen. The caller numbers its worlds, and all of their censuses, in order.
pub data Census { world: Int, number: Int }

// Glimpses come in any order, and are kept in order of census until `settle` is called.
pub type Tally {
  rule: Rule,
  max_period: Int,
  glimpses: List<Glimpse> = [],

  // A traveler is an index in `members`, which gives its creatures as indexes in `records`. Shapes
  // that have the same creatures are the same traveler.
  travelers: Map<Shape, Traveler> = Map(),
  members: Set<List<Int>> = Set(),
  splits: Map<Species, List<Int>> = Map(),
  species_indexes: Map<Species, Int> = Map(),
  records: List<Record> = [],

  // The census that's being counted, and the species that have been seen in it and in its world.
  census: Census = Census { world: -1, number: -1 },
  in_census: List<Int> = [],
  in_world: List<Int> = [],
}

pub type Traveler = u32

data Glimpse { census: Census, traveler: Traveler, count: u32 }

data Record { in_census: Int = 0, most_in_world: Int = 0, sightings: Sightings = Sightings {} }

pub fn Tally.new(rule: Rule, max_period: Int) -> Tally { Tally { rule, max_period } }

// Finds out which creatures a traveling shape holds, unless it has been seen before. For a wide
// group, that leaves out those that its clumps give, which the same census has to be told of.
pub fn Tally.identify(edit self, journey: Journey, reach: Reach) -> Traveler {
  if @travelers.get(journey.shape) is some(traveler) { return traveler }
  whole = journey.species(@rule)
  all = @split(whole)

  // If it's all one creature, no clump of it is that creature.
  creatures = if reach is :wide and all.size > 1 {
    @indexes_of(overlap.newcomers(journey.shape.unpacked(), whole, @max_period))
  } else {
    all
  }

  @members.add(creatures)
  traveler = u32(@members.position(creatures) else panic("it was just added"))
  @travelers[journey.shape] = traveler
  traveler
}

// Splitting a traveler up is slow, so it's done once for all of its poses.
fn Tally.split(edit self, whole: Species) -> List<Int> {
  if @splits.get(whole) is some(known) { return known }
  creatures = @indexes_of(flock.split(whole))
  @splits[whole] = creatures
  creatures
}

// Returns each creature's index in `records`, and starts a record for any species that's new.
fn Tally.indexes_of(edit self, creatures: [Species]) -> List<Int> {
  indexes = creatures.map(species => @species_indexes.get_or_insert(species, @species_indexes.size))
  @records.grow_to(@species_indexes.size, Record {})
  indexes
}

// A glimpse is seldom very late, so its place is looked for from the end.
pub inline fn Tally.add(edit self, census: Census, traveler: Traveler, count: u32) {
  // One from a census that's already settled could have its individuals counted twice.
  require census.number > @census.number

  before = @glimpses.find_last_where(glimpse => glimpse.census.number <= census.number) else -1
  if before >= 0 and @glimpses[before].census == census and @glimpses[before].traveler == traveler {
    @glimpses[before].count += count
  } else {
    @glimpses.insert(before + 1, Glimpse { census, traveler, count })
  }
}

pub fn Tally.unsettled(self) -> Size { @glimpses.size }

// Counts the glimpses so far. None may come later from these censuses, or from earlier ones.
pub fn Tally.settle(edit self) {
  var glimpses = replace(edit @glimpses, List())
  for glimpse in glimpses {
    if glimpse.census.number != @census.number { @end_census() }
    if glimpse.census.world != @census.world { @end_world() }
    @census = glimpse.census
    for index in @members.key_at(glimpse.traveler) {
      if @records[index].in_census == 0 { @in_census.push(index) }
      @records[index].in_census += glimpse.count
    }
  }

  glimpses.clear()
  @glimpses = glimpses
}

// Each traveler is remembered until this is called, which has to follow `settle`.
pub fn Tally.forget_travelers(edit self) {
  require @unsettled() == 0

  @travelers.clear()
  @members.clear()
  @splits.clear()
}

pub fn Tally.traveler_count(self) -> Size { @travelers.size }

pub fn Tally.totals(edit self) -> Map<Species, Sightings> {
  @settle()
  @end_census()
  @end_world()
  var totals = Map<Species, Sightings>()
  for species, index in @species_indexes { totals[species] = @records[index].sightings }
  totals
}

fn Tally.end_census(edit self) {
  for index in @in_census {
    edit record = @records[index]
    if record.most_in_world == 0 { @in_world.push(index) }
    record.most_in_world = max(record.most_in_world, record.in_census)
    record.in_census = 0
  }

  @in_census.clear()
}

fn Tally.end_world(edit self) {
  for index in @in_world {
    edit record = @records[index]
    record.sightings.add(Sightings { individuals: record.most_in_world, worlds: 1 })
    record.most_in_world = 0
  }

  @in_world.clear()
}
