// Counts an individual once, though a census may see it both in a clump and in a wide group.
import ./circuit { Circuit }
import ./flock { Individual }
import ./frame { Frame }
import ./pattern { Pattern }
import ./shape { Shape }
import ./species { Species }
import ./trials { Trials }

// Returns the species of each creature in a traveling wide group that none of its clumps gives.
// They're told apart by their cells, since a clump that flies alone may be part of a wider
// creature, and of the same species as another in the group.
pub fn newcomers(group: Pattern, whole: Species, max_period: Int) -> List<Species> {
  rule = whole.rule
  clumps = flock.pieces(group, reach: 2)
  var trials = Trials<Int>(Circuit(rule), :nothing_known, max_period), sighted = List<Individual>()
  for index, clump in clumps {
    _ = trials.add(index, Frame.of(Shape.of(clump) else panic("a part of a Shape fits in one")))
  }

  for verdict in trials.work(to_the_end: true) {
    journey = verdict.journey else continue
    clump = clumps[verdict.tag]
    species = Species.identify(clump, rule, journey.period)
      else panic("what travels in a pen travels in a plain simulation")
    sighted.append(flock.individuals(clump, species))
  }

  flock.individuals(group, whole).filter(one => not sighted.has(one)).map(one => one.species)
}
