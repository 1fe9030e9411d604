// Counts an individual once, though a census may see it both in a clump and in a wide group.
import ./clumps { Reach }
import ./flock { Individual }
import ./pattern { Pattern }
import ./shape { Shape }
import ./species { Species }
import ./trials

// Returns the species of each creature in a traveling wide group that none of its clumps gives.
// They're told apart by their cells, since a clump that flies alone may be part of a wider
// creature, and of the same species as another in the group.
pub fn newcomers(group: Pattern, whole: Species, max_period: Int) -> List<Species> {
  clumps = flock.pieces(group, Reach.clump.max_step)
  outcomes = trials.journeys(clumps, clump => Shape.of(clump), whole.rule, max_period)
  var sighted = List<Individual>()
  for index, outcome in outcomes {
    journey = outcome else continue
    sighted.append(flock.individuals(clumps[index], journey.species(whole.rule)))
  }

  flock.individuals(group, whole).filter(one => not sighted.has(one)).map(one => one.species)
}
