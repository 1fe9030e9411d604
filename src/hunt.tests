import ./fate { Fate }
import ./observer { observed, ordinary }
import ./seeds { Seeds }

test "a hunt on all cores adds up to its worlds, each watched with no memory" {
  set_time_limit(120s)
  (list, worlds_per_seed) = each(("1", 1), ("1", 35), ("8,1,2", 1), ("8,1,2", 12))
  seeds = Seeds.parse(list)
  plan = Plan { ..ordinary, seeds, worlds_per_seed, generations: 60, max_period: 8 }
  listed = list.split(',').map(item => item.to_u64() else panic("it's a seed"))
  worlds = listed.flat_map(seed => List.filled_by(worlds_per_seed, index => {
    observed([patch.stirred_world(seed, index)], plan, max_remembered: 0)
  }))

  findings = run(plan)
  expect Set.of(findings.creatures.keys()) == Set.of(worlds.flat_map(one => one.creatures.keys()))
  for species, sightings in findings.creatures {
    expect sightings.worlds == worlds.count(one => one.creatures.has(species))
    expect sightings.individuals
      == worlds.sum(one => one.creatures.get(species)?.individuals else 0)
  }

  for ending in Fate.all {
    expect (findings.fates.get(ending) else 0) == worlds.count(one => one.fates.has(ending))
  }
}
