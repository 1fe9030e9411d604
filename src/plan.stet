// What a hunt is asked to do, and which worlds that comes to.
import ./rule { Rule }
import ./seeds { Seeds }

pub type Positive = Int where it >= 1, "must be at least 1"

pub data Plan {
  rule: Rule,
  seeds: Seeds,
  worlds_per_seed: Positive,
  generations: Positive,
  max_period: Positive,
}

// Returns none if there would be more worlds in all than one seed may have.
pub fn total_worlds(seeds: Seeds, worlds_per_seed: Positive) -> Positive? {
  Positive.of(seeds.count() * worlds_per_seed)
}

pub fn Plan.worlds(self) -> Positive {
  total_worlds(@seeds, @worlds_per_seed) else panic("too many worlds are refused before a hunt")
}

// A hunt numbers its worlds from 0, one seed after another. Returns a world's seed, and its index
// among that seed's worlds.
pub fn Plan.origin(self, number: Int) -> (u64, Int) {
  (@seeds.at(number / @worlds_per_seed), number % @worlds_per_seed)
}

// No world has two numbers, whatever the list of seeds repeats.
pub proof fn origins_differ(plan: Plan, earlier: Int, later: Int) {
  require 0 <= earlier < later < plan.worlds()

  claim plan.origin(earlier) != plan.origin(later)
}
