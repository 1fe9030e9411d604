// fieldguide RULE
//
// Searches a Life-like cellular automaton for traveling patterns, and prints a guide to them.
import cli
import io
import ./collection { Collection }
import ./guide
import ./hunt
import ./plan { Plan, Positive, total_worlds }
import ./rule { Rule }
import ./seeds { Seeds }

// Hunts for traveling patterns under a Life-like rule, and prints a field guide.
// RULE gives the neighbor counts for birth and survival. Conway's Life is B3/S23.
data Options {
  rule: Text,
  worlds: Positive = 2000,      // worlds to stir up from each seed
  generations: Positive = 500,  // how long to watch each world
  seeds: Text = "1",            // a seed, or a list like 5,13,24-26
  max_period: Positive = 200,   // the longest period to look for
  collection: cli.File?,        // RLE patterns to try, and a place to keep the finds
}

Options is cli.Cli {
  rule as "RULE",
  worlds as "-w --worlds",
  generations as "-g --generations",
  seeds as "-s --seed SEEDS",
  max_period as "-p --max-period",
  collection as "-c --collection FILE"
}

fn main() -> u8 {
  claim never uses files except [files.read, collection.add]

  options = cli.read<Options>("fieldguide", reject_repeats: true) catch e { return cli.report(e) }
  seeds = Seeds.parse(options.seeds) catch e {
    return cli.report(cli.invalid("fieldguide", e.message))
  }

  if total_worlds(seeds, options.worlds) is none {
    message: LogLine = "--seed and --worlds come to more than {Int.max_value()} worlds in all"
    return cli.report(cli.invalid("fieldguide", message))
  }

  rule = Rule.parse(options.rule) catch e {
    return cli.report(cli.invalid("fieldguide", e.message))
  }

  if rule.fills_empty_space() {
    Console.print(guide.without_empty_space(rule))
    return 0
  }

  plan = Plan {
    rule,
    seeds,
    worlds_per_seed: options.worlds,
    generations: options.generations,
    max_period: options.max_period,
  }

  if options.collection is some(file) { return hunt_and_collect(plan, file) }
  Console.print(guide.write(plan, hunt.run(plan)))
  0
}

fn hunt_and_collect(plan: Plan, file: cli.File) -> u8 {
  claim before hunt.run(_) { Collection.load returned _ }
  claim if result == 0 { collection.add returned _ }

  kept = Collection.load(file.path(), plan) catch e {
    return io.report(2, "fieldguide: can't read the collection: {e}")
  }

  findings = hunt.run(plan)
  text = guide.write(plan, findings, kept)

  // The finds are saved first, since printing ends the program if nobody is reading.
  collection.add(file.path(), guide.gains(findings, kept), plan) catch e {
    Console.print(text)
    return io.report(1, "fieldguide: can't write the collection: {e}")
  }

  Console.print(text)
  0
}
