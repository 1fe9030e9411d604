// Shares a hunt's worlds among the cores, and adds up what their observers find.
import cores
import parallel
import ./observer { Findings, Observer }
import ./patch
import ./plan { Plan }

pub fn run(plan: Plan) -> Findings {
  require not plan.rule.fills_empty_space()

  // The findings are sums over worlds, so it doesn't matter which observer gets which.
  finished = parallel.work_through(
    Expedition { plan },
    at_once: cores.count(),
    next: (edit expedition) => expedition.next_job(),
    run: (take job) => job.run(plan),
    finish: (edit expedition, take report) => expedition.file(report),
  )

  finished.findings
}

// Hands out a few worlds at a time, so that the cores finish together even if some are slower.
type Expedition {
  plan: Plan,
  next_world: Int = 0,
  idle: List<Box<Observer>> = [],
  findings: Findings = Findings {},
}

const worlds_per_job = 32

type Job = watch(observer: Box<Observer>?, first: Int, end: Int) | conclude(Box<Observer>)
type Report = idle(Box<Observer>) | concluded(Findings)

fn Expedition.next_job(edit self) -> Job? {
  if @next_world == @plan.worlds() { return :conclude(try @idle.pop()) }
  first = @next_world
  @next_world += min(worlds_per_job, @plan.worlds() - first)
  :watch(@idle.pop(), first, @next_world)
}

fn Job.run(take self, plan: Plan) -> Report {
  match take self {
    :watch(idle, first, end) => {
      var observer = take idle else Box.of(Observer(plan))
      for number in first..end {
        (seed, index) = plan.origin(number)
        observer.watch(patch.stirred_world(seed, index))
      }

      :idle(observer)
    }
    :conclude(idle) => {
      var observer = take idle
      :concluded(observer.findings())
    }
  }
}

fn Expedition.file(edit self, take report: Report) {
  match take report {
    :idle(observer) => @idle.push(observer)
    :concluded(findings) => @findings.add(findings)
  }
}
