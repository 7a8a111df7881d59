// What's left for the quiet core after placement, laid out for the simulation.
import ./machine { Core, Machine, Work }
import ./nanos { Span }
import ./run_queue { JobId }
import ./schedule { Schedule }

// The kinds of kernel work, in order of priority.
pub table Kind | label: Str {
  request      | "request"
  irq          | "irq"
  timer        | "timer"
  worker       | "worker"
  call         | "call"
}

pub data Job { name: Text, kind: Kind, cost: Span }

pub type Action = start(JobId)

pub data Source { schedule: Schedule, action: Action }

pub data Workload {
  jobs: List<Job> = [],  // These are in order of priority.
  sources: List<Source> = [],
}

// `cores` has the core that each chore was placed on.
pub fn Workload.new(machine: Machine, cores: [Core]) -> Workload {
  require cores.size == machine.chores.size

  var load = Workload {}
  for request in machine.requests {
    if request.targets.has(machine.quiet_core) { load.add_plain(request.work, :request) }
  }

  for kind in [Kind.irq, Kind.timer, Kind.worker] {
    for i, chore in machine.chores {
      if cores[i] == machine.quiet_core and kind_of(chore.kind) == kind {
        load.add_plain(chore.work, kind)
      }
    }
  }

  for call in machine.calls { load.add_plain(call, :call) }

  load
}

pub table kind_of(kind: machine.ChoreKind) -> Kind {
  :irq                  => :irq
  :timer or :tick_timer => :timer
  :worker               => :worker
}

fn Workload.add_job(edit self, work: Work, kind: Kind) -> JobId {
  @jobs.push(Job { name: work.name, kind, cost: work.cost })
  @jobs.size - 1
}

fn Workload.add_plain(edit self, work: Work, kind: Kind) {
  job = @add_job(work, kind)
  @sources.push(Source { schedule: work.schedule, action: :start(job) })
}
