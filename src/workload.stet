// What's left for the quiet core after placement, laid out for the simulation.
import ./events { Action, Job, Kind, Offer, Source, kind_of, phase }
import ./holders { HolderId, Holders }
import ./machine { Chore, Core, Hold, Machine, Request, Work }
import ./nanos { Span }
import ./run_queue { JobId }
import ./schedule { Schedule }
import ./tick

pub type Workload {
  pub readonly duration: Span,
  pub readonly tick_period: Span,
  pub readonly jobs: List<Job> = [],        // These are in order of priority.
  pub readonly sources: List<Source> = [],  // These are in order of phase.
  pub readonly holders: Holders = Holders(),
  pub readonly postponed_count: Size = 0,  // This many jobs, at the start, are postponed requests.
  pub readonly tick_source: Size = 0,
  first_tick_job: JobId = 0,
}

// `cores` has the core that each chore was placed on.
pub fn Workload.new(machine: Machine, cores: [Core]) -> Workload {
  require cores.size == machine.chores.size

  var load = Workload { duration: machine.duration, tick_period: machine.tick_period }
  load.add_requests(machine.requests.filter(request => request.targets.has(machine.quiet_core)))
  load.add_tick(machine.tick_cost)
  for kind in [Kind.irq, Kind.timer, Kind.worker] {
    for i, chore in machine.chores {
      if cores[i] == machine.quiet_core and kind_of(chore.kind) == kind { load.add_chore(chore) }
    }
  }

  for call in machine.calls { load.add_plain(call, :call) }
  for hold in machine.holds { load.add_hold(hold) }

  load.sources.sort_by_int(source => phase(source.action))
  load.tick_source = load.sources.count(source => phase(source.action) < phase(:tick))
  load
}

// Returns the job for a tick that runs for the reasons in `mask`.
pub fn Workload.tick_job(self, mask: tick.Mask) -> JobId {
  require mask != 0

  @first_tick_job + mask - 1
}

fn Workload.add_requests(edit self, requests: [Request]) {
  postponed_jobs: List<JobId?> = requests.map(request => {
    if request.urgency == :at_once { none } else { @add_job(request.work, :postponed) }
  })

  @postponed_count = @jobs.size

  for i, request in requests {
    immediate = @add_job(request.work, :request)
    action: Action = match postponed_jobs[i] {
      none => :start(immediate)
      some(postponed) => :offer(Offer { postponed, immediate, merges: request.urgency == :merges })
    }

    @add_source(request.work.schedule, action)
  }
}

// Each mix of reasons gets a job of its own, so that a tick's time is charged to its cause.
fn Workload.add_tick(edit self, cost: Span) {
  @first_tick_job = @jobs.size
  for mask in 1..tick.mask_count {
    @jobs.push(Job { name: "tick for {tick.mask_text(u8(mask))}", kind: :tick, cost })
  }

  @add_source(Schedule { period: @tick_period }, :tick)
}

fn Workload.add_chore(edit self, chore: Chore) {
  work = chore.work
  match chore.kind {
    :irq | :timer => @add_plain(work, kind_of(chore.kind))
    :worker => {
      holder = @holders.add(work.name, :task)
      @add_source(work.schedule, :wake(@add_job(work, :worker, holder), holder))
    }
    :tick_timer => {
      holder = @holders.add(work.name, :timer)
      @holders.hold(holder, 0)
      @add_source(work.schedule, :fire_on_tick(@add_job(work, :timer), holder))
    }
  }
}

fn Workload.add_hold(edit self, hold: Hold) {
  holder = @holders.add(hold.name, hold.reason)
  @add_source(Schedule { first: hold.from, until: hold.until }, :hold(holder))
}

fn Workload.add_plain(edit self, work: Work, kind: Kind) {
  @add_source(work.schedule, :start(@add_job(work, kind)))
}

fn Workload.add_job(edit self, work: Work, kind: Kind, holder: HolderId? = none) -> JobId {
  @jobs.push(Job { name: work.name, kind, cost: work.cost, holder })
  @jobs.size - 1
}

fn Workload.add_source(edit self, schedule: Schedule, action: Action) {
  @sources.push(Source { schedule, action })
}
