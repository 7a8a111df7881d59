// What's left for the quiet core after placement, laid out for the simulation.
import ./events { Action, Item, Job, Kind, Offer, Source, are_apart, kind_of, phase }
import ./holders { HolderId, Holders }
import ./machine { Chore, ControlLoop, Core, Hold, Machine, Request, Work }
import ./nanos { Span, Time }
import ./run_queue { JobId }
import ./schedule { Schedule }
import ./shield
import ./tick
import ./tick_jobs { TickJobs }

// The loop as a run has it. The shield is kept here, since it needs the loop's windows.
pub data PlannedLoop { control_loop: ControlLoop, has_shield: Bool }

pub type Workload {
  pub readonly duration: Span,
  pub readonly tick_period: Span,
  pub readonly planned_loop: PlannedLoop?,
  pub readonly jobs: List<Job> = [],        // These are in order of priority.
  pub readonly sources: List<Source> = [],  // These are in order of phase.
  pub readonly holders: Holders = Holders(),
  pub readonly postponed_count: Size = 0,  // This many jobs, at the start, are postponed requests.
  pub readonly tick_source: Size = 0,
  offer_count: Size = 0,  // This many of the postponed jobs have a source so far.
}
  claim @offer_count <= @postponed_count <= @jobs.size
  claim every id, job in @jobs { (job.kind == :postponed) == (id < @postponed_count) }
  claim every id in 0..@jobs.size {
    every earlier in 0..id { Int(@jobs[earlier].kind) <= Int(@jobs[id].kind) }
  }
  claim every source in @sources {
    source.fits(@jobs, @holders.all, @tick_period) and source.stands_for_item(@jobs, @holders.all)
  }
  claim every source in @sources {
    if source.action is :offer(offer) { offer.postponed < @offer_count }
  }

  // Each job and each holder belongs to exactly one source.
  claim every a in 0..@sources.size {
    every b in 0..@sources.size { a == b or are_apart(@sources[a], @sources[b]) }
  }

  claim every job in 0..@jobs.size {
    @offer_count <= job < @postponed_count or any source in @sources { source.has_job(job) }
  }

  claim every holder in 0..@holders.all.size {
    any source in @sources { source.holder() == holder }
  }

pub fn Workload.has_shield(self) -> Bool { @planned_loop is some(planned) and planned.has_shield }

// Whether the workload is ready to simulate.
pub spec fn Workload.is_complete(self) -> Bool {
  @offer_count == @postponed_count
    and @tick_source < @sources.size
    and every i, source in @sources {
      phase(source.action) == if i < @tick_source { 0 } else if i == @tick_source { 1 } else { 2 }
    }
}

// Whether it has all that's on the quiet core, with nothing made up or repeated.
pub spec fn Workload.is_for(self, machine: Machine, cores: [Core]) -> Bool {
  @is_complete()
    and @duration == machine.duration
    and @tick_period == machine.tick_period
    and @planned_loop?.control_loop == machine.control_loop
    and is_permutation(@items(), quiet_items(machine, cores))
}

// What the sources stand for.
pub spec fn Workload.items(self) -> [Item] { @sources.map(source => source.item()) }

// All that can take the quiet core or need its tick, if the chores are on `cores`.
pub spec fn quiet_items(machine: Machine, cores: [Core]) -> [Item] {
  machine.requests
      .filter(request => request.targets.has(machine.quiet_core))
      .map(request => Item.request(request.work, request.urgency))
    + [Item.tick(machine.tick_period, machine.tick_cost)]
    + quiet_chores(machine, cores, machine.chores.size)
      .map(chore => Item.chore(chore.work, chore.kind))
    + machine.calls.map(call => Item.call(call))
    + machine.holds.map(hold => Item.hold(hold))
}

// Those of the first `count` chores that are on the quiet core.
pub spec fn quiet_chores(machine: Machine, cores: [Core], count: Int) -> [Chore] {
  if count <= 0 or count > machine.chores.size { return [] }
  earlier = quiet_chores(machine, cores, count - 1)
  if cores.get(count - 1) == machine.quiet_core {
    earlier + [machine.chores[count - 1]]
  } else {
    earlier
  }
}

// `cores` has the core that each chore was placed on.
pub fn Workload.new(machine: Machine, cores: [Core], has_shield: Bool = false) -> Workload {
  require cores.size == machine.chores.size
  proved require if has_shield { machine.control_loop is not none }
  claim result.is_for(machine, cores) and result.has_shield() == has_shield

  requests = machine.requests.filter(request => request.targets.has(machine.quiet_core))
  planned_loop = machine.control_loop.map(control_loop => PlannedLoop { control_loop, has_shield })
  var workload = with_requests(machine, planned_loop, requests)
  workload.add_tick(machine.tick_cost)

  spec before_chores = workload.items()
  chores = chores_by_priority(machine, cores)
  for done, chore in chores {
    invariant workload.items()
      == before_chores + chores[..done].map(each => Item.chore(each.work, each.kind))
    invariant workload.can_add(if done < chores.size { kind_of(chores[done].kind) } else { :call })

    workload.add_chore(chore)
  }

  spec before_calls = workload.items()
  for done, call in machine.calls {
    invariant workload.items() == before_calls + machine.calls[..done].map(each => Item.call(each))

    workload.add_call(call)
  }

  spec before_holds = workload.items()
  for done, hold in machine.holds {
    invariant workload.items() == before_holds + machine.holds[..done].map(each => Item.hold(each))

    workload.add_hold(hold)
  }

  spec left = quiet_chores(machine, cores, machine.chores.size)
  proof permutation_map(chores, left, each => Item.chore(each.work, each.kind))
  prove is_permutation(
    before_calls,
    before_chores + left.map(each => Item.chore(each.work, each.kind)),
  )
  prove workload.items()
    == before_calls
      + machine.calls.map(call => Item.call(call))
      + machine.holds.map(hold => Item.hold(hold))
  prove is_permutation(workload.items(), quiet_items(machine, cores))
  spec unsorted = workload.items()
  workload.sort_sources()
  proof permutation_transitive(workload.items(), unsorted, quiet_items(machine, cores))
  workload
}

fn chores_by_priority(machine: Machine, cores: [Core]) -> List<Chore> {
  require cores.size == machine.chores.size
  claim is_permutation(result, quiet_chores(machine, cores, machine.chores.size))
  claim every i in 1..result.size {
    Int(kind_of(result[i - 1].kind)) <= Int(kind_of(result[i].kind))
  }

  var chores = List<Chore>()
  for i, chore in machine.chores {
    if cores[i] == machine.quiet_core { chores.push(chore) }
  }

  chores.sort_by_int(chore => Int(kind_of(chore.kind)))
  chores
}

// Whether a job of this kind can go last, without upsetting the order of priority.
spec fn Workload.can_add(self, kind: Kind) -> Bool {
  every job in @jobs { Int(job.kind) <= Int(kind) }
}

spec fn Workload.has_added(self, before: Workload, item: Item) -> Bool {
  @items() == before.items() + [item]
    and (@duration, @tick_period, @planned_loop, @postponed_count)
      == (before.duration, before.tick_period, before.planned_loop, before.postponed_count)
}

fn can_wait(request: Request) -> Bool { request.urgency != :at_once }

// Returns a workload that has just this loop and these requests.
fn with_requests(machine: Machine, planned_loop: PlannedLoop?, requests: [Request]) -> Workload {
  claim result.duration == machine.duration and result.tick_period == machine.tick_period
  claim result.planned_loop == planned_loop
  claim result.items() == requests.map(request => Item.request(request.work, request.urgency))
  claim result.offer_count == result.postponed_count and result.can_add(:request)

  jobs: List<Job> = requests.filter_map(request => if can_wait(request) {
    job_for(request.work, :postponed)
  } else {
    none
  })

  spec postponed = requests.filter(can_wait).map(request => job_for(request.work, :postponed))
  prove jobs == postponed
  var workload = Workload {
    duration: machine.duration,
    tick_period: machine.tick_period,
    planned_loop,
    postponed_count: jobs.size,
    jobs,
  }

  for done, request in requests {
    invariant workload.items()
      == requests[..done].map(each => Item.request(each.work, each.urgency))
    invariant workload.offer_count == requests[..done].count(can_wait)
      and workload.can_add(:request)
    invariant workload.postponed_count == postponed.size and postponed.is_prefix_of(workload.jobs)

    prove requests[..done + 1].filter(can_wait).is_prefix_of(requests.filter(can_wait))
    workload.add_request(request)
  }

  workload
}

fn job_for(work: Work, kind: Kind, holder: HolderId? = none) -> Job {
  Job { name: work.name, kind, cost: work.cost, holder }
}

fn Workload.add_request(edit self, request: Request) {
  proved require @can_add(:request)
  proved require if can_wait(request) {
    @offer_count < @postponed_count and @jobs[@offer_count] == job_for(request.work, :postponed)
  }

  claim @has_added(old self, :request(request.work, request.urgency))
    and @can_add(:request)
    and (old @jobs).is_prefix_of(@jobs)
  claim @offer_count == old @offer_count + Int(can_wait(request))

  immediate = @jobs.size
  @jobs.push(job_for(request.work, :request))
  offer = Offer { postponed: @offer_count, immediate, merges: request.urgency == :merges }
  if can_wait(request) { @offer_count += 1 }
  @sources.push(Source {
    schedule: request.work.schedule,
    action: if can_wait(request) { :offer(offer) } else { :start(immediate) },
    origin: proof_only(:request(request.work, request.urgency)),
  })
}

fn Workload.add_tick(edit self, cost: Span) {
  proved require @can_add(:request)
  claim @has_added(old self, :tick(@tick_period, cost))
    and @can_add(:tick)
    and @offer_count == old @offer_count

  prove every source in @sources {
    if source.action is :tick(ticks) { @jobs[ticks.first].kind == :tick }
  }

  ticks = TickJobs { first: @jobs.size }
  @jobs.append(tick_jobs.names().map(name => Job { name, kind: :tick, cost }))
  @sources.push(Source {
    schedule: Schedule { period: @tick_period },
    action: :tick(ticks),
    origin: proof_only(:tick(@tick_period, cost)),
  })
}

fn Workload.add_chore(edit self, chore: Chore) {
  proved require @can_add(kind_of(chore.kind))
  claim @has_added(old self, :chore(chore.work, chore.kind))
    and @can_add(kind_of(chore.kind))
    and @offer_count == old @offer_count

  work = chore.work
  job = @jobs.size
  action: Action = match chore.kind {
    :irq | :timer => :start(job)
    :worker => :wake(job, @holders.add(work.name, :task))
    :tick_timer => {
      holder = @holders.add(work.name, :timer)
      @holders.hold(holder, 0)
      :fire_on_tick(job, holder)
    }
  }

  @jobs.push(
    job_for(work, kind_of(chore.kind), if action is :wake(_, holder) { holder } else { none })
  )
  @sources.push(Source {
    schedule: work.schedule,
    action,
    origin: proof_only(:chore(chore.work, chore.kind)),
  })
}

fn Workload.add_call(edit self, call: Work) {
  claim @has_added(old self, :call(call)) and @offer_count == old @offer_count

  @sources.push(Source {
    schedule: call.schedule,
    action: :call(@jobs.size),
    origin: proof_only(:call(call)),
  })

  @jobs.push(job_for(call, :call))
}

fn Workload.add_hold(edit self, hold: Hold) {
  claim @has_added(old self, :hold(hold)) and @offer_count == old @offer_count

  holder = @holders.add(hold.name, hold.reason)
  @sources.push(Source {
    schedule: hold.changes(),
    action: :toggle(holder),
    origin: proof_only(:hold(hold)),
  })
}

fn Workload.sort_sources(edit self) {
  proved require @offer_count == @postponed_count
    and any source in @sources { source.action is :tick(_) }
  claim @is_complete() and is_permutation(@items(), (old self).items())
  claim @duration == old @duration and @tick_period == old @tick_period

  @sources.sort_by_int(source => phase(source.action))
  @tick_source =
    @sources.find_where(source => source.action is :tick(_)) else panic("there's no tick")
}

// Whether the shield skips a tick that comes due at `now`, and is held for the reasons in `mask`.
pub fn Workload.skips_tick(self, mask: tick.Mask, now: Time) -> Bool {
  planned = @planned_loop else return false
  planned.has_shield and shield.skips(planned.control_loop, mask, now)
}

// Returns the job for a tick that runs for the reasons in `mask`.
pub fn Workload.tick_job(self, mask: tick.Mask) -> JobId {
  require mask != 0

  :tick(ticks) = @sources[@tick_source].action else panic("the sources are out of order")
  ticks.job_for(mask)
}
