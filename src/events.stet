// The jobs that the quiet core can run, and the sources of the events that start them.
import ./holders { Holder, HolderId }
import ./machine { ChoreKind, Hold, Urgency, Work }
import ./nanos { Span, max_time }
import ./run_queue { JobId }
import ./schedule { Schedule }
import ./tick { Reason }
import ./tick_jobs { TickJobs }

// The kinds of kernel work, in order of priority.
pub table Kind | label: Str {
  postponed    | "postponed request"
  request      | "request"
  tick         | "tick"
  irq          | "irq"
  timer        | "timer"
  worker       | "worker"
  call         | "call"
}

pub table kind_of(kind: ChoreKind) -> Kind {
  :irq                  => :irq
  :timer or :tick_timer => :timer
  :worker               => :worker
}

// A job with a `holder` holds the tick for as long as it has work waiting.
pub data Job { name: Text, kind: Kind, cost: Span, holder: HolderId? = none }

// A request that can wait has two jobs, and runs as the first only if it was postponed.
pub data Offer { postponed: JobId, immediate: JobId, merges: Bool }

pub type Action =
  | start(JobId)
  | wake(JobId, HolderId)
  | offer(Offer)
  | call(JobId)       // It's dropped if the job's last run isn't done.
  | toggle(HolderId)  // It takes hold of the tick, or lets go if it has hold.
  | tick(TickJobs)
  | fire_on_tick(JobId, HolderId)  // It holds the tick from the start of the run.

// Of the actions at one instant, the lower phase goes first. So the tick sees every new reason to
// keep running, and a timer holds the tick that fires it.
pub table phase(action: Action) -> Int {
  :start(_) or :wake(_, _) or :offer(_) or :call(_) or :toggle(_) => 0
  :tick(_)            => 1
  :fire_on_tick(_, _) => 2
}

// One thing in a machine's description.
pub spec type Item =
  | chore(Work, ChoreKind)
  | request(Work, Urgency)
  | call(Work)
  | hold(Hold)
  | tick(Span, Span)

// The events of one thing on the quiet core.
pub data Source { schedule: Schedule, action: Action, origin: ProofOnly<Item> }

pub spec fn Source.item(self) -> Item { @origin }

// Why the source may need the tick, if it ever does.
pub spec fn Source.reason(self) -> Reason? {
  match @item() {
    :chore(_, :worker) => :task
    :chore(_, :tick_timer) => :timer
    :hold(hold) => hold.reason
    else => none
  }
}

pub spec fn Source.has_job(self, id: Int) -> Bool {
  match @action {
    :start(job) | :wake(job, _) | :call(job) | :fire_on_tick(job, _) => id == job
    :offer(offer) => id == offer.postponed or id == offer.immediate
    :tick(ticks) => ticks.first <= id < ticks.end()
    :toggle(_) => false
  }
}

// The job that the source starts, unless it's postponed. The tick has several, so it has none here.
pub spec fn Source.job(self) -> JobId? {
  match @action {
    :start(job) | :wake(job, _) | :call(job) | :fire_on_tick(job, _) => job
    :offer(offer) => offer.immediate
    :tick(_) | :toggle(_) => none
  }
}

pub spec fn Source.postponed_job(self) -> JobId? {
  if @action is :offer(offer) { offer.postponed } else { none }
}

pub spec fn Source.holder(self) -> HolderId? {
  match @action {
    :wake(_, holder) | :toggle(holder) | :fire_on_tick(_, holder) => holder
    :start(_) | :offer(_) | :call(_) | :tick(_) => none
  }
}

pub spec fn are_apart(a: Source, b: Source) -> Bool {
  (a.job() is none or a.job() != b.job())
    and (a.postponed_job() is none or a.postponed_job() != b.postponed_job())
    and (a.holder() is none or a.holder() != b.holder())
    and not (a.action is :tick(_) and b.action is :tick(_))
}

// Whether the source's jobs and its holder exist, and are of the kinds that its action expects.
pub spec fn Source.fits(self, jobs: [Job], holders: [Holder], tick_period: Span) -> Bool {
  match @action {
    :start(id) =>
      id < jobs.size and jobs[id].kind is :request | :irq | :timer and jobs[id].holder is none
    :wake(id, holder) => is_job(jobs, id, :worker, holder) and is_holder(holders, holder, false)
    :offer(offer) => is_job(jobs, offer.postponed, :postponed, none)
      and is_job(jobs, offer.immediate, :request, none)
      and jobs[offer.postponed].cost == jobs[offer.immediate].cost
    :call(id) => is_job(jobs, id, :call, none)
    :toggle(holder) => is_holder(holders, holder, false)
    :tick(ticks) => @schedule == Schedule { period: tick_period }
      and ticks.end() <= jobs.size
      and every id in ticks.first..ticks.end() { is_job(jobs, id, :tick, none) }
    :fire_on_tick(id, holder) => is_job(jobs, id, :timer, none) and is_holder(holders, holder, true)
  }
}

spec fn is_job(jobs: [Job], id: Int, kind: Kind, holder: HolderId?) -> Bool {
  0 <= id < jobs.size and jobs[id].kind == kind and jobs[id].holder == holder
}

spec fn is_holder(holders: [Holder], id: Int, is_holding: Bool) -> Bool {
  0 <= id < holders.size and (holders[id].since is not none) == is_holding
}

// Whether the source does just what its item describes, under the item's name.
pub spec fn Source.stands_for_item(self, jobs: [Job], holders: [Holder]) -> Bool {
  match (@item(), @action) {
    (:chore(work, kind), :start(job)) =>
      kind is :irq | :timer and @does(work, jobs, job, kind_of(kind))
    (:chore(work, kind), :wake(job, holder)) => kind == :worker
      and @does(work, jobs, job, :worker)
      and is_named(holders, holder, work.name, :task)
    (:chore(work, kind), :fire_on_tick(job, holder)) => kind == :tick_timer
      and @does(work, jobs, job, :timer)
      and is_named(holders, holder, work.name, :timer)
    (:request(work, urgency), :start(job)) =>
      urgency == :at_once and @does(work, jobs, job, :request)

    // Only a request that can wait has a postponed job.
    (:request(work, urgency), :offer(offer)) => urgency
        == (if offer.merges { Urgency.merges } else { :can_wait })
      and @does(work, jobs, offer.postponed, :postponed)
      and @does(work, jobs, offer.immediate, :request)
    (:call(call), :call(job)) => @does(call, jobs, job, :call)
    (:hold(hold), :toggle(holder)) =>
      @is_due_at_ends_of(hold) and is_named(holders, holder, hold.name, hold.reason)
    (:tick(period, cost), :tick(ticks)) => @schedule.period == period
      and ticks.end() <= jobs.size
      and every id in ticks.first..ticks.end() { jobs[id].cost == cost }
    else => false
  }
}

spec fn Source.does(self, work: Work, jobs: [Job], id: JobId, kind: Kind) -> Bool {
  @schedule == work.schedule
    and id < jobs.size
    and jobs[id].name == work.name
    and jobs[id].cost == work.cost
    and jobs[id].kind == kind
}

// Whether the source comes due just when the hold begins and when it ends.
pub spec fn Source.is_due_at_ends_of(self, hold: Hold) -> Bool {
  every time in 0..=max_time {
    @schedule.is_due(time) == (time == hold.from or hold.until == time)
  }
}

spec fn is_named(holders: [Holder], id: HolderId, name: Text, reason: Reason) -> Bool {
  id < holders.size and holders[id].name == name and holders[id].reason == reason
}
