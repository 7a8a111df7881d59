// The jobs that the quiet core can run, and the sources of the events that start them.
import ./holders { HolderId }
import ./machine { ChoreKind }
import ./nanos { Span, Time }
import ./run_queue { JobId }
import ./schedule { Schedule }

// The kinds of kernel work, in order of priority.
pub table Kind | label: Str {
  postponed    | "postponed request"
  request      | "request"
  tick         | "tick"
  irq          | "irq"
  timer        | "timer"
  worker       | "worker"
  call         | "call"
}

pub table kind_of(kind: ChoreKind) -> Kind {
  :irq                  => :irq
  :timer or :tick_timer => :timer
  :worker               => :worker
}

// A job with a `holder` holds the tick for as long as it has work waiting.
pub data Job { name: Text, kind: Kind, cost: Span, holder: HolderId? = none }

// A request that can wait has two jobs, and runs as the first only if it was postponed.
pub data Offer { postponed: JobId, immediate: JobId, merges: Bool }

pub type Action =
  | start(JobId)
  | wake(JobId, HolderId)
  | offer(Offer)
  | hold(HolderId)  // It comes due at `first` to take hold, and again at `until` to let go.
  | tick
  | fire_on_tick(JobId, HolderId)  // It holds the tick from the start of the run.

// Of the actions at one instant, the lower phase goes first. So the tick sees every new reason to
// keep running, and a timer holds the tick that fires it.
pub table phase(action: Action) -> Int {
  :start(_) or :wake(_, _) or :offer(_) or :hold(_) => 0
  :tick               => 1
  :fire_on_tick(_, _) => 2
}

// The events of one thing on the quiet core. No two sources share a job or a holder.
pub data Source { schedule: Schedule, action: Action }

// Returns when the source next comes due after it did at `due`, or none if that was the last time.
pub fn Source.after(self, due: Time) -> Int? {
  if @action is :hold(_) and due == @schedule.first { return @schedule.until }
  @schedule.after(due)
}
