// Runs the quiet core from one event to the next, so that quiet time costs nothing to simulate.
import ./ledger { Ledger }
import ./machine { Machine }
import ./nanos { Span, Time }
import ./run_queue { JobId, RunQueue }
import ./workload { Workload }

// A stretch of time that the loop lost to one job.
pub data Loss { interruption: Int, start: Time, length: Span, job: JobId }

// The next time that a source comes due.
data Alarm { time: Time, source: Size }

fn rings_before(a: Alarm, b: Alarm) -> Bool {
  a.time < b.time or (a.time == b.time and a.source < b.source)
}

pub type Run {
  pub readonly ledger: Ledger,
  pub readonly queue: RunQueue,
  end: Span,
  alarms: Heap<Alarm> = Heap(),
}

// Simulates the whole run, and passes each loss to `on_loss` as it happens.
pub fn simulate<E>(machine: Machine, load: Workload, on_loss: fn(Loss) fails E) -> Run {
  var run = Run {
    ledger: Ledger(load.jobs.size),
    queue: RunQueue(0, load.jobs.size),
    end: machine.duration,
  }

  for source, each in load.sources { run.set_alarm(source, each.schedule.first) }

  while run.ledger.now < machine.duration {
    run.ring_alarms(load)
    run.advance(load, on_loss)
  }

  run
}

fn Run.set_alarm(edit self, source: Size, time: Int) {
  if time < @end { @alarms.push(Alarm { time, source }, rings_before) }
}

// Handles all that comes due at this instant.
fn Run.ring_alarms(edit self, load: Workload) {
  now = @ledger.now
  while @alarms.peek() is some(first) and first.time == now {
    index = first.source
    source = load.sources[index]
    if source.schedule.after(now) is some(time) and time < @end {
      @alarms.replace_first(Alarm { time, source: index }, rings_before)
    } else {
      @alarms.pop(rings_before)
    }

    match source.action {
      :start(job) => @queue.add(job, load.jobs[job].cost)
    }
  }
}

// Runs whatever has the core, until it finishes or the next alarm rings.
fn Run.advance<E>(edit self, load: Workload, on_loss: fn(Loss) fails E) {
  start = @ledger.now
  until_alarm = (@alarms.peek()?.time else @end) - start
  job = @queue.running() else return @ledger.run_loop(until_alarm)
  length = min(until_alarm, @queue.backlog[job])
  _ = @queue.run(job, length)
  if load.jobs[job].kind == :call {
    @ledger.run_loop(length)
  } else {
    @ledger.charge(job, length)
    on_loss(Loss { interruption: @ledger.interruption_count, start, length, job })
  }
}
