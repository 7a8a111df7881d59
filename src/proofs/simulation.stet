// What stays true as a run goes on, and the lemmas that show it.
part of simulation

// All that a run knows about one source.
spec data Progress { alarm: Alarm?, lost: Int, waiting: Int, postponed: Int, is_holding: Bool }

spec fn Run.progress(self, workload: Workload, index: Int) -> Progress {
  require @fits(workload), 0 <= index < workload.sources.size

  source = workload.sources[index]
  Progress {
    alarm: @alarms.pending[index],
    lost: @lost_to(source),
    waiting: time_of(@queue.backlog, source.job()),
    postponed: time_of(@queue.backlog, source.postponed_job()),
    is_holding: source.holder() is some(id)
      and id < @holders.all.size
      and @holders.all[id].since is not none,
  }
}

spec fn Run.fits(self, workload: Workload) -> Bool {
  workload.is_complete()
    and @ledger.lost_to.size == workload.jobs.size
    and @queue.backlog.size == workload.jobs.size
    and @queue.postponed_count == workload.postponed_count
    and @holders.all.size == workload.holders.all.size
    and @alarms.pending.size == workload.sources.size
    and every id, holder in @holders.all { holder.reason == workload.holders.all[id].reason }
}

// Whether `alarm` is for the first time that the source comes due at or after `start`.
spec fn is_next(workload: Workload, source: Source, alarm: Alarm?, start: Int) -> Bool {
  due = source.schedule.next_from(start) else return alarm is none
  is_alarm_for(workload, source, alarm, due)
}

spec fn is_alarm_for(workload: Workload, source: Source, alarm: Alarm?, due: Int) -> Bool {
  each = alarm else return due >= cutoff(workload, source, workload.duration)
  each.due == due
    and each.time < workload.duration
    and cutoff(workload, source, each.time) <= due < cutoff(workload, source, each.time + 1)
}

spec fn is_accounted(
  workload: Workload,
  source: Source,
  lost: Int,
  waiting: Int,
  end: Int,
) -> Bool {
  id = source.job() else return true
  job = workload.jobs.get(id) else return false
  due = source.schedule.times_before(end) * job.cost
  if job.kind == :call { return lost == 0 and waiting <= job.cost }
  if source.action is :offer(offer) and offer.merges { return lost + waiting <= due }
  lost + waiting == due
}

// What the source had due before this has been started, once the run has got to `time`.
spec fn cutoff(workload: Workload, source: Source, time: Int) -> Int {
  if source.action is :fire_on_tick(_, _) {
    after_last_beat(workload.tick_period, time)
  } else {
    time
  }
}

// Whether the source has handled all that came due before `start`, and nothing since.
spec fn is_at(workload: Workload, source: Source, progress: Progress, start: Int) -> Bool {
  opaque

  is_next(workload, source, progress.alarm, start)
    and is_accounted(workload, source, progress.lost, progress.waiting + progress.postponed, start)
    and progress.is_holding == should_hold(source, progress.waiting, start)
}

spec fn should_hold(source: Source, waiting: Int, start: Int) -> Bool {
  match source.action {
    :wake(_, _) => waiting > 0
    :toggle(_) => source.schedule.times_before(start) % 2 == 1
    :fire_on_tick(_, _) => source.schedule.next_from(start) is not none
    :start(_) | :offer(_) | :call(_) | :tick(_) => false
  }
}

// Whether the source has handled each event before `time`, and no other.
spec fn Run.has_reached(self, workload: Workload, index: Int, time: Int) -> Bool {
  require @fits(workload), 0 <= index < workload.sources.size

  source = workload.sources[index]
  is_at(workload, source, @progress(workload, index), cutoff(workload, source, time))
}

spec fn Run.has_tick_from(self, workload: Workload, time: Int) -> Bool {
  require @fits(workload)

  alarm = @alarms.pending[workload.tick_source]
  if @has_tick_alarm {
    is_next(workload, workload.sources[workload.tick_source], alarm, time)
  } else {
    alarm is none
  }
}

spec fn Run.has_alarms_from(self, time: Int) -> Bool {
  every each in @alarms.pending {
    if each is some(alarm) { alarm.time >= time }
  }
}

// Whether the run has handled each event before `time`, and no other.
spec fn Run.is_at(self, workload: Workload, time: Int) -> Bool {
  @fits(workload) and @has_tick_from(workload, time) and every index in 0..workload.sources.size {
    index == workload.tick_source or @has_reached(workload, index, time)
  }
}

// Whether the sources other than `index` are as they were.
spec fn Run.has_same_progress_except(self, before: Run, workload: Workload, index: Int) -> Bool {
  @fits(workload) and before.fits(workload) and every other in 0..workload.sources.size {
    other == index or @progress(workload, other) == before.progress(workload, other)
  }
}

// Whether the sources from `first` up to `end` are as they were.
spec fn Run.has_same_progress_between(
  self,
  before: Run,
  workload: Workload,
  first: Int,
  end: Int,
) -> Bool {
  require @fits(workload), before.fits(workload), 0 <= first, end <= workload.sources.size

  every index in first..end {
    @progress(workload, index) == before.progress(workload, index)
  }
}

spec fn Run.have_reached(self, workload: Workload, first: Int, end: Int, time: Int) -> Bool {
  require @fits(workload), 0 <= first, end <= workload.sources.size

  every index in first..end { @has_reached(workload, index, time) }
}

spec fn Run.are_ringing_or_done(self, workload: Workload, first: Int, end: Int, now: Int) -> Bool {
  require @fits(workload), 0 <= first, end <= workload.sources.size

  every index in first..end {
    is_ringing_or_done(workload, workload.sources[index], @progress(workload, index), now)
  }
}

// Whether the source is either about to ring at `now`, or done with that instant. A timer rings
// once for each time that it has expired since the last tick.
spec fn is_ringing_or_done(
  workload: Workload,
  source: Source,
  progress: Progress,
  now: Int,
) -> Bool {
  if progress.alarm is some(alarm) and alarm.time <= now {
    alarm.time == now
      and is_at(workload, source, progress, alarm.due)
      and cutoff(workload, source, now) <= alarm.due < cutoff(workload, source, now + 1)
  } else {
    is_at(workload, source, progress, cutoff(workload, source, now + 1))
  }
}

// No alarm is set for a time that its source has passed.
proof fn alarm_is_ahead(workload: Workload, source: Source, progress: Progress, time: Int) {
  require time >= 0, is_at(workload, source, progress, cutoff(workload, source, time))
  claim if progress.alarm is some(alarm) { time <= alarm.time < workload.duration }
}

// Nothing happens to a source until its alarm rings.
proof fn wait_until(workload: Workload, source: Source, progress: Progress, start: Int, time: Int) {
  require 0 <= time <= workload.duration, start <= cutoff(workload, source, time)
  require is_at(workload, source, progress, start)
  require if progress.alarm is some(alarm) { time <= alarm.time }
  claim is_at(workload, source, progress, cutoff(workload, source, time))

  skip_gap(source.schedule, start, cutoff(workload, source, time))
}

proof fn wait_until_due(workload: Workload, source: Source, progress: Progress, start: Int) {
  require is_at(workload, source, progress, start)
  claim if progress.alarm is some(alarm) { is_at(workload, source, progress, alarm.due) }
}

proof fn settle(workload: Workload, source: Source, progress: Progress, start: Int, now: Int) {
  require 0 <= now < workload.duration,
    cutoff(workload, source, now) <= start <= cutoff(workload, source, now + 1)
  require is_at(workload, source, progress, start)
  claim is_ringing_or_done(workload, source, progress, now)

  wait_until_due(workload, source, progress, start)
  if progress.alarm?.time != now { wait_until(workload, source, progress, start, now + 1) }
}

// Whether none of the first `count` sources has an alarm left at `now`.
spec fn Run.is_past(self, count: Int, now: Int) -> Bool {
  every index, each in @alarms.pending {
    if index < count and each is some(alarm) { alarm.time > now }
  }
}

proof fn Run.alarms_are_ahead(self, workload: Workload, time: Int) {
  require time >= 0, @is_at(workload, time)
  claim every each in @alarms.pending {
    if each is some(alarm) { time <= alarm.time < workload.duration }
  }

  prove every index, each in @alarms.pending {
    if each is some(alarm) { time <= alarm.time < workload.duration }
  } by {
    if index != workload.tick_source {
      alarm_is_ahead(workload, workload.sources[index], @progress(workload, index), time)
    }
  }
}

proof fn Run.wait_for_alarm(self, workload: Workload, start: Int, end: Int) {
  require 0 <= start <= end <= workload.duration, @is_at(workload, start), @has_alarms_from(end)
  claim @is_at(workload, end)

  prove every index, source in workload.sources {
    index == workload.tick_source or @has_reached(workload, index, end)
  } by {
    if index != workload.tick_source {
      wait_until(workload, source, @progress(workload, index), cutoff(workload, source, start), end)
    }
  }
}

// The tick comes due at each multiple of its period.
proof fn beats(workload: Workload, time: Time) {
  require workload.is_complete()

  spec source = workload.sources[workload.tick_source]
  claim source.schedule.next_from(time) == time.round_up(workload.tick_period)
  claim source.schedule.next_from(time) == time
    or source.schedule.next_from(time + 1) == source.schedule.next_from(time)
}

// Whether the tick has an alarm, unless nothing holds it.
spec fn Run.keeps_tick(self) -> Bool {
  @has_tick_alarm or every holder in @holders.all { holder.since is none }
}

spec fn Run.has_same_ticks(self, before: Run, workload: Workload) -> Bool {
  @skipped_ticks == before.skipped_ticks and every id, job in workload.jobs {
    if job.kind == :tick { @work(id) == before.work(id) }
  }
}

// Whether the run has handled each event at `time` that goes before the tick, and no later one.
spec fn Run.is_before_tick(self, workload: Workload, time: Int) -> Bool {
  @fits(workload)
    and @have_reached(workload, 0, workload.tick_source, time + 1)
    and @have_reached(workload, workload.tick_source + 1, workload.sources.size, time)
}

// A hold's source has toggled once if the hold has begun, and twice if it has ended.
proof fn count_toggles(source: Source, hold: Hold, end: Int) {
  require source.is_due_at_ends_of(hold), end <= max_time + 1
  claim source.schedule.times_before(end) == Int(hold.from < end) + Int((hold.until else end) < end)

  if end > 0 { count_toggles(source, hold, end - 1) }
}

// At a beat, a source holds the tick exactly when it needs it.
proof fn Run.holding_is_need(self, workload: Workload, index: Int, time: Int) {
  require @is_before_tick(workload, time), 0 <= index < workload.sources.size
  require 0 <= time < workload.duration and time % workload.tick_period == 0

  spec source = workload.sources[index]
  claim @progress(workload, index).is_holding == needs_tick(workload, @ledger.lost_to, source, time)

  prove time == 0 or after_last_beat(workload.tick_period, time) == time - workload.tick_period + 1
  if source.item() is :hold(hold) { count_toggles(source, hold, time + 1) }
  if index < workload.tick_source { prove @has_reached(workload, index, time + 1) }
  if index > workload.tick_source { prove @has_reached(workload, index, time) }
}

proof fn Run.bit_is_need(self, workload: Workload, reason: Reason, time: Int) {
  require @is_before_tick(workload, time),
    0 <= time < workload.duration and time % workload.tick_period == 0
  claim ((@holders.needs.mask & reason.bit) != 0)
    == needs_tick_for(workload, @ledger.lost_to, reason, time)

  @holders.mask_has_reason(reason)
  prove every index, source in workload.sources {
    @progress(workload, index).is_holding == needs_tick(workload, @ledger.lost_to, source, time)
  } by {
    @holding_is_need(workload, index, time)
  }

  prove every source in workload.sources {
    if source.holder() is some(id) {
      id < @holders.all.size and source.reason() == @holders.all[id].reason
    }
  }
}

proof fn Run.mask_is_need(self, workload: Workload, time: Int) {
  require @is_before_tick(workload, time),
    0 <= time < workload.duration and time % workload.tick_period == 0
  claim @holders.needs.mask == needed_mask(workload, @ledger.lost_to, time)

  @bit_is_need(workload, :task, time)
  @bit_is_need(workload, :timer, time)
  @bit_is_need(workload, :profiler, time)
  @bit_is_need(workload, :clock, time)
}

// If a beat comes before the next alarm, the tick has stopped, and so nothing needs it.
proof fn Run.tickless_beat_is_unneeded(self, workload: Workload, start: Int, time: Int) {
  require 0 <= start <= time < workload.duration, time % workload.tick_period == 0
  require @is_at(workload, start), @has_alarms_from(time + 1), @keeps_tick()
  claim needed_mask(workload, @ledger.lost_to, time) == 0

  next_is_earliest(workload.sources[workload.tick_source].schedule, start, time)
  @wait_for_alarm(workload, start, time + 1)
  @mask_is_need(workload, time)
}

proof fn Run.all_is_accounted(self, workload: Workload) {
  require @is_at(workload, @ledger.now)
  claim every source in workload.sources { @accounts_for(workload, source) }
}

proof fn Run.tickless_beats_are_unneeded(self, workload: Workload, end: Int) {
  require @is_at(workload, @ledger.now + 1),
    end <= workload.duration,
    @has_alarms_from(end),
    @keeps_tick()
  claim @needs_no_tick_before(workload, end)

  prove every time in @ledger.now + 1..end {
    if time % workload.tick_period == 0 { needed_mask(workload, @ledger.lost_to, time) == 0 }
  } by {
    @tickless_beat_is_unneeded(workload, @ledger.now + 1, time)
  }
}

proof fn Run.no_call_is_passed(self, workload: Workload, end: Int) {
  require @is_at(workload, @ledger.now + 1), end <= workload.duration, @has_alarms_from(end)
  claim @has_no_call_before(workload, end)

  prove every index, source in workload.sources {
    every time in @ledger.now + 1..end {
      if source.action is :call(_) { not source.schedule.is_due(time) }
    }
  } by {
    if source.action is :call(_) and source.schedule.is_due(time) {
      prove @has_reached(workload, index, @ledger.now + 1)
      next_is_earliest(source.schedule, @ledger.now + 1, time)
    }
  }
}

proof fn Run.all_are_ringing_or_done(self, workload: Workload, first: Int, end: Int, now: Int) {
  require @fits(workload), 0 <= first, end <= workload.sources.size, 0 <= now < workload.duration
  require @have_reached(workload, first, end, now)
  claim @are_ringing_or_done(workload, first, end, now)

  prove every index in first..end {
    is_ringing_or_done(workload, workload.sources[index], @progress(workload, index), now)
  } by {
    source = workload.sources[index]
    settle(workload, source, @progress(workload, index), cutoff(workload, source, now), now)
  }
}

proof fn Run.due_requests_and_calls_ring(self, workload: Workload, now: Int) {
  require @is_at(workload, now), now < workload.duration
  claim every index in 0..workload.tick_source {
    if workload.sources[index].action is :offer(_) | :call(_)
        and workload.sources[index].schedule.is_due(now) {
      @alarms.pending[index]?.time == now
    }
  } by {
    next_is_earliest(workload.sources[index].schedule, now, now)
  }
}
