// What stays true as a run goes on, and the lemmas that show it.
part of simulation

// All that a run knows about one source.
spec data Progress { alarm: Alarm?, lost: Int, waiting: Int, postponed: Int, is_holding: Bool }

spec fn Run.progress(self, load: Workload, index: Int) -> Progress {
  require @fits(load), 0 <= index < load.sources.size

  source = load.sources[index]
  Progress {
    alarm: @alarms.pending[index],
    lost: @lost_to(source),
    waiting: time_of(@queue.backlog, source.job()),
    postponed: time_of(@queue.backlog, source.postponed_job()),
    is_holding: source.holder() is some(id)
      and id < @holders.all.size
      and @holders.all[id].since is not none,
  }
}

spec fn Run.fits(self, load: Workload) -> Bool {
  load.is_complete()
    and @ledger.lost_to.size == load.jobs.size
    and @queue.backlog.size == load.jobs.size
    and @queue.postponed_count == load.postponed_count
    and @holders.all.size == load.holders.all.size
    and @alarms.pending.size == load.sources.size
    and every id, holder in @holders.all { holder.reason == load.holders.all[id].reason }
}

// Whether `alarm` is for the first time that the source comes due at or after `start`.
spec fn is_next(load: Workload, source: Source, alarm: Alarm?, start: Int) -> Bool {
  due = source.next_from(start) else return alarm is none
  is_alarm_for(load, source, alarm, due)
}

spec fn is_alarm_for(load: Workload, source: Source, alarm: Alarm?, due: Int) -> Bool {
  each = alarm else return due >= cutoff(load, source, load.duration)
  each.due == due
    and each.time < load.duration
    and cutoff(load, source, each.time) <= due < cutoff(load, source, each.time + 1)
}

spec fn is_accounted(load: Workload, source: Source, lost: Int, waiting: Int, end: Int) -> Bool {
  id = source.job() else return true
  job = load.jobs.get(id) else return false
  due = source.schedule.times_before(end) * job.cost
  if job.kind == :call { return lost == 0 and waiting <= job.cost }
  if source.action is :offer(offer) and offer.merges { return lost + waiting <= due }
  lost + waiting == due
}

// What the source had due before this has been started, once the run has got to `time`.
spec fn cutoff(load: Workload, source: Source, time: Int) -> Int {
  if source.action is :fire_on_tick(_, _) { after_last_beat(load.tick_period, time) } else { time }
}

// Whether the source has handled all that came due before `start`, and nothing since.
spec fn is_at(load: Workload, source: Source, progress: Progress, start: Int) -> Bool {
  opaque

  is_next(load, source, progress.alarm, start)
    and is_accounted(load, source, progress.lost, progress.waiting + progress.postponed, start)
    and progress.is_holding == should_hold(source, progress.waiting, start)
}

spec fn should_hold(source: Source, waiting: Int, start: Int) -> Bool {
  match source.action {
    :wake(_, _) => waiting > 0
    :hold(_) => source.schedule.first < start <= (source.schedule.until else start)
    :fire_on_tick(_, _) => source.next_from(start) is not none
    :start(_) | :offer(_) | :call(_) | :tick(_) => false
  }
}

// Whether the source has handled each event before `time`, and no other.
spec fn Run.has_reached(self, load: Workload, index: Int, time: Int) -> Bool {
  require @fits(load), 0 <= index < load.sources.size

  source = load.sources[index]
  is_at(load, source, @progress(load, index), cutoff(load, source, time))
}

spec fn Run.has_tick_from(self, load: Workload, time: Int) -> Bool {
  require @fits(load)

  alarm = @alarms.pending[load.tick_source]
  if @has_tick_alarm {
    is_next(load, load.sources[load.tick_source], alarm, time)
  } else {
    alarm is none
  }
}

spec fn Run.has_alarms_from(self, time: Int) -> Bool {
  every each in @alarms.pending {
    if each is some(alarm) { alarm.time >= time }
  }
}

// Whether the run has handled each event before `time`, and no other.
spec fn Run.is_at(self, load: Workload, time: Int) -> Bool {
  @fits(load) and @has_tick_from(load, time) and every index in 0..load.sources.size {
    index == load.tick_source or @has_reached(load, index, time)
  }
}

// Whether the sources other than `index` are as they were.
spec fn Run.leaves_others(self, before: Run, load: Workload, index: Int) -> Bool {
  @fits(load) and before.fits(load) and every other in 0..load.sources.size {
    other == index or @progress(load, other) == before.progress(load, other)
  }
}

spec fn Run.leaves_alone(self, before: Run, load: Workload, first: Int, end: Int) -> Bool {
  require @fits(load), before.fits(load), 0 <= first, end <= load.sources.size

  every index in first..end { @progress(load, index) == before.progress(load, index) }
}

spec fn Run.have_reached(self, load: Workload, first: Int, end: Int, time: Int) -> Bool {
  require @fits(load), 0 <= first, end <= load.sources.size

  every index in first..end { @has_reached(load, index, time) }
}

spec fn Run.are_firing(self, load: Workload, first: Int, end: Int, now: Int) -> Bool {
  require @fits(load), 0 <= first, end <= load.sources.size

  every index in first..end {
    is_firing(load, load.sources[index], @progress(load, index), now)
  }
}

// Whether the source is either about to ring at `now`, or done with that instant. A timer rings
// once for each time that it has expired since the last tick.
spec fn is_firing(load: Workload, source: Source, progress: Progress, now: Int) -> Bool {
  if progress.alarm is some(alarm) and alarm.time <= now {
    alarm.time == now
      and is_at(load, source, progress, alarm.due)
      and cutoff(load, source, now) <= alarm.due < cutoff(load, source, now + 1)
  } else {
    is_at(load, source, progress, cutoff(load, source, now + 1))
  }
}

// No alarm is set for a time that its source has passed.
proof fn alarm_is_ahead(load: Workload, source: Source, progress: Progress, time: Int) {
  require time >= 0, is_at(load, source, progress, cutoff(load, source, time))
  claim if progress.alarm is some(alarm) { time <= alarm.time < load.duration }
}

// Nothing happens to a source until its alarm rings.
proof fn wait_until(load: Workload, source: Source, progress: Progress, start: Int, time: Int) {
  require 0 <= time <= load.duration, start <= cutoff(load, source, time)
  require is_at(load, source, progress, start)
  require if progress.alarm is some(alarm) { time <= alarm.time }
  claim is_at(load, source, progress, cutoff(load, source, time))

  source.skip_gap(start, cutoff(load, source, time))
}

proof fn wait_until_due(load: Workload, source: Source, progress: Progress, start: Int) {
  require is_at(load, source, progress, start)
  claim if progress.alarm is some(alarm) { is_at(load, source, progress, alarm.due) }
}

proof fn settle(load: Workload, source: Source, progress: Progress, start: Int, now: Int) {
  require 0 <= now < load.duration,
    cutoff(load, source, now) <= start <= cutoff(load, source, now + 1)
  require is_at(load, source, progress, start)
  claim is_firing(load, source, progress, now)

  wait_until_due(load, source, progress, start)
  if progress.alarm?.time != now { wait_until(load, source, progress, start, now + 1) }
}

// Whether none of the first `count` sources has an alarm left at `now`.
spec fn Run.is_past(self, count: Int, now: Int) -> Bool {
  every index, each in @alarms.pending {
    if index < count and each is some(alarm) { alarm.time > now }
  }
}

proof fn Run.alarms_are_ahead(self, load: Workload, time: Int) {
  require time >= 0, @is_at(load, time)
  claim every each in @alarms.pending {
    if each is some(alarm) { time <= alarm.time < load.duration }
  }

  prove every index, each in @alarms.pending {
    if each is some(alarm) { time <= alarm.time < load.duration }
  } by {
    if index != load.tick_source {
      alarm_is_ahead(load, load.sources[index], @progress(load, index), time)
    }
  }
}

proof fn Run.wait_for_alarm(self, load: Workload, start: Int, end: Int) {
  require 0 <= start <= end <= load.duration, @is_at(load, start), @has_alarms_from(end)
  claim @is_at(load, end)

  prove every index, source in load.sources {
    index == load.tick_source or @has_reached(load, index, end)
  } by {
    if index != load.tick_source {
      wait_until(load, source, @progress(load, index), cutoff(load, source, start), end)
    }
  }
}

// The tick comes due at each multiple of its period.
proof fn beats(load: Workload, time: Time) {
  require load.is_complete()

  spec source = load.sources[load.tick_source]
  claim source.next_from(time) == time.round_up(load.tick_period)
  claim source.next_from(time) == time or source.next_from(time + 1) == source.next_from(time)
}

// Whether the tick has an alarm, unless nothing holds it.
spec fn Run.keeps_tick(self) -> Bool {
  @has_tick_alarm or every holder in @holders.all { holder.since is none }
}

spec fn Run.has_same_ticks(self, before: Run, load: Workload) -> Bool {
  @skipped_ticks == before.skipped_ticks and every id, job in load.jobs {
    if job.kind == :tick { @work(id) == before.work(id) }
  }
}

// Whether the run has handled each event at `time` that goes before the tick, and no later one.
spec fn Run.is_before_tick(self, load: Workload, time: Int) -> Bool {
  @fits(load)
    and @have_reached(load, 0, load.tick_source, time + 1)
    and @have_reached(load, load.tick_source + 1, load.sources.size, time)
}

// At a beat, a source holds the tick exactly when it needs it.
proof fn Run.holding_is_need(self, load: Workload, index: Int, time: Int) {
  require @is_before_tick(load, time), 0 <= index < load.sources.size
  require time >= 0 and time % load.tick_period == 0

  spec source = load.sources[index]
  claim @progress(load, index).is_holding == needs_tick(load, @ledger.lost_to, source, time)

  prove time == 0 or after_last_beat(load.tick_period, time) == time - load.tick_period + 1
  if index < load.tick_source { prove @has_reached(load, index, time + 1) }
  if index > load.tick_source { prove @has_reached(load, index, time) }
}

proof fn Run.bit_is_need(self, load: Workload, reason: Reason, time: Int) {
  require @is_before_tick(load, time), time >= 0 and time % load.tick_period == 0
  claim ((@holders.needs.mask & reason.bit) != 0)
    == needs_tick_for(load, @ledger.lost_to, reason, time)

  @holders.mask_has_reason(reason)
  prove every index, source in load.sources {
    @progress(load, index).is_holding == needs_tick(load, @ledger.lost_to, source, time)
  } by {
    @holding_is_need(load, index, time)
  }

  prove every source in load.sources {
    if source.holder() is some(id) {
      id < @holders.all.size and source.reason() == @holders.all[id].reason
    }
  }
}

proof fn Run.mask_is_need(self, load: Workload, time: Int) {
  require @is_before_tick(load, time), time >= 0 and time % load.tick_period == 0
  claim @holders.needs.mask == needed_mask(load, @ledger.lost_to, time)

  @bit_is_need(load, :task, time)
  @bit_is_need(load, :timer, time)
  @bit_is_need(load, :profiler, time)
  @bit_is_need(load, :clock, time)
}

// If a beat comes before the next alarm, the tick has stopped, and so nothing needs it.
proof fn Run.skipped_beat_is_unneeded(self, load: Workload, start: Int, time: Int) {
  require 0 <= start <= time < load.duration, time % load.tick_period == 0
  require @is_at(load, start), @has_alarms_from(time + 1), @keeps_tick()
  claim needed_mask(load, @ledger.lost_to, time) == 0

  next_is_earliest(load.sources[load.tick_source].schedule, start, time)
  @wait_for_alarm(load, start, time + 1)
  @mask_is_need(load, time)
}

proof fn Run.all_is_accounted(self, load: Workload) {
  require @is_at(load, @ledger.now)
  claim every source in load.sources { @accounts_for(load, source) }
}

proof fn Run.skipped_beats_are_unneeded(self, load: Workload, end: Int) {
  require @is_at(load, @ledger.now + 1), end <= load.duration, @has_alarms_from(end), @keeps_tick()
  claim @needs_no_tick_before(load, end)

  prove every time in @ledger.now + 1..end {
    if time % load.tick_period == 0 { needed_mask(load, @ledger.lost_to, time) == 0 }
  } by {
    @skipped_beat_is_unneeded(load, @ledger.now + 1, time)
  }
}

proof fn Run.no_call_is_passed(self, load: Workload, end: Int) {
  require @is_at(load, @ledger.now + 1), end <= load.duration, @has_alarms_from(end)
  claim @has_no_call_before(load, end)

  prove every index, source in load.sources {
    every time in @ledger.now + 1..end {
      if source.action is :call(_) { not source.schedule.is_due(time) }
    }
  } by {
    if source.action is :call(_) and source.schedule.is_due(time) {
      prove @has_reached(load, index, @ledger.now + 1)
      next_is_earliest(source.schedule, @ledger.now + 1, time)
    }
  }
}

proof fn Run.all_are_firing(self, load: Workload, first: Int, end: Int, now: Int) {
  require @fits(load), 0 <= first, end <= load.sources.size, 0 <= now < load.duration
  require @have_reached(load, first, end, now)
  claim @are_firing(load, first, end, now)

  prove every index in first..end {
    is_firing(load, load.sources[index], @progress(load, index), now)
  } by {
    source = load.sources[index]
    settle(load, source, @progress(load, index), cutoff(load, source, now), now)
  }
}

proof fn Run.due_requests_and_calls_ring(self, load: Workload, now: Int) {
  require @is_at(load, now), now < load.duration
  claim every index in 0..load.tick_source {
    if load.sources[index].action is :offer(_) | :call(_)
        and load.sources[index].schedule.is_due(now) {
      @alarms.pending[index]?.time == now
    }
  } by {
    next_is_earliest(load.sources[index].schedule, now, now)
  }
}
