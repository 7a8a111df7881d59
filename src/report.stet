// The sections of the printed plan.
import unicode { Align }
import ./events { kind_of }
import ./machine { Chore, Core, Machine, Urgency }
import ./nanos { micros_text, percent_text }
import ./placement
import ./simulation { Outcome }
import ./updates { Updates }
import ./workload { Workload }

// Lists the chores that began on the quiet core, and where each one is now, and then the
// requests that are sent to it.
pub fn placement_section(machine: Machine, cores: [Core]) -> Text {
  var rows = List<List<Text>>()
  for i, chore in machine.chores {
    if chore.core != machine.quiet_core { continue }
    rows.push([chore.work.name, kind_of(chore.kind).label, decision(chore, cores[i])])
  }

  for request in machine.requests {
    if not request.targets.has(machine.quiet_core) { continue }
    rows.push([request.work.name, "request", delivery(request.urgency)])
  }

  table_text("Placement", ["name", "kind", "decision"], rows, [])
}

fn decision(chore: Chore, core: Core) -> Text {
  if core != chore.core { return "moved to core {core}" }
  match chore.mobility {
    :pinned => "stays: it's pinned"
    :moves_to(_) => "stays: no other core is allowed"
  }
}

table delivery(urgency: Urgency) -> Str {
  :at_once  => "stays: it can't wait"
  :can_wait => "postponed to the next kernel entry"
  :merges   => "postponed to the next kernel entry, and merged"
}

pub fn disturbance_section(outcome: Outcome) -> Text {
  workload = outcome.workload
  ledger = outcome.run.ledger
  var rows = List<List<Text>>()
  for each in ledger.disturbances() {
    job = workload.jobs[each.job]
    runs = each.lost.ceil_div(job.cost)  // Only the last one can be unfinished.
    rows.push([job.name, job.kind.label, runs.with_commas(), micros_text(each.lost)])
  }

  lost = ledger.lost_time()
  if lost > 0 { rows.push(["total", "", "", micros_text(lost)]) }

  headings: List<Text> = ["cause", "kind", "runs", "lost (us)"]
  var text = table_text("Disturbances", headings, rows, [:left, :left, :right, :right])
  text.add("  The loop ran for {micros_text(ledger.loop_time)} us")
  text.add(" and lost {percent_text(lost, workload.duration)} of the run.\n")
  if lost > 0 {
    text.add("  It was interrupted {ledger.interruption_count.with_noun("time", "times")},")
    text.add(" for at most {micros_text(ledger.longest_interruption)} us.\n")
  }

  text
}

pub fn missed_section(workload: Workload, updates: Updates) -> Text {
  blame = updates.blame()
  var rows = List<List<Text>>()
  for each in blame {
    job = workload.jobs[each.job]
    rows.push([job.name, job.kind.label, each.updates.with_commas(), micros_text(each.took)])
  }

  total = blame.sum(each => each.took)
  if total > 0 { rows.push(["total", "", "", micros_text(total)]) }

  headings: List<Text> = ["cause", "kind", "updates", "took (us)"]
  var text = table_text("Missed updates", headings, rows, [:left, :left, :right, :right])
  text.add("  The loop missed {updates.missed.with_commas()} of {updates.counted.with_commas()}")
  if updates.first_missed is some(due) {
    text.add(", at most {updates.most_in_a_row.with_commas()} in a row.")
    text.add(" The first was due at {micros_text(due)} us")
  }

  text.add(".\n")
  if updates.slowest is some(time) {
    text.add("  The slowest that was on time took {micros_text(time)} us.\n")
  }

  text
}

pub fn tick_section(outcome: Outcome) -> Text {
  Outcome { workload, run } = outcome
  var rows = List<List<Text>>()
  for holder in run.holders.all {
    held = holder.held_time(workload.duration)
    if held > 0 {
      rows.push([holder.name, holder.reason.name, micros_text(held)])
    }
  }

  headings: List<Text> = ["name", "reason", "held (us)"]
  var text = table_text("Reasons to keep ticking", headings, rows, [:left, :left, :right])
  text.add("  The tick was stopped for {micros_text(run.tickless_time)} us,")
  text.add(" or {percent_text(run.tickless_time, workload.duration)} of the run.\n")
  if workload.has_shield() {
    text.add("  The shield skipped {run.skipped_ticks.with_noun("tick", "ticks")}.\n")
  }

  text
}

// Lists the work that was postponed or unfinished when the run ended.
pub fn backlog_section(outcome: Outcome) -> Text {
  var rows = List<List<Text>>()
  for id, left in outcome.work_left() {
    job = outcome.workload.jobs[id]
    if left > 0 { rows.push([job.name, job.kind.label, micros_text(left)]) }
  }

  table_text("Still waiting at the end", ["name", "kind", "left (us)"], rows, [
    :left,
    :left,
    :right,
  ])
}

pub fn load_section(machine: Machine, cores: [Core]) -> Text {
  proved require placement.is_allowed(machine, cores)

  var rows = List<List<Text>>()
  for change in placement.load_changes(machine, cores) {
    var row: List<Text> = ["{change.core}", micros_text(change.added)]
    for load in [change.before, change.added, change.after] {
      row.push(percent_text(load, machine.duration))
    }

    if change.after > machine.duration { row.push("OVERLOADED") }
    rows.push(row)
  }

  headings: List<Text> = ["core", "added (us)", "before", "added", "after"]
  table_text("Load on the other cores", headings, rows, [Align.right; 5])
}

pub fn comparison_section(unplanned: Outcome, planned: Outcome) -> Text {
  before = unplanned.run.ledger
  after = planned.run.ledger
  var rows: List<List<Text>> = [
    time_row("lost (us)", before.lost_time(), after.lost_time()),
    count_row("interruptions", before.interruption_count, after.interruption_count),
    time_row("longest (us)", before.longest_interruption, after.longest_interruption),
    time_row("still waiting (us)", unplanned.total_left(), planned.total_left()),
  ]
  if unplanned.run.updates is some(earlier) and planned.run.updates is some(later) {
    rows.push(count_row("missed updates", earlier.missed, later.missed))
    rows.push(count_row("missed in a row", earlier.most_in_a_row, later.most_in_a_row))
  }

  headings: List<Text> = ["measure", "before", "after"]
  table_text("What the plan changed", headings, rows, [:left, :right, :right])
}

fn time_row(measure: Str, before: i128, after: i128) -> List<Text> {
  [measure, micros_text(before), micros_text(after)]
}

fn count_row(measure: Str, before: Int, after: Int) -> List<Text> {
  [measure, before.with_commas(), after.with_commas()]
}

fn table_text(
  title: Str,
  take headings: List<Text>,
  take rows: List<List<Text>>,
  alignments: [Align],
) -> Text {
  if rows.is_empty() { return "{title}\n  none\n" }
  rows.insert(0, headings)
  var text = "{title}\n"
  for line in unicode.format_table(rows, alignments).lines() { text.add("  {line}\n") }
  text
}
