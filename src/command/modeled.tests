// What the model says that a plan should print, with one space between words.
import ../machine { Machine }
import ../model

// Writes a time as a plan does. It only covers the short times of a sample machine.
pub fn micros(nanos: Int) -> Text { "{nanos / 1000}.{(nanos % 1000).zero_pad(3)}" }

// Turns the model's "irq camera" into a table's "camera irq".
pub fn name_and_kind(cause: Str) -> Text {
  kind = if cause.starts_with("postponed") { "postponed request" } else { cause.cut(' ').0 }
  "{cause[kind.size + 1..]} {kind}"
}

pub fn reason_of(machine: Machine, name: Str) -> Text {
  if machine.holds.first_where(each => each.name == name) is some(hold) { return hold.reason.name }
  is_worker = machine.chores.any(chore => chore.work.name == name and chore.kind == :worker)
  if is_worker { "task" } else { "timer" }
}

// Returns the lines under Missed updates, with one space between words.
pub fn missed_lines(updates: [model.Update]) -> List<Text> {
  missed = updates.filter(update => update.took is none)
  var lines = model.blame(missed)
    .map(cause => "{cause.name} {cause.kind} {cause.updates} {micros(cause.took)}")
  if missed.first() is some(first) {
    lines.push("total {micros(missed.sum(update => update.delayed_by.size))}")
    lines.push(
      "The loop missed {missed.size} of {updates.size}, "
        + "at most {model.most_missed_in_a_row(updates)} in a row. "
        + "The first was due at {micros(first.due)} us."
    )
  } else {
    lines.push("The loop missed 0 of {updates.size}.")
  }

  if updates.filter_map(update => update.took).max() is some(slowest) {
    lines.push("The slowest that was on time took {micros(slowest)} us.")
  }

  lines
}

// Returns one column of the comparison.
pub fn measures(machine: Machine, run: model.Model) -> List<Text> {
  interruptions = run.interruptions()
  var column: List<Text> = [
    micros(interruptions.sum()),
    "{interruptions.size}",
    micros(interruptions.max() else 0),
    micros(run.waiting().sum(task => task.left)),
  ]
  control_loop = machine.control_loop else return column
  updates = run.updates(control_loop)
  column.push("{updates.count(update => update.took is none)}")
  column.push("{model.most_missed_in_a_row(updates)}")
  column
}
