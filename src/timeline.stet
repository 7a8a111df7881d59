// Lists every interruption with its causes. A run can have millions, so each line is written as
// soon as it's known.
import ./nanos { micros_text }
import ./simulation { Loss, Outcome }
import ./workload { Workload }

const min_column_width = 12

// Simulates the run, and writes its timeline on the way.
pub fn simulate<E>(workload: Workload, write: fn([u8]) fails E) -> Outcome {
  proved require workload.is_complete()
  claim if succeeds { identical(result.workload, workload) }

  width = max(min_column_width, micros_text(workload.duration).size)
  write("Interruptions\n")
  write(row(width, "number", "at (us)", "lost (us)", "cause"))

  // The simulation cuts a loss at every event, even one that doesn't take the core. Those pieces
  // are joined again here.
  var pending: Loss? = none
  outcome = simulation.simulate(workload, loss => {
    if edit pending is some(last)
        and (last.interruption, last.job) == (loss.interruption, loss.job) {
      last.length += loss.length
      return
    }

    if pending is some(last) { write(loss_row(workload, width, last)) }
    pending = loss
  })

  if pending is some(last) { write(loss_row(workload, width, last)) }

  outcome
}

fn loss_row(workload: Workload, width: Int, loss: Loss) -> Text {
  job = workload.jobs[loss.job]
  cause = if job.kind == :tick { job.name } else { "{job.kind.label} {job.name}" }
  row(width, "{loss.interruption}", micros_text(loss.start), micros_text(loss.length), cause)
}

fn row(width: Int, number: Str, start: Str, length: Str, cause: Str) -> Text {
  "  {number.pad_start(8)}  {start.pad_start(width)}  {length.pad_start(width)}  {cause}\n"
}
