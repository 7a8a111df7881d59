// The command. It's the only module that reads or prints.
part main_rules

import cli
import io
import system
import ./baseline
import ./description
import ./machine { Core, Machine }
import ./placement
import ./promises
import ./report
import ./simulation { Outcome }
import ./timeline
import ./updates { Updates }
import ./workload { Workload }

// Clears kernel housekeeping off one core of a simulated machine, and names what still interrupts
// it. FILE describes the machine, and is standard input if it's left out.
data Options {
  file: cli.File?,
  timeline: Bool,  // also list every interruption, with its causes
  compare: Bool,   // also say what the plan changed
  shield: Bool,    // skip the ticks in an update's window, unless a task or a timer needs them
}

Options is cli.Cli {
  file as "FILE", timeline as "-t --timeline", compare as "-c --compare", shield as "-s --shield"
}

fn print_plan(machine: Machine, options: Options, write: fn([u8]) fails io.Error) {
  proved require if options.shield { machine.control_loop is not none }

  // Each section is about this machine, with the one placement and run that were made for it.
  claim before report.placement_section(shown, cores) { is_placement(machine, shown, cores) }
  claim before report.load_section(shown, cores) { is_placement(machine, shown, cores) }
  claim before report.disturbance_section(shown) { is_planned(machine, options.shield, shown) }
  claim before report.missed_section(_, updates) { are_listed_updates(machine, updates) }
  claim before report.tick_section(shown) { is_listed(machine, options.shield, shown) }
  claim before report.backlog_section(shown) { is_listed(machine, options.shield, shown) }
  claim before report.comparison_section(unplanned, planned) {
    is_comparison(machine, unplanned, planned)
  }

  cores = placement.place(machine)
  write(report.placement_section(machine, cores))

  workload = Workload(machine, cores, options.shield)
  outcome = if options.timeline {
    write("\n")
    timeline.simulate(workload, write)
  } else {
    simulation.simulate(workload, _ => {})
  }

  proof promises.keep(machine, cores, workload, outcome.run)
  write("\n" + report.disturbance_section(outcome))
  if outcome.run.updates is some(updates) { write("\n" + report.missed_section(workload, updates)) }
  write("\n" + report.tick_section(outcome))
  write("\n" + report.backlog_section(outcome))
  write("\n" + report.load_section(machine, cores))
  if options.compare {
    unplanned = baseline.workload(machine)
    before = simulation.simulate(unplanned, _ => {})
    write("\n" + report.comparison_section(before, outcome))
  }
}

// Prints the message on standard error, with any control characters escaped, and returns the code.
fn report_error(exit_code: u8, message: Str) -> u8 {
  io.report(exit_code, "quiet-core: {system.unquoted_line(message)}")
}

fn main() -> u8 {
  options = cli.read<Options>("quiet-core") catch e { return cli.report(e) }
  input = io.reader_or_stdin(options.file?.path()).read_all() catch e {
    return report_error(2, "{e}")
  }

  machine = description.parse(input) catch e {
    return report_error(1, "line {e.line_number}: {e.message}")
  }

  if options.shield and machine.control_loop is none {
    return report_error(2, "--shield needs a 'loop' line, to say when the updates are due")
  }

  io.with_stdout(write => print_plan(machine, options, write)) catch e {
    return report_error(3, "the output is incomplete: {e}")
  }

  0
}
