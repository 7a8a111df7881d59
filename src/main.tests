// Runs the real main on a simulated machine, and tests its whole output and its exit codes. The
// files in command/ use the same helpers to test one subject each.
import server/scenarios { CommandResult, run_command, start_command }
import ./command/printed { Printed }

pub const header = "machine cores 3 quiet 2 run 10ms tick 1ms tick-cost 4us\n"

const mirror: [u8] = embed "../examples/mirror.txt"
const mirror_plan: [u8] = embed "../test/golden/mirror.out"

pub fn with_tool(scene: fn()) {
  scenarios.run(main, autostart: false, files: [("bare", header)], scene)
}

// Returns the plan that the command prints. It has to be called within `with_tool`.
pub fn run_tool(input: Str, arguments: Str = "") -> Printed {
  ran = run_command(arguments, input: input)
  expect ran.exit_code == 0 and ran.stderr == ""
  Printed { text: ran.stdout }
}

// Returns the plan without starting the command, which is quick enough for thousands of machines.
pub fn plan_for(
  machine: Machine,
  timeline: Bool = false,
  compare: Bool = false,
  shield: Bool = false,
) -> Printed {
  var output = List<u8>()
  options = Options { file: none, timeline, compare, shield }
  print_plan(machine, options, bytes => output.extend(bytes))
  Printed { text: output.utf8_lossy() }
}

test "the whole plan for the example" with scenarios {
  with_tool(() => {
    expect run_command("", input: mirror) == CommandResult { stdout: mirror_plan.utf8_lossy() }
  })
}

test "each exit code" with scenarios {
  with_tool(() => {
    expect run_command("bare") == CommandResult { stdout: run_command("", input: header).stdout }
    expect run_command("", input: header + "irq a")
      == CommandResult { exit_code: 1, stderr: "quiet-core: line 2: 'on' is missing\n" }
    expect run_command("x")
      == CommandResult { exit_code: 2, stderr: "quiet-core: \"x\": no such file or folder\n" }
    expect run_command("--fast").exit_code == 2
    expect run_command("--help").stdout.contains("usage")
  })
}

test "a reader that goes away ends the tool with 141" with scenarios {
  with_tool(() => {
    process = start_command("bare")
    process.close_output()
    expect process.wait_for_exit(1m) == 141
  })
}
