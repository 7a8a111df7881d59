// Runs the real main on a simulated machine, and tests its whole output and its exit codes. The
// files in command/ use the same helpers to test one subject each.
import server/scenarios { CommandResult, run_command, start_command }
import ./command/printed { Printed }

pub const header = "machine cores 3 quiet 2 run 10ms tick 1ms tick-cost 4us\n"

const mirror: [u8] = embed "../examples/mirror.txt"
const mirror_plan: [u8] = embed "../test/golden/mirror.out"

pub fn with_tool(scene: fn()) {
  scenarios.run(main, autostart: false, files: [("bare", header)], scene)
}

// Returns the plan that the command prints. It has to be called within `with_tool`.
pub fn run_tool(input: Str, arguments: Str = "") -> Printed {
  ran = run_command(arguments, input: input)
  expect ran.exit_code == 0 and ran.stderr == ""
  Printed { text: ran.stdout }
}

// Returns the plan without starting the command, which is quick enough for thousands of machines.
pub fn plan_for(
  machine: Machine,
  timeline: Bool = false,
  compare: Bool = false,
  shield: Bool = false,
) -> Printed {
  var output = List<u8>()
  options = Options { file: none, timeline, compare, shield }
  print_plan(machine, options, bytes => output.extend(bytes))
  Printed { text: output.utf8_lossy() }
}

test "the first plan in README.md is as it's shown" with scenarios {
  input = """
    machine cores 2 quiet 1 run 1s tick 1ms tick-cost 4us
    irq network on 1 every 250us cost 6us moves-to 0
    irq encoder on 1 every 20ms at 3ms cost 2us pinned
    request flush to 1 every 100ms cost 3us can-wait
    hold perf for profiler until 10ms
    """
  with_tool(() => {
    expect run_tool(input).text == """
      Placement
        name     kind     decision
        network  irq      moved to core 0
        encoder  irq      stays: it's pinned
        flush    request  postponed to the next kernel entry

      Disturbances
        cause              kind               runs  lost (us)
        encoder            irq                  50    100.000
        tick for profiler  tick                 10     40.000
        flush              postponed request    10     30.000
        total                                         170.000
        The loop ran for 999,830.000 us and lost 0.0170% of the run.
        It was interrupted 59 times, for at most 7.000 us.

      Reasons to keep ticking
        name  reason     held (us)
        perf  profiler  10,000.000
        The tick was stopped for 990,000.000 us, or 99.0000% of the run.

      Still waiting at the end
        none

      Load on the other cores
        core  added (us)   before    added    after
           0  24,000.000  0.4000%  2.4000%  2.8000%

      """
  })
}

test "the whole plan for the example" with scenarios {
  with_tool(() => {
    expect run_command("", input: mirror) == CommandResult { stdout: mirror_plan.utf8_lossy() }
  })
}

test "each exit code" with scenarios {
  with_tool(() => {
    expect run_command("bare") == CommandResult { stdout: run_command("", input: header).stdout }
    expect run_command("", input: header + "irq a")
      == CommandResult { exit_code: 1, stderr: "quiet-core: line 2: 'on' is missing\n" }
    expect run_command("x")
      == CommandResult { exit_code: 2, stderr: "quiet-core: \"x\": no such file or folder\n" }
    expect run_command("--fast").exit_code == 2
    expect run_command("--help").stdout.contains("usage")
  })
}

test "a reader that goes away ends the tool with 141" with scenarios {
  with_tool(() => {
    process = start_command("bare")
    process.close_output()
    expect process.wait_for_exit(1m) == 141
  })
}
