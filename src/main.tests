// These tests run the real main on a simulated machine.
import server/scenarios { CommandResult, run_command, start_command }

const header = "machine cores 3 quiet 2 run 10ms tick 1ms tick-cost 4us\n"

fn with_tool(scene: fn()) {
  scenarios.run(main, autostart: false, files: [("bare", header)], scene)
}

// Returns the section of the plan that begins with `title`.
fn section(title: Str, items: Str) -> Text {
  ran = run_command("", input: header + items)
  expect ran.exit_code == 0 and ran.stderr == ""
  found = ran.stdout.split_text("\n\n").first_where(part => part.starts_with(title))
  (found else panic("there's no such section")).trim_end()
}

const chores = """
  irq camera on 2 every 1ms cost 10us moves-to all
  irq encoder on 2 every 1ms cost 1us pinned
  timer budget on 2 at 5ms cost 1us needs-tick moves-to 2
  worker archive on 2 every 2ms cost 1.5ms moves-to 0
  worker logger on 0 every 2ms cost 1ms pinned
  """

test "the placement says why each chore stays" with scenarios {
  with_tool(() => {
    expect section("Placement", chores) == """
      Placement
        name     kind    decision
        camera   irq     moved to core 1
        encoder  irq     stays: it's pinned
        budget   timer   stays: no other core is allowed
        archive  worker  moved to core 0
      """
    expect section("Placement", "") == "Placement\n  none"
  })
}

test "the load shows what was added, and a core that can't keep up" with scenarios {
  with_tool(() => {
    expect section("Load", chores) == """
      Load on the other cores
        core  added (us)    before     added      after
           0   7,500.000  50.4000%  75.0000%  125.4000%  OVERLOADED
           1     100.000   0.4000%   1.0000%    1.4000%
      """
  })
}

test "each exit code" with scenarios {
  with_tool(() => {
    expect run_command("bare") == CommandResult { stdout: run_command("", input: header).stdout }
    expect run_command("", input: header + "irq a")
      == CommandResult { exit_code: 1, stderr: "quiet-core: line 2: 'on' is missing\n" }
    expect run_command("x")
      == CommandResult { exit_code: 2, stderr: "quiet-core: \"x\": no such file or folder\n" }
    expect run_command("--fast").exit_code == 2
    expect run_command("--help").stdout.contains("usage")
  })
}

test "a reader that goes away ends the tool with 141" with scenarios {
  with_tool(() => {
    process = start_command("bare")
    process.close_output()
    expect process.wait_for_exit(1m) == 141
  })
}
