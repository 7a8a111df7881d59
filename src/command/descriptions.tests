// The descriptions that the command refuses, and some like them that it doesn't.
import server/scenarios { CommandResult, run_command, write_file }
import ../description
import ../main { header, plan_for, run_tool, with_tool }

test "a line whose name was left out gets no plan" with scenarios {
  (line, word) = each(
    ("timer needs-tick on 3 every 10ms cost 3us pinned", "needs-tick"),
    ("request merges can-wait to all every 10ms cost 3us", "merges"),
    ("irq pinned on 3 every 10ms cost 3us moves-to all", "pinned"),
    ("irq on 3 every 10ms cost 3us pinned", "on"),
  )
  input = "machine cores 4 quiet 3 run 100ms tick 1ms tick-cost 4us\n{line}\n"
  stderr = "quiet-core: line 2: the name is missing, and the field '{word}' is in its place\n"
  with_tool(() => {
    expect run_command("", input: input) == CommandResult { exit_code: 1, stderr }
  })
}

test "names that are only like fields are planned as usual" {
  input = """
    machine cores 4 quiet 3 run 100ms tick 1ms tick-cost 4us
    irq pinned-camera on 3 every 20ms at 3ms cost 2us pinned
    timer tick on 3 every 50ms cost 3us moves-to all
    request Merges to all at 1ms cost 1us can-wait
    hold clock for clock at 90ms until 92ms
    """
  plan = plan_for(description.parse(input))
  expect plan.sorted_table("Placement") == [
    "Merges request postponed to the next kernel entry",
    "pinned-camera irq stays: it's pinned",
    "tick timer moved to core 0",
  ]

  expect plan.sorted_table("Disturbances") == [
    "Merges postponed request 1 1.000",
    "pinned-camera irq 5 10.000",
    "tick for clock tick 2 8.000",
  ]

  expect plan.sorted_table("Reasons") == ["clock clock 2,000.000"]
}

test "a misspelled flag on a line with no name is read as the name" with scenarios {
  with_tool(() => {
    plan = run_tool(header + "timer needs_tick on 2 at 1ms cost 1us pinned")
    expect plan.lines("Disturbances")[0] == "needs_tick timer 1 1.000"
    expect plan.section("Reasons").ends_with("or 100.0000% of the run.")
  })
}

test "a stray word is named, and not the fields that it put out of step" with scenarios {
  (line, word) = each(
    ("loop mirror every 1ms cost 1us", "mirror"),
    ("irq guide camera on 1 every 10ms cost 1us pinned", "camera"),
  )
  stderr = "quiet-core: line 2: '{word}' doesn't belong on this line\n"
  with_tool(() => {
    expect run_command("", input: header + line) == CommandResult { exit_code: 1, stderr }
  })
}

test "a line with a no-break or zero-width space gets no plan" with scenarios {
  (line, code) = each(
    ("timer watchdog\u{a0}needs-tick on 1 every 10ms cost 1us pinned", "U+00A0"),
    ("irq camera\u{a0}pinned on 1 every 1ms cost 5us moves-to all", "U+00A0"),
    ("request flush\u{a0}can-wait to 1 every 1ms cost 5us", "U+00A0"),
    ("irq \u{200b}pinned on 1 every 1ms cost 5us moves-to\u{202f}all", "U+200B"),
  )
  input = """
    machine cores 2 quiet 1 run 30ms tick 1ms tick-cost 4us
    loop every 750us cost 298us within 300us
    {line}
    """
  stderr = "quiet-core: line 3: {code} looks blank, but isn't a plain space or a tab\n"
  with_tool(() => {
    expect run_command("", input: input) == CommandResult { exit_code: 1, stderr }
  })
}

test "a loop that can't be met gets no plan" with scenarios {
  stderr = "quiet-core: line 2: 'within' is longer than 'every'\n"
  with_tool(() => {
    expect run_command("", input: header + "loop every 1ms cost 300us within 1001us")
      == CommandResult { exit_code: 1, stderr }
  })
}

test "a lone CR, a hold that takes no time or a repeated field gets no plan" with scenarios {
  (arguments, line, message) = each(
    (
      "",
      "# The camera\rirq camera on 1 every 2ms cost 5us pinned",
      "a line has to end with LF or CR LF, and this one has another kind of break",
    ),
    ("--shield", "hold perf for profiler at 2ms until 2ms", "'until' has to be later than 'at'"),
    ("", "irq guide on 1 on 0 camera every 10ms cost 1us pinned", "'on' is given twice"),
  )
  with_tool(() => {
    expect run_command(arguments, input: "{header}{line}\n")
      == CommandResult { exit_code: 1, stderr: "quiet-core: line 2: {message}\n" }
  })
}

test "a file from Windows, with core 0 as the quiet one and the loop's words as names"
    with scenarios {
  text = """
    # Saved on Windows.
    machine tick-cost 4us tick 1ms run 0.001min quiet 0 cores 2

    irq loop on 0 at 1ms cost 50us pinned
    request within to 0 every 30us at 1ms until 1.09ms cost 5us can-wait merges
    """
  with_tool(() => {
    write_file("dome.txt", "{text}\n".replace("\n", "\r\n"))
    plan = run_tool("", "-t dome.txt")
    expect plan.section("Interruptions") == """
      Interruptions
          number       at (us)     lost (us)  cause
               1     1,000.000         5.000  postponed request within
               1     1,005.000        25.000  irq loop
               1     1,030.000         5.000  request within
               1     1,035.000        25.000  irq loop
      """
    expect plan.section("Still waiting") == """
      Still waiting at the end
        name    kind               left (us)
        within  postponed request      5.000
      """
    expect plan.section("Load") == """
      Load on the other cores
        core  added (us)   before    added    after
           1       0.000  0.4000%  0.0000%  0.4000%
      """
  })
}
