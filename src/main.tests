// These tests run the real main on a simulated machine.
import server/scenarios { becomes_true, run_command, start_command }

const readme: Str = embed "../README.md"

test "each line is answered before the next is typed" with scenarios {
  scenarios.run(main, autostart: false, () => {
    process = start_command("")
    expect becomes_true(1s, () => process.stdout().contains("[7:00"))
    process.type_text("hello\n")
    expect becomes_true(1s, () => process.stdout().contains("[7:01"))
    process.close_input()
    expect process.wait_for_exit(1s) == 0
    expect process.stdout().ends_with("still climbing.\n")
  })
}

test "a line that isn't UTF-8 takes its minute like any other" with scenarios {
  scenarios.run(main, autostart: false, () => {
    outcome = run_command("", input: [0xff, 0, '\n'])
    expect outcome.exit_code == 0 and outcome.stdout.contains("[7:01")
  })
}

test "quit ends the game, but only as a whole line" with scenarios {
  scenarios.run(main, autostart: false, () => {
    outcome = run_command("", input: "never quit\r\n Quit! \r\nducks\r\n")
    expect outcome.exit_code == 0 and outcome.stdout.ends_with("still climbing.\n")
    expect outcome.stdout.contains("[7:01") and not outcome.stdout.contains("[7:02")
  })
}

test "nothing that's typed after 'exit' gets an answer" with scenarios {
  scenarios.run(main, autostart: false, () => {
    outcome = run_command("", input: "hint\nInstructions.\nnotebook\npocket-book\nexit\nducks\n")
    expect outcome.exit_code == 0 and outcome.stdout.ends_with("still climbing.\n")
    expect outcome.stdout.contains("2 to spare | also here: shadow]\n\nYou hang up the keys")
  })
}

test "the example of play in README.md runs as shown" with scenarios {
  example = (readme.cut_text("```text\n").1 else panic("there's no example")).cut_text("```").0
  typed = example.lines().filter_map(line => line.strip_prefix("> "))
  shown = example.lines().filter(line => not line.starts_with("> "))
  scenarios.run(main, autostart: false, () => {
    outcome = run_command("", input: typed.join("\n"))
    expect typed.size == 2 and outcome.stdout.contains(shown.join("\n"))
  })
}
