// These tests run the real main on a simulated machine.
import unix { FakeTerminal }
import server/scenarios { becomes_true, run_command, start_command }

test "the duel ends at quit, or at the end of the input" with scenarios {
  scenarios.run(main, autostart: false, () => {
    run = run_command("--seed 7 --rival rookie", input: each("", "quit\na n\n"))
    expect run.exit_code == 0 and run.stderr == ""
    expect run.stdout.starts_with("KEEP EVERY HOOP UP: deal 7, against the rookie\n")
    expect run.stdout.ends_with("such as A N.\nYou leave the ring.\n")
  })
}

test "with no seed, deals differ, and each can be played again" with scenarios {
  scenarios.run(main, autostart: false, () => {
    first = run_command("", input: "").stdout
    expect run_command("", input: "").stdout != first

    seed = first.trim_prefix("KEEP EVERY HOOP UP: deal ").cut(',').0
    expect run_command("--seed {seed}", input: "").stdout == first
  })
}

test "next prints what a fresh start on the next seed does, and after the largest comes 0"
    with scenarios {
  scenarios.run(main, autostart: false, () => {
    (seed, next) = each((9, 10), (-1, 0), (Int.max_value(), 0))
    first = run_command("--seed {seed} --rival rookie", input: "pass\n").stdout
    second = run_command("--seed {next} --rival rookie", input: "a n\n").stdout
    expect run_command("--seed {seed} --rival rookie", input: "pass\nnext\na n\n").stdout
      == first.trim_suffix("You leave the ring.\n") + second
  })
}

test "a seed may be negative" with scenarios {
  scenarios.run(main, autostart: false, () => {
    run = run_command("--seed -22", input: "")
    expect run.exit_code == 0
    expect run.stdout.starts_with("KEEP EVERY HOOP UP: deal -22, against the pro\n")
  })
}

test "a wrong option is refused, with the reason" with scenarios {
  scenarios.run(main, autostart: false, () => {
    (options, reason) = each(
      ("--seed 7 --rival clown", "rookie"),
      ("--seed 9223372036854775808", "range"),
      ("--seed x", "--seed"),
    )
    run = run_command(options, input: "a n\n")
    expect run.exit_code == 2 and run.stdout == "" and run.stderr.contains(reason)
  })
}

test "on a terminal, the show unfolds over time" with scenarios {
  scenarios.run(main, autostart: false, () => {
    game = start_command("--seed 7", has_terminal: true)
    game.type_text("a n\nb m\ne k\nabd\n{each("go", "short")}\nquit\n")
    expect becomes_true(1s, () => game.terminal_output().contains("You perform A B D"))
    expect not game.terminal_output().contains("wins")
    expect game.wait_for_exit(20s) == 0
    expect game.terminal_output().contains("Your rival wins, 50 to 30.")
  })
}

test "on a terminal, the game stays on after a show, and only shows unfold" with scenarios {
  scenarios.run(main, autostart: false, () => {
    game = start_command("--seed 7", has_terminal: true)
    game.type_text("a n\nb m\ne k\nabd\ngo\n")
    expect becomes_true(20s, () => game.terminal_output().contains("for a new deal, or quit."))

    game.type_text("go\n")
    expect becomes_true(1s, () => game.terminal_output().count("You perform A B D") == 2)
    expect game.terminal_output().count("wins") == 1
    expect becomes_true(20s, () => game.terminal_output().count("for a new deal, or quit.") == 2)

    game.type_text("why\nundo\nnext\nquit\n")
    expect game.wait_for_exit(1s) == 0
    expect game.terminal_output().contains("KEEP EVERY HOOP UP: deal 8, against the pro")
  })
}

test "the end of the input leaves after a show too" with scenarios {
  scenarios.run(main, autostart: false, () => {
    run = run_command("--seed 370", input: "a b\nc e\ng h\nac\ngo\n")
    expect run.exit_code == 0
    expect run.stdout.ends_with("next for a new deal, or quit.\nYou leave the ring.\n")
  })
}

test "on a terminal, a long show is over in about 15 seconds" with scenarios {
  scenarios.run(main, autostart: false, () => {
    game = start_command("--seed 7", has_terminal: true)
    game.type_text("a n\nb m\ne k\n{"abd".repeat(100)}\ngo\nquit\n")
    expect game.wait_for_exit(16s) == 0
    expect game.terminal_output().contains("Your rival wins, 50 to 30.")
  })
}

test "a show of 14,000 beats is over in about 15 seconds too" with scenarios {
  scenarios.run(main, autostart: false, () => {
    moves = "a n\nb m\ne k\n{"abdb".repeat(3_500)}\ngo\n"
    game = start_command("--seed 7", piped_input: moves, has_terminal: true)
    expect game.wait_for_exit(16s) == 0
    expect game.terminal_output().contains("Your rival wins")
  })
}

// Notes when each line appears.
type Screen { shown: List<(Text, MonotonicTime)> = [] }

Screen is Console {
  fn print(edit self, line: Str) { @shown.push((line, Clock.monotonic())) }

  forward line
}

type LineCount = Int where 1 <= it <= 20_000

// As on a real machine, a simulated sleep can last up to a millisecond longer than was asked.
test "a show of any length unfolds steadily, and delays don't add up" (count: LineCount) {
  lines = List.filled_by(count, at => "line {at}")
  var screen = Screen {}
  start = Clock.monotonic()
  with Terminal = FakeTerminal.new(), Console = edit screen { print_paced(lines) }

  length = min(250ms * count, 15s)
  expect screen.shown.map(((line, _)) => line) == lines
  expect (Clock.monotonic() - start - length).abs() <= 20ms
  for at, (_, time) in screen.shown { expect (time - start - length * at / count).abs() <= 20ms }
}
