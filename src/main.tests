// These tests run the real main on a fake terminal. Time is simulated, so waiting takes no time.
import sockets { FakeSignals }
import system { FakeEnv, FakeLog, FakeStdin, FakeStdout }
import unix { FakeTerminal }

with Env = FakeEnv.new(),
  Log = FakeLog.new(),
  Signals = FakeSignals.new(),
  Stdin = FakeStdin { input: [], stays_open: true },
  Stdout, Console = FakeStdout.new(),
  Terminal = FakeTerminal.new()

test "q quits, and the terminal is put back" {
  // If the q were lost, the program would rightly keep running.
  run_as_written()
  Stdin.after(2s, "q")
  expect main() == 0 and Terminal.mode is :normal
  expect Stdout.out.contains("Where the Mole Went")
}

test "Ctrl-C isn't a success" {
  run_as_written()
  Stdin.after(1s, "\x03")
  expect main() == 130 and Terminal.mode is :normal
}

test "the terminal is put back after SIGTERM" {
  run_as_written()  // If the signal were lost, the program would rightly keep running.
  Signals.after(1s, :term)
  _ = main()
  expect Terminal.mode is :normal and Signals.exit_signal == :term
}

test "it says so if there's no terminal" {
  Terminal.attached = false
  expect main() == 1 and Log.lines.any(line => line.contains("can't use the terminal"))
}

test "a level and a seed choose the trench" {
  run_as_written()
  Env.arguments = ["--level", "8", "--seed", "4294967295"]
  Stdin.after(1s, "q")
  expect main() == 0 and Stdout.out.contains("Level 8 of 8, seed 4294967295")
}

test "with no options, it starts at level 1 with a random seed" {
  run_as_written()
  seed = each(17, 99_999)
  Random.below.answer_next(seed)
  Stdin.after(1s, "q")
  expect main() == 0 and Stdout.out.contains("Level 1 of 8, seed {seed}")
}

test "a level or a seed that's out of range is refused" {
  (option, value) =
    each(("--level", "0"), ("--level", "9"), ("--seed", "-1"), ("--seed", "4294967296"))
  Env.arguments = [option, value]
  expect main() == 2
}
