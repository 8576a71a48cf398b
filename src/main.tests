// These tests run the real main on a fake terminal. Time is simulated, so waiting takes no time.
import sockets { FakeSignals }
import system { FakeEnv, FakeLog, FakeStdin, FakeStdout }
import unix { FakeTerminal }

with Env = FakeEnv.new(),
  Log = FakeLog.new(),
  Signals = FakeSignals.new(),
  Stdin = FakeStdin { input: [], stays_open: true },
  Stdout, Console = FakeStdout.new(),
  Terminal = FakeTerminal.new()

test "q quits, and the terminal is put back" {
  // If the q were lost, the program would rightly keep running.
  run_as_written()
  Stdin.after(1s, " ")
  Stdin.after(2s, "q")
  expect main() == 0 and Terminal.mode is :normal
  expect Stdout.out.contains("Map 1 of 8")
}

test "Ctrl-C isn't a success" {
  run_as_written()
  Stdin.after(1s, "\x03")
  expect main() == 130
}

test "the terminal is put back after SIGTERM" {
  run_as_written()  // If the signal were lost, the program would rightly keep running.
  Signals.after(1s, :term)
  _ = main()
  expect Terminal.mode is :normal and Signals.exit_signal == :term
}

test "it says so if there's no terminal" {
  Terminal.attached = false
  expect main() == 1 and Log.lines.any(line => line.contains("can't use the terminal"))
}

test "the command line chooses the map and the seed" {
  run_as_written()
  Env.arguments = ["--map", "2", "--seed", "77"]
  Stdin.after(1s, " ")
  Stdin.after(2s, "q")
  expect main() == 0 and Stdout.out.contains("Map 2 of 8") and Stdout.out.contains("seed 77")
}

test "the largest seed reaches the game whole" {
  run_as_written()
  Env.arguments = ["--seed", "4294967295"]
  Stdin.after(1s, " ")
  Stdin.after(2s, "q")
  expect main() == 0 and Stdout.out.contains("seed 4294967295")
}

test "a map that doesn't exist is refused" {
  Env.arguments = ["--map", each("0", "9")]
  expect main() == 2 and Log.lines.any(line => line.contains("from 1 to 8"))
}

test "--seats gives the map its goal, after the help" {
  run_as_written()
  Env.arguments = ["--map", "2", "--seats", "2", "--seed", "42"]
  Stdin.after(1s, " ")
  Stdin.after(2s, "q")
  expect main() == 0 and Stdout.out.contains("Press Space to play.")
  expect Stdout.out.contains("Map 2 of 8: Challenge") and Stdout.out.contains("Fernmont County")
  expect Stdout.out.contains("Make the seats Gold 2, Purple 3.")
}

test "with no --seed, a seed whose county can't meet --seats is passed over" {
  run_as_written()
  Env.arguments = ["--map", "1", "--seats", "0"]
  Random.below.answer_next(46)
  Random.below.answer_next(45)
  Stdin.after(1s, " ")
  Stdin.after(2s, "q")
  expect main() == 0 and Stdout.out.contains("seed 45")
}
