// These tests run the real main on a fake terminal. Time is simulated, so waiting takes no time.
import sockets { FakeSignals }
import system { FakeEnv, FakeLog, FakeStdin, FakeStdout }
import unix { FakeTerminal }

with Env = FakeEnv.new(),
  Log = FakeLog.new(),
  Signals = FakeSignals.new(),
  Stdin = FakeStdin { input: [], stays_open: true },
  Stdout, Console = FakeStdout.new(),
  Terminal = FakeTerminal.new()

test "q quits, and the terminal is put back" {
  // If the q were lost, the program would rightly keep running.
  run_as_written()
  Stdin.after(1s, " s")
  Stdin.after(2s, "q")
  expect main() == 0 and Terminal.mode is :normal
  expect Stdout.out.contains("S▸")
}

test "a capital Q quits too, at the opening card and in a pause" {
  run_as_written()
  is_paused = each(false, true)
  if is_paused {
    Stdin.after(1s, " ")
    Stdin.after(2s, " ")
  }

  Stdin.after(3s, "Q")
  expect main() == 0 and Stdout.out.contains("Paused") == is_paused
}

test "q and Q both quit in a window that's too small for the garden" {
  run_as_written()
  (Terminal.columns, Terminal.rows) = (60, 20)
  Stdin.after(1s, each("q", "Q"))
  expect main() == 0 and Stdout.out.contains("Enlarge")
}

test "Ctrl-C isn't a success" {
  run_as_written()
  Stdin.after(1s, "\x03")
  expect main() == 130
}

test "the terminal is put back after SIGTERM" {
  run_as_written()  // If the signal were lost, the program would rightly keep running.
  Signals.after(1s, :term)
  _ = main()
  expect Terminal.mode is :normal and Signals.exit_signal == :term
}

test "it says so if there's no terminal" {
  Terminal.attached = false
  expect main() == 1 and Log.lines.any(line => line.contains("can't use the terminal"))
}

test "a whole night is played on the terminal, and dawn comes two minutes after Space" {
  run_as_written()
  (quits_after, sees_dawn) = each((120.5s, false), (121.5s, true))
  Stdin.after(1s, " ")

  // Drumming on the keys saves enough plants that dawn doesn't come early.
  for i in 1..=260 {
    Stdin.after(1s + 450ms * i, ["s", "d", "s", "a", "a", "a", "d", "a"][i % 8])
  }

  Stdin.after(quits_after, "q")
  expect main() == 0 and Stdout.out.contains("survived") == sees_dawn
}

test "the same keys don't bring the same night when the program is run again" {
  run_as_written()
  var drawn = List<List<u8>>()
  for _ in 0..2 {
    start = Stdout.out.size
    Stdin.after(1s, " ")
    Stdin.after(35s, "q")
    expect main() == 0
    drawn.push(copy Stdout.out[start..])
  }

  expect drawn[0] != drawn[1]
}

test "if I touch nothing, dawn comes on the terminal before two minutes are up" {
  run_as_written()
  Stdin.after(1s, " ")
  Stdin.after(120s, "q")
  expect main() == 0 and Stdout.out.contains("The deer got used to it.")
}
