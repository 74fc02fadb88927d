// These tests run the real main on a fake terminal. Time is simulated, so waiting takes no time.
import sockets { FakeSignals }
import system { FakeDisk, FakeEnv, FakeLog, FakeStdin, FakeStdout }
import unix { FakeTerminal }
import ./helpers { cant_reach, opening_find }

with Env = FakeEnv.new(),
  Fs, Disk, FileInfo, FileControl = FakeDisk.new(),
  Log = FakeLog.new(),
  Signals = FakeSignals.new(),
  Stdin = FakeStdin { input: [], stays_open: true },
  Stdout, Console = FakeStdout.new(),
  Terminal = FakeTerminal.new()

test "q quits, and the terminal is put back" {
  // If the q were lost, the program would rightly keep running.
  run_as_written()
  Stdin.after(2s, "q")
  expect main() == 0 and Terminal.mode is :normal
  expect Stdout.out.contains("backward")
}

test "Ctrl-C isn't a success" {
  run_as_written()
  Stdin.after(1s, "\x03")
  expect main() == 130
}

test "the terminal is put back after SIGTERM" {
  run_as_written()  // If the signal were lost, the program would rightly keep running.
  Signals.after(1s, :term)
  _ = main()
  expect Terminal.mode is :normal and Signals.exit_signal == :term
}

test "it says so if there's no terminal" {
  Terminal.attached = false
  expect main() == 1 and Log.lines.any(line => line.contains("can't use the terminal"))
}

test "--piece chooses the piece, and the score is printed at the end" {
  run_as_written()
  Env.arguments = ["--piece", "7", "--saves", "saves"]
  Stdin.after(1s, opening_find)
  Stdin.after(3s, "q")
  expect main() == 0 and Stdout.out.ends_with("Piece 7: 1 of 24 found, 10 points.\n")
}

// Seams are told from bars only by their color, so notes would run together if main didn't notice.
test "the roll is drawn without color under NO_COLOR, and only then" {
  run_as_written()
  has_no_color = each(false, true)
  Env.vars["TERM"] = each("xterm", "xterm-256color")
  if has_no_color { Env.vars["NO_COLOR"] = "1" }
  Stdin.after(1s, "q")
  expect main() == 0 and Stdout.out.contains("●") == has_no_color
}

test "Ctrl-Z and Ctrl-L are left to the terminal" {
  run_as_written()
  Env.arguments = ["--saves", "saves"]
  Stdin.after(1s, each("\x1a", "\x0c"))
  Stdin.after(2s, "q")

  // Either one has the screen drawn again, and the game never sees it, so the welcome stays.
  expect main() == 0 and Stdout.out.utf8_lossy().count("Press Space on") == 2
}

test "with no home folder she's warned but can play, and is told why her tip isn't saved" {
  run_as_written()
  Stdin.after(1s, "tqq")
  expect main() == 1 and Log.lines.any(line => line.contains("there's no home folder"))
  expect Stdout.out.contains(cant_reach)
}

test "with no home folder, --list says to name a folder" {
  Env.arguments = ["--list"]
  expect main() == 1 and Stdout.out.is_empty()
  expect Log.lines
    == ["hidden-tune: can't list the hunts: there's no home folder, so name a folder with --saves"]
}

test "Ctrl-C, Ctrl-Z and Ctrl-L keep their meanings while q's question is showing" {
  run_as_written()
  (key, exit_code, times_drawn) = each(("\x03", 130, 1), ("\x1a", 1, 2), ("\x0c", 1, 2))
  Stdin.after(1s, "tq")
  Stdin.after(2s, key)
  Stdin.after(3s, "q")
  expect Int(main()) == exit_code and Stdout.out.utf8_lossy().count("Press q again") == times_drawn
}
