// These tests run the real main on a fake terminal. Time is simulated, so waiting takes no time.
import sockets { FakeSignals }
import system { FakeDisk, FakeEnv, FakeLog, FakeStdin, FakeStdout }
import unix { FakeTerminal }

fn disk_with_board() -> FakeDisk {
  var disk = FakeDisk.new()
  disk.files["a.board"] = copy "pad TP1 top round 0 0 1".bytes
  disk
}

with Env = FakeEnv { arguments: ["a.board"] },
  Fs, Disk, FileInfo, FileControl = disk_with_board(),
  Log = FakeLog.new(),
  Signals = FakeSignals.new(),
  Stdin = FakeStdin { input: [], stays_open: true },
  Stdout, Console = FakeStdout.new(),
  Terminal = FakeTerminal.new()

test "q quits, and the terminal is put back" {
  // If the q were lost, the program would rightly keep running.
  run_as_written()
  Stdin.after(1s, "f")
  Stdin.after(2s, "q")
  expect main() == 0 and Terminal.mode is :normal
  expect Stdout.out.contains("layer bottom")
}

test "q doesn't quit while the help is open" {
  run_as_written()
  Stdin.after(1s, "?")
  Stdin.after(2s, "q")
  Stdin.after(3s, "f")
  Stdin.after(4s, "q")
  expect main() == 0 and Stdout.out.contains("layer bottom")
}

test "Ctrl-C isn't a success" {
  run_as_written()
  Stdin.after(1s, "\x03")
  expect main() == 130
}

test "the terminal is put back after SIGTERM" {
  run_as_written()  // If the signal were lost, the program would rightly keep running.
  Signals.after(1s, :term)
  _ = main()
  expect Terminal.mode is :normal and Signals.exit_signal == :term
}

test "it reports that it can't use the terminal if there's none" {
  Terminal.attached = false
  expect main() == 1 and Log.lines.any(line => line.contains("can't use the terminal"))
}

test "a bad file is refused before the terminal is taken over" {
  (text, message) = each(
    ("via 0 0 1\nvia 0 0", "copper: line 2: the diameter is missing"),
    ("# nothing yet", "copper: the board is empty"),
  )
  Fs.files["a.board"] = copy text.bytes
  expect main() == 1 and Log.lines == [message] and Stdout.out.is_empty()
}

test "a missing file is reported" {
  Fs.files.clear()
  expect main() == 1 and Log.lines == [`copper: "a.board": no such file or folder`]
}
