// These tests run the real main on a fake terminal. Time is simulated, so waiting takes no time.
import sockets { FakeSignals }
import system { FakeDisk, FakeEnv, FakeLog, FakeStdin, FakeStdout }
import unix { FakeTerminal }

with Env = FakeEnv.new(),
  Fs, Disk, FileInfo, FileControl = FakeDisk.new(),
  Log = FakeLog.new(),
  Signals = FakeSignals.new(),
  Stdin = FakeStdin { input: [], stays_open: true },
  Stdout, Console = FakeStdout.new(),
  Terminal = FakeTerminal.new()

test "q quits, and the terminal is put back" {
  // If the q were lost, the program would rightly keep running.
  run_as_written()
  Stdin.after(2s, "q")
  expect main() == 0 and Terminal.mode is :normal
  expect Stdout.out.contains("Physical pages")
}

test "Ctrl-C isn't a success" {
  run_as_written()
  Stdin.after(1s, "\x03")
  expect main() == 130
}

test "the terminal is put back after SIGTERM" {
  run_as_written()  // If the signal were lost, the program would rightly keep running.
  Signals.after(1s, :term)
  _ = main()
  expect Terminal.mode is :normal and Signals.exit_signal == :term
}

test "it says so if there's no terminal" {
  Terminal.attached = false
  expect main() == 1 and Log.lines.any(line => line.contains("can't use the terminal"))
}

test "--print writes the seed's machine, with no terminal" {
  run_as_written()
  Terminal.attached = false
  Env.arguments = ["--seed", "7", "--print"]
  expect main() == 0 and snapshot.parse(Stdout.out.utf8_lossy()) == invent.from_seed(7)
}

test "a snapshot is loaded" {
  run_as_written()
  Fs.files["m.txt"] = copy "levels 1 1\noffset 4\npages 2\nprocess 1 lonely".bytes
  Env.arguments = ["m.txt"]
  Stdin.after(1s, "q")
  expect main() == 0 and Stdout.out.contains("lonely")
}

test "a snapshot that's wrong or missing is reported" {
  run_as_written()
  Env.arguments = ["m.txt"]
  expect main() == 1 and Log.lines == ["pagetables: \"m.txt\": no such file or folder"]

  Fs.files["m.txt"] = copy "levels 1 1\noffset 0".bytes
  expect main() == 1
  expect Log.lines[1] == "pagetables: line 2: expected `offset` and a number of bits from 1 to 16"
}

test "a snapshot and a seed can't both be given" {
  Env.arguments = ["m.txt", "--seed", "7"]
  expect main() == 2
}
