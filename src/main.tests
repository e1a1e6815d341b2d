// These tests run the real main on a fake terminal. Time is simulated, so waiting takes no time.
import sockets { FakeSignals }
import system { FakeDisk, FakeEnv, FakeLog, FakeStdin, FakeStdout }
import unix { FakeTerminal }

with Env = FakeEnv.new(),
  Fs, Disk, FileInfo, FileControl = FakeDisk.new(),
  Log = FakeLog.new(),
  Signals = FakeSignals.new(),
  Stdin = FakeStdin { input: [], stays_open: true },
  Stdout, Console = FakeStdout.new(),
  Terminal = FakeTerminal.new()

test "q quits, and the terminal is put back" {
  // If the q were lost, the program would rightly keep running.
  run_as_written()
  Stdin.after(2s, "q")
  expect main() == 0 and Terminal.mode is :normal
  expect Stdout.out.contains("Physical pages")
}

test "Esc and the next key are two keys, even if they arrive together" {
  run_as_written()
  Stdin.after(1s, "k\x1b\r")
  Stdin.after(2s, "q")
  expect main() == 0 and Stdout.out.contains("type it in hex")
}

test "Ctrl-C isn't a success" {
  run_as_written()
  Stdin.after(1s, "\x03")
  expect main() == 130
}

test "the terminal is put back after SIGTERM" {
  run_as_written()  // If the signal were lost, the program would rightly keep running.
  Signals.after(1s, :term)
  _ = main()
  expect Terminal.mode is :normal and Signals.exit_signal == :term
}

test "it says so if there's no terminal" {
  Terminal.attached = false
  expect main() == 1 and Log.lines.any(line => line.contains("can't use the terminal"))
}

test "--print writes the seed's machine, with no terminal" {
  run_as_written()
  Terminal.attached = false
  Env.arguments = ["--seed", "7", "--print"]
  expect main() == 0 and snapshot.parse(Stdout.out.utf8_lossy()) == invent.from_seed(7)
}

test "a snapshot is loaded" {
  run_as_written()
  Fs.files["m.txt"] = copy "levels 1 1\noffset 4\npages 2\nprocess 1 lonely".bytes
  Env.arguments = ["m.txt"]
  Stdin.after(1s, "q")
  expect main() == 0 and Stdout.out.contains("lonely")
}

const every_kind_of_line = """
  levels 2 1
  offset 4
  pages 3

  process 7 my shell
    0x00 0x00 read-only     shell code
    0x10 0x01 copy-on-write
    0x70 0x02 writable      stack

  process 2 spy
    0x30 0x02 no-access     secrets

  """

test "a snapshot is printed as it was written, or else refused whole" {
  run_as_written()
  Env.arguments = ["m.txt", "--print"]
  Fs.files["m.txt"] = concat([every_kind_of_line, "0x40 0x01 writable"])
  expect main() == 1 and Stdout.out.is_empty()
  expect Log.lines
    == ["pagetables: line 12: a physical page can't be both writable and copy-on-write"]

  Fs.files["m.txt"] = copy every_kind_of_line.bytes
  expect main() == 0 and Stdout.out.utf8_lossy() == every_kind_of_line
}

test "a page can't be both shared-write and copy-on-write" {
  run_as_written()
  (first, second) = each(("shared-write", "copy-on-write"), ("copy-on-write", "shared-write"))
  Env.arguments = ["m.txt"]
  Fs.files["m.txt"] =
    concat(["levels 2 2\noffset 4\npages 1\nprocess 1 a\n0 0 {first}\n16 0 {second}"])
  expect main() == 1
  expect Log.lines
    == ["pagetables: line 6: a physical page can't be both shared-write and copy-on-write"]
}

const written_both_ways = """
  levels 2 2
  offset 4
  pages 1

  process 1 a
    0x00 0x00 shared-write  buffer
    0x10 0x00 writable

  """

test "a page can be both shared-write and writable, and each word is printed back" {
  run_as_written()
  Env.arguments = ["m.txt", "--print"]
  Fs.files["m.txt"] = copy written_both_ways.bytes
  expect main() == 0 and Stdout.out.utf8_lossy() == written_both_ways
}

test "a # after a no-break space starts no comment" {
  run_as_written()
  header = "levels 2 2\noffset 4\npages 1\n\n"
  Env.arguments = ["m.txt", "--print"]
  Fs.files["m.txt"] = concat([header, "process 1 a\u{a0}#b #c"])
  expect main() == 0 and Stdout.out.utf8_lossy() == "{header}process 1 a\u{a0}#b\n"
}

test "a snapshot that's wrong or missing is reported" {
  run_as_written()
  Env.arguments = ["m.txt"]
  expect main() == 1 and Log.lines == ["pagetables: \"m.txt\": no such file or folder"]

  Fs.files["m.txt"] = copy "levels 1 1\noffset 0".bytes
  expect main() == 1
  expect Log.lines[1] == "pagetables: line 2: expected `offset` and a number of bits from 1 to 16"
}

test "a snapshot and a seed can't both be given" {
  Env.arguments = ["m.txt", "--seed", "7"]
  expect main() == 2
}
