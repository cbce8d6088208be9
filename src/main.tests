// These tests run the real main on a fake terminal. Time is simulated, so waiting takes no time.
import sockets { FakeSignals }
import system { FakeDisk, FakeEnv, FakeLog, FakeStdin, FakeStdout }
import tasks
import unix { FakeTerminal }

with Env = FakeEnv.new(),
  Fs, Disk, FileInfo, FileControl = FakeDisk.new(),
  Log = FakeLog.new(),
  Signals = FakeSignals.new(),
  Stdin = FakeStdin { input: [], stays_open: true },
  Stdout, Console = FakeStdout.new(),
  Terminal = FakeTerminal.new()

test "q and n quit without saving, and the terminal is put back" {
  // If the q were lost, the program would rightly keep running.
  run_as_written()
  Stdin.after(1s, "\rt")
  Stdin.after(2s, "qn")
  expect main() == 0 and Terminal.mode is :normal
  expect Stdout.out.contains("candidate") and Fs.files.is_empty()
}

test "Ctrl-C isn't a success" {
  run_as_written()
  Stdin.after(1s, "\x03")
  expect main() == 130
}

test "Ctrl-C leaves at once, without saving or asking" {
  run_as_written()
  Stdin.after(1s, "\rt")
  expect exit_code_after("\x03") == 130 and Stdout.out.contains("candidate")
  expect Fs.files.is_empty() and not Stdout.out.contains("aren't saved")
}

test "the terminal is put back after SIGTERM" {
  run_as_written()  // If the signal were lost, the program would rightly keep running.
  Signals.after(1s, :term)
  _ = main()
  expect Terminal.mode is :normal and Signals.exit_signal == :term
}

test "it says so if there's no terminal" {
  Terminal.attached = false
  expect main() == 1 and Log.lines.any(line => line.contains("can't use the terminal"))
}

test "--help prints the usage" {
  run_as_written()
  Env.arguments = ["--help"]
  tasks.each_index(1, _ => { _ = main() })  // It ends by quitting, which a test can't do itself.
  expect Stdout.out.starts_with("usage: stepper [FILE]")
}

test "a second file is refused" {
  Env.arguments = ["a", "b"]
  expect main() == 2 and Log.lines.any(line => line.contains("too many arguments"))
}

fn exit_code_after(keys: Str) -> u8 {
  Stdin.after(2s, keys)
  main()
}

test "saved work carries on where it was, and needs no saving until there's a new move" {
  run_as_written()
  Stdin.after(1s, "\rt\r\x1b[Dxs")
  expect exit_code_after("q") == 0 and Stdout.out.contains("in stepper.json")
  expect exit_code_after("\x1b[D\rq") == 0 and Stdout.out.contains("branch 2 of 2")
}

test "the question before quitting can save, in the file that was named" {
  run_as_written()
  Env.arguments = ["mine.json"]
  expect exit_code_after("\rtq\x1b2tqs") == 0
  saved = notebook.load("mine.json") else panic("it wasn't saved")
  expect saved.current().moves() == [:time_out(:s1), :time_out(:s2)]
}

test "if the save fails, it says so and doesn't quit" {
  run_as_written()
  Fs.free_bytes = 0
  Stdin.after(1s, "\rtqs")
  expect exit_code_after("\x03") == 130 and Stdout.out.contains("Not saved")
}

test "after a save has failed, q still asks about the unsaved moves" {
  run_as_written()
  Fs.free_bytes = 0
  Stdin.after(1s, "\rtsq")
  expect exit_code_after("\x03") == 130 and Stdout.out.contains("aren't saved")
}

test "a damaged file is reported and left alone" {
  run_as_written()
  Fs.files["stepper.json"] = copy "shopping list".bytes
  expect main() == 1 and Log.lines.any(line => line.contains("isn't a file of saved histories"))
  expect Fs.files["stepper.json"] == "shopping list"
}
