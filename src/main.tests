// These tests run the real main on a fake terminal and disk. Time is simulated.
import sockets { FakeSignals }
import system { FakeDisk, FakeEnv, FakeLog, FakeStdin, FakeStdout }
import unix { FakeTerminal }

with Env = FakeEnv { vars: Map(), arguments: ["bar.log"] },
  Fs, Disk, FileInfo, FileControl = FakeDisk.new(),
  Log = FakeLog.new(),
  Signals = FakeSignals.new(),
  Stdin = FakeStdin { input: [], stays_open: true },
  Stdout, Console = FakeStdout.new(),
  Terminal = FakeTerminal.new()

test "it shows the log's sets, q quits, and the terminal is put back" {
  run_as_written()  // If the q were lost, the program would rightly keep running.
  Fs.files["bar.log"] = copy "work 100\n0 1\n1 0.5\n2 1\n3 0.6\n4 1\n5 1\n".bytes
  Stdin.after(1s, "q")
  expect main() == 0 and Terminal.mode is :normal
  expect Stdout.out.contains("STOP: rep 2 was 20% slower")
  expect Stdout.out.ends_with(" 1 work      100 kg ×2  0.50 STOP\n")
}

test "it waits for a log that isn't there yet" {
  run_as_written()
  Stdin.after(1s, "q")
  expect main() == 0 and Stdout.out.contains("no such file")
}

test "a bad option is refused" {
  run_as_written()
  option =
    each("--stop=0", "--stop=100", "--range=9", "--cap=0", "--target=0", "--rest=0s", "--plates=20")
  Env.arguments = ["bar.log", option]
  expect main() == 2
}

test "it takes a log or --demo, and not both" {
  run_as_written()
  Env.arguments = each([], ["bar.log", "--demo"])
  expect main() == 2
}

test "the demo warms up, and then its work set is called" {
  run_as_written()
  Env.arguments = ["--demo"]
  Stdin.after(80s, "q")
  expect main() == 0
  expect Stdout.out.contains("40 kg ×3") and not Stdout.out.contains("40 kg ×4")
  expect Stdout.out.contains("Set 4 · work · 100 kg")
  expect Stdout.out.contains("STOP: rep 6")
}

test "Ctrl-C isn't a success" {
  run_as_written()
  Stdin.after(1s, "\x03")
  expect main() == 130
}

test "the terminal is put back after SIGTERM" {
  run_as_written()  // If the signal were lost, the program would rightly keep running.
  Signals.after(1s, :term)
  _ = main()
  expect Terminal.mode is :normal and Signals.exit_signal == :term
}

test "it says so if there's no terminal" {
  Terminal.attached = false
  expect main() == 1 and Log.lines.any(line => line.contains("can't use the terminal"))
}
