// These tests run the real main on a fake terminal and disk. Time is simulated.
import sockets { FakeSignals }
import system { FakeDisk, FakeEnv, FakeLog, FakeStdin, FakeStdout }
import unix { FakeTerminal }
import extra/tui

with Env = FakeEnv { vars: Map(), arguments: ["bar.log"] },
  Fs, Disk, FileInfo, FileControl = FakeDisk.new(),
  Log = FakeLog.new(),
  Signals = FakeSignals.new(),
  Stdin = FakeStdin { input: [], stays_open: true },
  Stdout, Console = FakeStdout.new(),
  Terminal = FakeTerminal.new()

test "it shows the log's sets, q quits, and the terminal is put back" {
  run_as_written()  // If the q were lost, the program would rightly keep running.
  Fs.files["bar.log"] = copy "work 100\n0 1\n1 0.5\n2 1\n3 0.6\n4 1\n5 1\n".bytes
  Stdin.after(1s, "q")
  expect main() == 0 and Terminal.mode is :normal
  expect Stdout.out.contains("STOP: rep 2 was 20% slower")
  expect Stdout.out.ends_with(" 1 work      100 kg ×2  0.50 STOP\n")
}

test "a repetition that ends just before q is in the sets that are printed" {
  run_as_written()
  Fs.files["bar.log"] = copy "work 100\n0 1\n1 0.5\n2 1\n3 0.6\n4 1\n".bytes
  Stdin.after(1s, "q")
  expect main() == 0 and Stdout.out.ends_with(" 1 work      100 kg ×2  0.50 STOP\n")
}

// What the program printed after it left the full screen.
fn printed() -> List<Text> {
  after = Stdout.out.cut_bytes("\x1b[?1049l").1 else panic("it left the full screen")
  after.utf8_lossy().lines().map(line => copy line)
}

test "the sets are printed under each lifter's name, in turn order, with ? last" {
  run_as_written()
  var log = "0 1.4\n"
  for at, (lifter, load, up_seconds) in [
    ("Ana", 60, 0.6),
    ("Ben", 40, 0.75),
    ("Ana", 100, 0.75),
    ("Ben", 60, 1.0),
    ("Ana Maria", 80, 0.5),
  ] {
    bottom = 3.0 * F64(at) + 1.0
    log.add("lifter {lifter}\nwarmup {load}\n")
    log.add("{bottom} 0.8\n{bottom + up_seconds} 1.4\n{bottom + 2.0} 1.4\n")
  }

  ana = "Ana\n 1 warm-up    60 kg ×1  1.00\n 3 warm-up   100 kg ×1  0.80\n"
  ben = "Ben\n 2 warm-up    40 kg ×1  0.80\n 4 warm-up    60 kg ×1  0.60\n"
  (option, named) = each(("--cap=200", ana + ben), ("--lifters=Cy,Ben", ben + ana))
  Env.arguments = ["bar.log", option]
  Fs.files["bar.log"] = concat([log, "lifter José\n"])
  Stdin.after(1s, "q")
  expect main() == 0 and printed().join("\n") == named + "?\n 5 warm-up    80 kg ×1  1.20"
}

test "if nobody was named, only the sets are printed, with nothing squeezed" {
  run_as_written()
  Fs.files["bar.log"] = copy "lifter ?\nwork 101.25\n0 1\n1 0.5\n2 1\n3 0.6\n4 1\n".bytes
  Stdin.after(1s, "\tq")
  expect main() == 0 and printed() == [" 1 work    101.25 kg ×2  0.50 STOP"]
}

// The warm-ups are on a line that reaches 0.5 m/s at 100 kg. The last repetition begins 3 s after
// the one before, and is a tenth slower.
const warmups = """
  warmup 20
  0 0
  1 -1.3
  2 0
  warmup 60
  3 -0.9
  4 0
  6 0
  7 -0.81
  8 0
  9 0

  """

// What the terminal showed just before the program left the full screen.
fn last_screen() -> Text {
  var screen = tui.Pane.new(80, 24, 0)
  _ = screen.push(Stdout.out.cut_bytes("\x1b[?1049l").0)
  screen.frame(0).text()
}

const readme: [u8] = embed "../README.md"

test "README.md's example runs as shown" {
  run_as_written()
  [_, log, command, screen, ..] =
    readme.utf8_lossy().split_text("```\n").list() else panic("it has a log and a screen")
  expect command.contains("tmp/main bar.log --cap 140\n")
  Env.arguments = ["bar.log", "--cap", "140"]
  Fs.files["bar.log"] = copy log.bytes
  Stdin.after(1s, "q")
  expect main() == 0 and last_screen().lines().map(line => line.trim_end()) == screen.lines()
}

test "each option reaches the screen" {
  run_as_written()
  (options, expected) = each(
    ("--stop=11", "rep 2 · 10% slower"),
    ("--stop=10", "STOP: rep 2"),
    ("--range=81", "60 kg ×2  0.90"),
    ("--range=82", "60 kg ×1  0.90"),
    ("--rest=4s", "60 kg ×2  0.90"),
    ("--rest=3s", "60 kg ×1  0.81"),
    ("--jump=20", "Press c to set a cap"),
    ("--cap=74", "72.5 kg at about"),
    ("--cap=200", "80 kg at about"),
    ("--cap=200 --jump=30", "90 kg at about"),
    ("--cap=200 --target=0.8", "70 kg at about"),
    ("--cap=74 --lifters=Ana:200,Ben", "80 kg at about"),
    ("--cap=74 --lifters=Ben,Ana:200", "72.5 kg at about"),
    ("--cap=74 --bar=16", "73.5 kg at about"),
    ("--cap=74 --plates=20x3,1x2", "62 kg at about"),
  )

  Env.arguments = ["bar.log"] + options.words().map(word => copy word)
  Fs.files["bar.log"] = copy warmups.bytes
  Stdin.after(1s, "q")
  expect main() == 0 and last_screen().contains(expected)
}

test "it waits for a log that isn't there yet" {
  run_as_written()
  Stdin.after(1s, "q")
  expect main() == 0 and Stdout.out.contains("no such file")
}

test "a bad option is refused" {
  run_as_written()
  option =
    each("--stop=0", "--stop=100", "--range=9", "--cap=0", "--target=0", "--rest=0s", "--plates=20")
  Env.arguments = ["bar.log", option]
  expect main() == 2
}

test "a bad list of lifters is refused, with a message" {
  run_as_written()
  Env.arguments = ["bar.log", "--lifters", each("Ana,ana", "Ana:0", "Maximiliano", "")]
  expect main() == 2 and Log.lines.any(line => line.contains("--lifters takes"))
}

test "it takes a log or --demo, and not both" {
  run_as_written()
  Env.arguments = each([], ["bar.log", "--demo"])
  expect main() == 2
}

test "the demo warms up, and then its work set is called" {
  run_as_written()
  Env.arguments = ["--demo"]
  Stdin.after(80s, "q")
  expect main() == 0
  expect Stdout.out.contains("40 kg ×3") and not Stdout.out.contains("40 kg ×4")
  expect Stdout.out.contains("Set 4 · work · 100 kg")
  expect Stdout.out.contains("STOP: rep 6")
}

test "Ctrl-C isn't a success" {
  run_as_written()
  Stdin.after(1s, "\x03")
  expect main() == 130
}

test "the terminal is put back after SIGTERM" {
  run_as_written()  // If the signal were lost, the program would rightly keep running.
  Signals.after(1s, :term)
  _ = main()
  expect Terminal.mode is :normal and Signals.exit_signal == :term
}

test "it says so if there's no terminal" {
  Terminal.attached = false
  expect main() == 1 and Log.lines.any(line => line.contains("can't use the terminal"))
}
