// Runs the built program, PROGRAM, on a terminal of its own, and writes a log while it watches.
import exec
import io
import net
import settings
import tasks
import extra/tui

// Plays the program's output on `screen`, which is a terminal emulator, until that shows `text`.
fn wait_for(terminal: net.Conn, edit screen: tui.Pane, text: Str) {
  while not screen.frame(0).text().contains(text) {
    output = tasks.limit_waits(10s, () => terminal.next()) catch _ { none }
    _ = screen.push(output else panic("it didn't show {text}, but {screen.frame(0).text()}"))
  }
}

fn main() {
  program = settings.program("PROGRAM") else panic("PROGRAM isn't set")
  options = exec.Start {
    input: :terminal,
    output: :terminal,
    rows: 24,
    columns: 80,
    input_permit: exec.any_input(),
  }

  :started(child) = exec.start("{program} bar.log", options) else panic("it didn't start")
  terminal = Exec.stream(child, :input) else panic("it has no terminal")
  var screen = tui.Pane.new(80, 24, 0)
  wait_for(terminal, edit screen, "waiting for")
  io.append_lines("bar.log", "work 100\n0 1\n1 0.5\n2 1\n3 1\n")
  wait_for(terminal, edit screen, "100 kg ×1  0.50")
  io.append_lines("bar.log", "4 0.6\n5 1\n6 1\n")
  wait_for(terminal, edit screen, "100 kg ×2  0.50 STOP")
  terminal.add("c200\rt0.62\r".bytes)
  wait_for(terminal, edit screen, "90 kg, down 10")
  wait_for(terminal, edit screen, "set 1: 100 kg at 0.50 m/s")
  io.append_lines("bar.log", "lifter Ana\nlifter José\n7 0.5\n8 1\n9 1\n")
  wait_for(terminal, edit screen, "2 José warm-up")
  terminal.add("\t".bytes)
  wait_for(terminal, edit screen, "Ana is up")
  terminal.add("\x1b[DNana\r".bytes)
  wait_for(terminal, edit screen, "1 Ana work 100 kg ×2 0.50 STOP")
  terminal.add("c200\r".bytes)
  io.append_lines("bar.log", "work 100\n10 0.4\n10.55 0.75\n11 0.75\n12 0.4\n")
  wait_for(terminal, edit screen, "No full lift in set 3.")
  io.rename("bar.log", "yesterday.log")
  io.append_lines("bar.log", "warmup 40\n0 0\n0.1 1.4\n1 0.7\n2 1.4\n3 1.4\n")
  io.append_lines("bar.log", "warmup 60\n4 0.9\n5 1.4\n6 1.4\n")
  wait_for(terminal, edit screen, "60 kg at about 0.50 m/s")
  terminal.add("q".bytes)

  // Read to the end, since it can't end while the terminal's buffer is full.
  while tasks.limit_waits(10s, () => terminal.next()) is not none {}
  if not exec.wait_for_end(child) is :exited(0) { panic("it didn't end cleanly") }
}
