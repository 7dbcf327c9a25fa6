// Runs a program on a terminal of its own, for the scripts beside this file.
import exec
import net
import tasks
import unix
import extra/tui

const columns = 100
const rows = 24

pub fn program() -> Setting { Env.get("PROGRAM") else panic("PROGRAM isn't set") }

pub type Monitor { child: exec.Child, pub terminal: net.ConnId, screen: tui.Pane }

pub fn Monitor.start(command: Command) -> Monitor {
  options = exec.Start {
    input: :terminal,
    output: :terminal,
    rows,
    columns,
    input_permit: exec.any_input(),
  }

  :started(child) = exec.start(command, options) else panic("it didn't start")
  terminal = Exec.stream(child, :input) else panic("it has no terminal")
  Monitor { child, terminal, screen: tui.Pane.new(columns, rows, 0) }
}

// Plays the program's output on a terminal emulator, until a line there has all of these parts.
pub fn Monitor.wait_for(edit self, parts: [Str]) {
  deadline = Clock.monotonic() + 60s
  loop {
    shown = @screen.frame(0).text()
    if shown.lines().any(line => parts.all(part => line.contains(part))) { return }
    output = tasks.limit_waits(deadline - Clock.monotonic(), () => @terminal.next()) catch _ {
      none
    }

    if output is none or Clock.monotonic() > deadline {
      panic("it didn't show {parts}, but {shown}")
    }

    _ = @screen.push(output else [])
  }
}

// Returns the most memory that it used, or this script's own peak if that's higher.
pub fn Monitor.quit(take self) -> ignorable Int {
  @terminal.add("q")

  // Read to the end, since it can't end while the terminal's buffer is full.
  while tasks.limit_waits(10s, () => @terminal.next()) is not none {}
  _ = Exec.wait_without_reaping(@child)
  :ok(_, _, peak) = Exec.resource_usage(@child) else panic("its memory can't be measured")
  if not exec.wait_for_end(@child) is :exited(0) { panic("it didn't end cleanly") }
  :ok(_, _, own_peak) =
    Process.resource_usage() else panic("this script's memory can't be measured")
  peak else own_peak
}

// An ordinary word of five letters, which is different for each number below 100,000.
pub fn word_for(number: Size) -> Text {
  number.zero_pad(5).bytes.map(digit => "{Char("ghjklmpqrs"[digit - '0'])}").join("")
}
