// Runs the built program on a terminal of its own, for the scripts in this folder.
import exec
import tasks
import extra/tui

// `screen` is a terminal emulator, on which the program's output is played.
pub type Running { child: exec.Child, screen: tui.Pane }

pub fn Running.start(command: Command, rows: Int) -> Running {
  options = exec.Start {
    input: :terminal,
    output: :terminal,
    error: :terminal,
    rows,
    columns: 80,
    input_permit: exec.any_input(),
  }

  :started(child) = exec.start(command, options) else panic("it didn't start")
  Running { child, screen: tui.Pane.new(80, rows, 0) }
}

pub fn Running.text(self) -> Text { @screen.frame(0).text() }

// Types the keys, and waits until the screen shows `text`.
pub fn Running.press(edit self, keys: Str, text: Str, timeout: Duration = 10s) {
  terminal = Exec.stream(@child, :input) else panic("it has no terminal")
  terminal.add(keys.bytes)
  while not @text().contains(text) {
    output = tasks.limit_waits(timeout, () => terminal.next()) catch _ { none }
    _ = @screen.push(output else panic("it didn't show {text}, but {@text()}"))
  }
}

// Keeps the screen up to date for this long.
pub fn Running.watch(edit self, time: Duration) {
  terminal = Exec.stream(@child, :input) else panic("it has no terminal")
  tasks.limit_waits(time, () => {
    while (terminal.next() catch _ { none }) is some(output) { _ = @screen.push(output) }
  })
}

// Types the keys at 30 a second, which is how fast a held key repeats.
pub fn Running.type_steadily(edit self, keys: Str) {
  for key in keys.chars {
    @press("{key}", "")
    @watch(1s / 30)
  }
}

pub fn Running.resize(edit self, columns: Int, rows: Int) {
  terminal = Exec.stream(@child, :input) else panic("it has no terminal")
  @screen.resize(columns, rows)
  if Exec.resize(terminal, rows, columns) is :failed(_) { panic("it can't be resized") }
}

pub fn Running.kill(take self) {
  _ = Exec.signal(@child, :kill, false)
  _ = exec.wait_for_end(@child)
}

pub fn Running.expect_exit(take self, code: Int) {
  terminal = Exec.stream(@child, :input) else panic("it has no terminal")

  // Read to the end, since it can't end while the terminal's buffer is full.
  while tasks.limit_waits(10s, () => terminal.next()) is not none {}
  if exec.wait_for_end(@child) != :exited(code) { panic("it didn't exit with {code}") }
}
