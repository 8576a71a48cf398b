// Saves with the built program, PROGRAM, to check what a fake disk can't: the system's own locks
// and renames, and the limits in package.stet. The rules are tested in src/whole_runs.
import exec
import file_details
import io
import settings
import system { Setting }
import ./terminals { Running }

// From the top left corner, this trades row 1, column 3 for row 2, column 2, and goes back there.
const trade = "\x1b[C\x1b[C \x1b[B\x1b[D \x1b[A\x1b[D"

fn start(command: Command) -> Running {
  var game = Running.start(command, rows: 22)
  game.press("", "Each change is saved")
  game.press(" ", "Goal:")
  game
}

fn expect_in_report(command: Command, text: Str) {
  report = exec.output(command, timeout: 30s)
  if not report.contains(text) { panic("the report doesn't say {text}, but {report}") }
}

fn main() {
  program = settings.text("PROGRAM") else panic("PROGRAM isn't set")
  io.make_folders("work")
  file_details.make_symlink("work/a", "link")

  // Other games are refused however busy the first is, and a report always finds a whole save.
  var game = start("{program} --save link --seed 42")
  for _ in 0..20 {
    game.press("np".repeat(10), "")
    var second = Running.start("{program} --save work/a", rows: 22)
    second.press("", "another game is using it")
    second.expect_exit(1)
  }

  expect_in_report("{program} --report work/a", "Seed 42: 0 of 8 maps won")
  game.press(trade, "Trades 1,")
  game.kill()

  game = start("{program} --save work/a")
  game.press("", "Trades 1,")
  io.rename("work", "away")
  game.press(trade, "Work isn't saved!")
  game.press("", "Trades 2,")
  io.rename("away", "work")
  game.press("n", "Fernmont County")
  if game.text().contains("isn't saved") { panic("the warning stayed") }
  expect_in_report("{program} --report work/a", "2 trades and 0 hints so far")

  io.rename("work", "away")
  game.press("h", "Work isn't saved!")
  game.press("q", "your work isn't saved")
  game.expect_exit(1)

  change_the_link(program)
}

// The limits have to allow wherever the name leads now, and not just where it first did.
fn change_the_link(program: Setting) {
  io.make_folders("work")
  var game = start("{program} --save link --seed 42")
  io.remove("link")
  file_details.make_symlink("away/b", "link")
  game.press(trade, "Trades 1,")
  expect_in_report("{program} --report away/b", "1 trade and 0 hints so far")

  io.remove("link")
  game.press("q", "")
  game.expect_exit(0)
  expect_in_report("{program} --report link", "1 trade and 0 hints so far")
}
