// Times the built program, PROGRAM, while it searches. In other tests a search takes no time.
import exec
import settings
import ./terminals { Running }

// From the top left corner, this trades row 3, column 6 for row 4, column 5.
const trade = "\x1b[B\x1b[B{"\x1b[C".repeat(5)} \x1b[B\x1b[D "

fn start(command: Command) -> Running {
  var game = Running.start(command, rows: 22)
  game.press("", "Press Space to play")
  game.press(" ", "Goal:")
  game
}

fn expect_to_leave(take game: Running, after: Str, key: Str, code: Int) {
  game.type_steadily(after)
  pressed = Clock.monotonic()
  game.press(key, "")
  game.expect_exit(code)
  waited = Clock.monotonic() - pressed
  if waited > 3s { panic("after {after}, it took {waited} to leave") }
}

fn main() {
  program = settings.text("PROGRAM") else panic("PROGRAM isn't set")
  hardest: Command = "{program} --map 8 --seats 0 --seed 42"
  expect_to_leave(start(hardest), "c".repeat(120), "\x03", 130)
  expect_to_leave(start(hardest), "c".repeat(120), "q", 0)
  expect_to_leave(start(hardest), "hr".repeat(60), "q", 0)

  // Keys wait their turn behind h, so a held h mustn't search each time.
  var hinted = start(hardest)
  hinted.press("{"h".repeat(240)}?", "Press Space to play")
  expect_to_leave(hinted, "", "q", 0)

  var saving = start("{program} --map 8 --seed 42 --save a")
  saving.press(trade, "Trades 1,")
  expect_to_leave(saving, "c".repeat(120), "q", 0)
  report = exec.output("{program} --report a", timeout: 30s)
  if not (report.cut_text("Coldwick County, seed 42").1 else "").contains(
    "1 trade and 0 hints so far"
  ) {
    panic("the trade isn't in {report}")
  }

  slowest: Command = "{program} --map 8 --seats 0 --seed 51"
  var slow = start(slowest), shrunk = start(slowest)
  shrunk.press("c", "")
  shrunk.watch(1s)
  shrunk.resize(79, 22)

  pressed = Clock.monotonic()
  slow.press("c", "")
  slow.watch(1.5s)
  if not ["Looking for a county...", "seed 60"].any(text => slow.text().contains(text)) {
    panic("it looks as if it has hung")
  }

  slow.press("", "Challenge  Fernbury County, seed 60", timeout: 60s)
  slow.press("", "arrows move")
  if slow.text().contains("Looking") { panic("it still says that it's looking") }
  expect_to_leave(slow, "", "q", 0)

  // A small terminal doesn't show when its search ends, so it gets twice what the same one took.
  shrunk.watch(Clock.monotonic() - pressed)
  expect_county_once_enlarged(shrunk)
}

fn expect_county_once_enlarged(take game: Running) {
  if game.text().trim() != "Enlarge the terminal to 80 by 22, or press q to quit." {
    panic("a small terminal shows {game.text()}")
  }

  game.resize(80, 22)
  game.press("", "q quit")
  if not game.text().contains("Fernbury County, seed 60") or game.text().contains("Looking") {
    panic("the search didn't end behind the small terminal: {game.text()}")
  }

  expect_to_leave(game, "", "q", 0)
}
