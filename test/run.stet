// Types into the built program, PROGRAM, on a terminal of its own, and checks what it draws.
//
// Whole screens and whole games are tested in src/view.tests.
import settings
import ./terminals { Running }

fn main() {
  program = settings.program("PROGRAM") else panic("PROGRAM isn't set")
  var game = Running.start(program, rows: 24)
  game.press("", "Press Space to play")
  game.press(" ", "Map 1 of 8")

  // The last map is the largest, and a hint there is the longest search.
  game.press("nnnnnnnh", "Map 8 of 8")
  game.press("", "You can win in at most 9 trades")
  game.press("\x1b[B ", "#")

  // Every county that's opened is kept, and a held key opens many.
  game.press("n{"c".repeat(2000)}", "n and p go back to seed")
  game.press("n", "Map 2 of 8")
  game.press("q", "")
  game.expect_exit(0)
}
