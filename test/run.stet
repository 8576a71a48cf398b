// Types into the built program, PROGRAM, on a terminal of its own, and checks what it draws.
//
// Whole screens and whole games are tested in src/view_tests.
import settings
import ./terminals { Running }

fn main() {
  program = settings.text("PROGRAM") else panic("PROGRAM isn't set")
  var game = Running.start("{program}", rows: 24)
  game.press("", "Press Space to play")
  game.press(" ", "Map 1 of 8")

  // The last map is the largest, and a hint there is the longest search.
  game.press("nnnnnnnh", "Map 8 of 8")
  game.press("", "You can win in at most 9 trades")
  game.press("\x1b[B ", "#")

  // Every county that's opened is kept, and a held key opens many.
  game.press("n", "Map 1 of 8")
  for _ in 0..2000 {
    top_line = copy game.text().lines()[0]
    game.press("c", "n and p go back to seed")
    while game.text().starts_with(top_line) { game.watch(1ms) }
  }

  game.press("n", "Map 2 of 8")
  game.press("q", "")
  game.expect_exit(0)

  // Shutting Gold out of the last map is the hardest challenge. Seed 43's county can't meet it.
  var hardest = Running.start("{program} --map 8 --seats 0 --seed 42", rows: 22)
  hardest.press("", "Press Space to play")
  hardest.press(" h", "You can win in at most 39 trades")
  hardest.press("c", "seed 44")
  hardest.press("q", "")
  hardest.expect_exit(0)

  var refused = Running.start("{program} --map 2 --seats 0 --seed 43", rows: 22)
  refused.press("", "found no way to win")
  refused.expect_exit(2)
}
