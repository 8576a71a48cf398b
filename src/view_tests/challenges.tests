// Playing the map whose goal `--seats` has set.
import ../app { App }
import ../helpers/moves { challenged }
import ../helpers/races { read_races }
import ../helpers/screens { trade_at, trade_by_keys, type_keys }

const closing_line = "Nobody changed a vote. Drawing lines to pick the winner is gerrymandering."

fn votes(state: App) -> Text {
  state.game.races().map(race => "{race.gold}–{race.purple}").join(" ")
}

test "a challenge has its own title, goal, advice and closing line" {
  var state = challenged(:pack, 2, 42)
  first = type_keys(edit state, "")
  expect first.lines()[0] == "Map 2 of 8: Challenge  Fernmont County, seed 42"
  expect first.lines()[1] == "Goal: Make the seats Gold 2, Purple 3."
  expect first.lines().has("Same voters, new goal.")
  expect votes(state) == "6–9 12–3 6–9 0–15 6–9" and votes(state) == votes(App(:pack, 42))

  won = trade_at(edit state, (2, 3), (2, 5))
  expect won.contains("You won in 1 trade. Par is 1.") and won.lines().has(closing_line)
  expect not won.lower_ascii().contains("packing")
}

test "the usual goal doesn't win a challenge" {
  var state = challenged(:first_trade, 0, 42)
  expect type_keys(edit state, "").contains("Goal: Make the seats Gold 0, Purple 3.")
  usual = trade_at(edit state, (1, 4), (3, 4))
  expect usual.contains("Seats Gold 2 Purple 1") and not usual.contains("You won")

  _ = type_keys(edit state, "u")
  for (first, second) in [((1, 3), (3, 5)), ((2, 3), (2, 5)), ((1, 2), (2, 3))] {
    expect not trade_at(edit state, first, second).contains("You won")
  }

  expect trade_at(edit state, (1, 1), (2, 4)).contains("You won in 4 trades.")
  expect votes(state) == "6–9 6–9 6–9"
}

test "a tie doesn't win a challenge" {
  var state = challenged(:fair_share, 1, 42)
  _ = trade_at(edit state, (3, 6), (4, 5))
  tied = trade_at(edit state, (2, 3), (4, 1))
  expect tied.contains("Seats Gold 1 Purple 3 Tied 1") and not tied.contains("You won")
  expect votes(state).starts_with("9–9 ")
  _ = type_keys(edit state, "uu")
  expect trade_at(edit state, (2, 3), (4, 1)).contains("You won in 1 trade.")
}

test "hints lead to a challenge's goal, within par" {
  var state = challenged(:crack, 3, 42)
  _ = trade_at(edit state, (1, 4), (2, 3))
  expect trade_at(edit state, (1, 6), (3, 6)).contains("Final map: Gold 3 Purple 2")

  var screen = type_keys(edit state, "r")
  for _ in 0..state.game.puzzle.solution.size {
    _ = type_keys(edit state, "h")
    if state.game.hint is some(hinted) { screen = trade_by_keys(edit state, copy hinted) }
  }

  expect screen.contains("Final map: Gold 3 Purple 2")
}

test "n leaves a challenge, p comes back to it, and c keeps its goal" {
  var state = challenged(:pack, 2, 42), usual = App(:fair_share, 42)
  _ = trade_at(edit state, (2, 1), (4, 2))
  next = type_keys(edit state, "n")
  expect next.starts_with("Map 3 of 8: Fair share  Coldmont County") and next.contains("par 3")
  expect next == type_keys(edit usual, "")

  back = type_keys(edit state, "p")
  expect back.starts_with("Map 2 of 8: Challenge  Fernmont County") and back.contains("Trades 1,")
  other = type_keys(edit state, "c")
  expect other.lines()[0] == "Map 2 of 8: Challenge  Wrenhaven County, seed 43"
  expect other.lines()[1] == "Goal: Make the seats Gold 2, Purple 3."
  expect trade_at(edit state, (3, 4), (3, 5)).contains("You won in 1 trade.")
}

test "a challenge on the largest map fits, in play and after a win" {
  var state = challenged(:landslide, 3, 42)
  first = type_keys(edit state, "")
  expect first.contains("Goal: Make the seats Gold 3, Purple 4.") and not first.contains("…")
  _ = trade_at(edit state, (3, 6), (4, 5))
  won = trade_at(edit state, (5, 5), (5, 7))
  expect won.count("●") + won.count("○") == 2 * 168 and not won.contains("…")
  expect won.contains("s show the races") and read_races(edit state)[1].contains("D 14–10 Gold")
}
