// Going between maps and counties, with n, p and c.
import ../app { App }
import ../helpers/screens {
  is_on_first_map, screen_after, top_line_after, trade_at, type_keys, win_by_keys,
}
import ../level { Level }

test "later maps change the goal" {
  expect screen_after("").contains("Goal: Win Gold more seats than Purple.")
  expect screen_after("nn")
    .contains("Goal: Match seats to vote share: 2 for Gold and 3 for Purple.")
  expect screen_after("nnn").contains("Goal: Win Purple all 5 seats.")
  expect screen_after("nnp").contains("Map 2 of 8")
  expect screen_after("c").contains("seed 2")
}

test "after the last map, n opens the first with the run's seed" {
  var state = App(:landslide, 42)
  expect top_line_after(edit state, each("n", "cn"))
    == "Map 1 of 8: One trade  Wrenford County, seed 42"
}

test "c changes one map's seed, and n and p go back to the run's" {
  var state = App(:first_trade, 4674)
  expect top_line_after(edit state, "c").ends_with("seed 4676")
  expect top_line_after(edit state, "n") == "Map 2 of 8: Packing  Milldale County, seed 4674"
  expect top_line_after(edit state, "ccp").ends_with("seed 4674") and state.level == :first_trade
}

test "on the first map p goes back to the run's seed, and does nothing if it's there" {
  expect screen_after("> p") == screen_after("> ")
  expect screen_after(">c> p") == screen_after(">")
}

test "another seed's county names the way back, in play and after a win, and still fits" {
  set_time_limit(120s)
  level = each(Level.all)
  var state = App(level, 4_000_000_000)
  expect not type_keys(edit state, "").contains("go back")

  in_play = type_keys(edit state, "c")
  voters = 3 * level.width * level.height
  for (screen, dots) in [(in_play, voters + 2), (win_by_keys(edit state), 2 * voters)] {
    expect screen.lines()[0].ends_with("seed 4000000001")
    expect screen.contains("n and p go back to seed 4000000000.") and not screen.contains("…")
    expect screen.count("●") + screen.count("○") == dots
  }

  expect not type_keys(edit state, "n").contains("go back")
}

test "a map comes back with its trades, which can still be undone" {
  var state = App(:first_trade, 42)
  _ = trade_at(edit state, (1, 3), (2, 2))
  expect type_keys(edit state, each("np", "nnnnnnnn", "cnp")).contains("Trades 1,")
  expect [2, 6].map(cell => "ABC".char_list()[state.game.current.owners[cell]]) == ['C', 'A']
  expect type_keys(edit state, "u").contains("Trades 0,") and is_on_first_map(state)
}

test "a map comes back with its cursor and hint, but with no cell held" {
  expect screen_after(">vh np") == screen_after(">vh")
}

test "each of a map's counties keeps its own trades" {
  var state = App(:first_trade, 42)
  _ = trade_at(edit state, (1, 3), (2, 2))
  class_map = state.game.current
  other = type_keys(edit state, "c")
  expect other.contains("Ashridge County, seed 43") and other.contains("Trades 0,")
  expect other.contains("n and p go back to seed 42.")
  _ = trade_at(edit state, (2, 4), (3, 3))

  expect top_line_after(edit state, "n") == "Map 2 of 8: Packing  Fernmont County, seed 42"
  back = type_keys(edit state, "p")
  expect back.contains("Wrenford County, seed 42") and back.contains("Trades 1,")
  expect state.game.current == class_map

  again = type_keys(edit state, "c")
  expect again.contains("Ashridge County, seed 43") and again.contains("Trades 1,")
  expect state.game.races().map(race => (race.gold, race.purple)) == [(12, 3), (3, 12), (3, 12)]
  expect top_line_after(edit state, "c").ends_with("Stoneford County, seed 44")
}

test "a won county comes back on its win screen, and takes no trade or undo" {
  var state = App(:first_trade, 42)
  won = trade_at(edit state, (1, 4), (3, 4))
  expect won.contains("You won in 1 trade.")
  expect type_keys(edit state, each("np", "npu", "np ^^ ")) == won
  expect type_keys(edit state, "r").contains("Trades 0,") and is_on_first_map(state)
}
