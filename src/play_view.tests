import ./sketches { three_row_puzzle, with_arrows }

fn screen_after(keys: Str) -> Text {
  var played = Game(three_row_puzzle()), session = ui.Session.new((64, 14))
  session.send_keys(with_arrows(keys))
  session.render((edit provider) => with ui.View = edit provider { show(edit played, "") }).text()
}

test "the arrows move the cursor" {
  expect screen_after("").contains("┃»●●●« ")
  expect screen_after(">>vv<^").contains(" »●●●«")
}

test "a held cell and its partners are marked" {
  screen = screen_after(" v")
  expect screen.contains("┃#●●●#") and screen.contains("+○○○+┃")
  expect screen_after(">> ").contains("No trade for this cell")
  expect screen_after(" \x1b") == screen_after("")
}

test "a trade is previewed, made and undone" {
  expect screen_after(">>>> <<<<v").contains("Press Space to trade: A 15–0 Gold, B 3–12 Purple.")
  expect screen_after(">>>> <<<<v\r").contains("Traded. A 15–0 Gold, B 3–12 Purple.")
  expect screen_after(">>>> <<<<v u").contains("A ██████▒▒ 12–3  Gold")
}

test "a split is refused, with the stranded cells marked until the cursor moves" {
  screen = screen_after("> >>>v ")
  expect screen.contains("Refused") and screen.contains("Trades 0")
  expect screen.contains("┃X●●●X") and screen.count("X●●●X") == 1 and not screen.contains("○X")
  expect not screen_after("> >>>v <").contains("X")
}

test "a stranded cell is marked even under the cursor" {
  expect screen_after(" v ").contains("┃X●●●X") and screen_after(" v ").contains("┃»●●●X")
}

test "a hint marks two cells, and says how far the win is" {
  screen = screen_after("vh")
  expect screen.contains("┃?●●●?") and screen.contains("?○○○?┃")
  expect screen.contains("You can win in 1 trade.")
  expect screen_after("h v").contains("┃#●●●#") and screen_after("h v").contains("?○○○?┃")
}
