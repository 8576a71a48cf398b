import ./sketches { three_row_puzzle }

fn screen_after(keys: Str) -> Text {
  var played = Game(three_row_puzzle()), session = ui.Session.new((64, 14))
  session.send_keys(keys)
  session.render((edit provider) => with ui.View = edit provider { show(edit played) }).text()
}

test "arrows and letters both move the cursor" {
  expect screen_after("").contains("┃»●●●« ")
  expect screen_after("\x1b[C\x1b[C\x1b[B\x1b[B\x1b[D\x1b[A") == screen_after("ddssaw")
  expect screen_after("ddssaw").contains(" »●●●«")
}

test "a held cell and its partners are marked" {
  screen = screen_after(" s")
  expect screen.contains("┃#●●●#") and screen.contains("+○○○+┃")
  expect screen_after("dd ").contains("No trade for this cell")
  expect screen_after(" \x1b") == screen_after("")
}

test "a trade is previewed, made and undone" {
  expect screen_after("dddd aaaas").contains("Press Space to trade: A 15–0 Gold, B 3–12 Purple.")
  expect screen_after("dddd aaaas\r").contains("Traded. A 15–0 Gold, B 3–12 Purple.")
  expect screen_after("dddd aaaas u").contains("A ██████▒▒ 12–3  Gold")
}

test "a split is refused, with the stranded cells marked until the cursor moves" {
  screen = screen_after("d ddds ")
  expect screen.contains("Refused") and screen.contains("Trades 0")
  expect screen.contains("┃X●●●X") and screen.count("X●●●X") == 1 and not screen.contains("○X")
  expect not screen_after("d ddds a").contains("X")
}

test "a stranded cell is marked even under the cursor" {
  expect screen_after(" s ").contains("┃X●●●X") and screen_after(" s ").contains("┃»●●●X")
}
