// What the help says, and the keys that open and close it.
import ../app { App }
import ../helpers/screens { screen_after, type_keys }
import ../save_file { Saving }

test "the help fits the screen, and leaves the game as it was" {
  expect screen_after("?").contains("Press Space to play.") and not screen_after("?").contains("…")
  expect screen_after("> ?vn ") == screen_after("> ")
}

test "the help names the keys that keep and drop trades" {
  expect screen_after("?").contains(
    each(
      "r  restart this county (y confirms)",
      "n  next map, with the starting seed",
      "c  another county for this map only",
      "s  after a win",
      "every county stays as you left it.",
    )
  )
}

test "the help says whether work is saved" {
  var state = App(:first_trade, 1)
  state.shows_help = true
  cases: List<(Saving, Str)> = [
    (:off, "Nothing is saved unless you start with --save FILE."),
    (:saved, "Each change is saved to your file as you make it."),
    (:failed("another file has taken its place"), "isn't saved: another file has taken its place"),
  ]
  for (saving, words) in cases {
    screen = type_keys(edit state, "", saving)
    expect screen.contains("Press Space to play.") and not screen.contains("…")
    expect cases.map(((_, other)) => screen.contains(other)) == cases.map(case => case.1 == words)
  }
}

test "n, c and h do nothing on the opening help, and each of four keys closes it" {
  var state = App(:first_trade, 42), untouched = App(:first_trade, 42)
  state.shows_help = true
  help = type_keys(edit state, "")
  expect type_keys(edit state, "nch") == help

  screen = type_keys(edit state, each(" ", "\r", "\x1b", "?"))
  expect screen.lines()[0] == "Map 1 of 8: One trade  Wrenford County, seed 42"
  expect state.game.held is none and state.game.hint is none
  expect screen == type_keys(edit untouched, "") and state == untouched
}
