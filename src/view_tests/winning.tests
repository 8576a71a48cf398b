// Winning by keys, and the maps and races that a win shows.
import extra/term_ui as ui
import ../app { App }
import ../election { count_races, count_seats }
import ../helpers/races { races_in, read_races, true_races }
import ../helpers/screens { pick_by_keys, render, trade_at, type_keys, win_by_keys }
import ../level { Level }

// Returns the voters that are drawn in these columns of the screen.
fn dots_between(screen: Str, first: Int, end: Int) -> List<Char> {
  screen.lines().flat_map(line => {
    line.pad_end(80).char_list()[first..end].filter(char => char is '●' | '○')
  })
}

test "every map can be won by keys, and then shows the same voters with different winners" {
  set_time_limit(120s)
  level = each(Level.all)
  var state = App(level, 1), screen = ""
  made = state.game.puzzle
  for trade in made.solution {
    expect not pick_by_keys(edit state, trade.first).contains("You won")
    screen = pick_by_keys(edit state, trade.second)
  }

  before = count_seats(count_races(made.start, made.voters))
  after = count_seats(state.game.races())
  expect before != after
  expect screen.contains("First map: Gold {before.gold} Purple {before.purple}")
  expect screen.contains("Final map: Gold {after.gold} Purple {after.purple}")
  expect screen.contains("You won in {level.par} trade") and not screen.contains("…")

  left = dots_between(screen, 0, 40)
  expect left.size == 3 * made.voters.size
  expect left == dots_between(screen, 40, 80)

  // A key too many doesn't lose the comparison.
  expect type_keys(edit state, " \ru") == screen
  expect type_keys(edit state, "r").contains("Trades 0")
}

test "a win shows the races of both maps" {
  var state = App(:first_trade, 42)
  won = trade_at(edit state, (1, 4), (3, 4))
  expect read_races(edit state)
    == ["A 6–9 Purple, B 12–3 Gold, C 0–15 Purple", "A 9–6 Gold, B 9–6 Gold, C 0–15 Purple"]

  // They fit with the maps, so there's nothing to switch.
  expect not won.contains("s show") and type_keys(edit state, "s") == won
}

test "a tied race is named in words" {
  var state = App(:dead_heat, 42)
  for (first, second) in [
    ((5, 4), (6, 5)),
    ((1, 4), (2, 5)),
    ((5, 5), (6, 6)),
    ((4, 3), (5, 4)),
    ((5, 4), (6, 1)),
  ] {
    _ = trade_at(edit state, first, second)
  }

  races = read_races(edit state)
  expect races[0].contains("C 6–12 Purple")
  expect races[1]
    == "A 12–6 Gold, B 0–18 Purple, C 9–9 tied, D 0–18 Purple, E 12–6 Gold, F 12–6 Gold"
}

test "the largest map's win opens on both maps, and s switches to all fourteen races and back" {
  var state = App(:landslide, 42), maps = ""
  expect type_keys(edit state, "h").contains("You can win in at most 9 trades.")
  for (first, second) in [
    ((4, 1), (7, 4)),
    ((5, 1), (6, 4)),
    ((1, 3), (3, 3)),
    ((5, 6), (5, 7)),
    ((5, 4), (6, 1)),
    ((6, 6), (7, 8)),
    ((5, 5), (6, 8)),
    ((3, 3), (4, 4)),
    ((1, 4), (2, 3)),
  ] {
    maps = trade_at(edit state, first, second)
  }

  expect maps.count("●") + maps.count("○") == 2 * 168
  expect read_races(edit state) == [
    "A 0–24 Purple, B 3–21 Purple, C 9–15 Purple, D 9–15 Purple, E 6–18 Purple, "
      + "F 21–3 Gold, G 22–2 Gold",
    "A 0–24 Purple, B 0–24 Purple, C 13–11 Gold, D 13–11 Gold, E 13–11 Gold, "
      + "F 17–7 Gold, G 14–10 Gold",
  ]
  expect type_keys(edit state, "").contains("s show the maps")
  expect type_keys(edit state, "s") == maps

  // Coming back opens on the maps, and so does winning again.
  expect type_keys(edit state, "spn") == maps
  _ = type_keys(edit state, "sr")
  expect win_by_keys(edit state).contains("s show the races")
}

test "at any size, a win has all the voters and the true races of both maps" {
  set_time_limit(120s)
  var state = App(each(Level.all), 7)
  _ = type_keys(edit state, "c")
  _ = win_by_keys(edit state)
  made = state.game.puzzle

  // Most of these are near a size at which a layout changes.
  for columns in [80, 81, 82, 89, 90, 97, 98, 131, 250] {
    for rows in [22, 23, 24, 25, 26, 60] {
      var session = ui.Session.new((columns, rows)), shown = copy state
      var screen = render(edit session, edit shown)
      expect screen.count("●") + screen.count("○") == 6 * made.voters.size
      if screen.contains("s show the races") {
        expect columns < 98 and rows < 26
        session.send_keys("s")
        screen = render(edit session, edit shown)
      }

      expect races_in(screen, 0, columns) == true_races(made.start, made.voters)
      expect races_in(screen, 1, columns) == true_races(state.game.current, made.voters)
      expect screen.contains("go back to seed 7.") and not screen.contains("…")
    }
  }
}
