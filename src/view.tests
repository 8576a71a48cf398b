// A Session runs the view with no terminal.
import ./election { GoldVotes, count_races, count_seats }
import ./generator
import ./helpers/counts { can_shut_gold_out }
import ./helpers/keys { Place, keys_to_pick, keys_to_trade, place_of, with_arrows }
import ./helpers/moves { challenged, legal_trade }
import ./plan { Plan, Trade }
import ./puzzle { Puzzle }
import ./record { Record, Win }

// Here each search ends before the next key.
fn render(edit session: ui.Session, edit state: App) -> Text {
  frame = session.render((edit provider) => with ui.View = edit provider {
    show(edit state)
    state.run_search()
  })

  frame.text()
}

// Types the keys on the smallest terminal that's allowed, and returns the text on its screen.
fn type_keys(edit state: App, keys: Str) -> Text {
  var session = ui.Session.new((min_columns, min_rows))
  _ = render(edit session, edit state)
  session.send_keys(with_arrows(keys))
  render(edit session, edit state)
}

fn screen_after(keys: Str) -> Text {
  var state = App(:first_trade, 1)
  type_keys(edit state, keys)
}

test "later maps change the goal" {
  expect screen_after("").contains("Goal: Win Gold more seats than Purple.")
  expect screen_after("nn")
    .contains("Goal: Match seats to vote share: 2 for Gold and 3 for Purple.")
  expect screen_after("nnn").contains("Goal: Win Purple all 5 seats.")
  expect screen_after("nnp").contains("Map 2 of 8")
  expect screen_after("c").contains("seed 2")
}

test "every map fits the smallest terminal, with all of its voters and races" {
  level = each(Level.all)
  var state = App(level, 1)
  screen = type_keys(edit state, "")

  expect screen.lines()[1] == "Goal: {lesson.goal_text(state.game)}"

  // The legend has one dot of each kind.
  expect screen.count("●") == level.gold + 1
  expect screen.count("●") + screen.count("○") == 3 * level.width * level.height + 2
  expect screen.count("–") == level.districts + 1 and not screen.contains("…")
}

test "a terminal that's too small says so, and takes no key but q" {
  var state = App(:first_trade, 1), session = ui.Session.new((79, 24))
  session.send_keys(with_arrows("> nq"))
  expect render(edit session, edit state).contains("Enlarge the terminal")
  expect state == App(:first_trade, 1) and session.has_quit()
}

test "a screen of any size can be drawn" (columns: u8, rows: u8) {
  var state = App(:pack, 1), session = ui.Session.new((Int(columns), Int(rows)))
  session.send_keys(with_arrows(" >"))
  _ = render(edit session, edit state)
}

fn pick_by_keys(edit state: App, cell: Size) -> Text {
  type_keys(edit state, keys_to_pick(place_of(state.game.current.grid, cell)))
}

// Returns the voters that are drawn in these columns of the screen.
fn dots_between(screen: Str, first: Int, end: Int) -> List<Char> {
  screen.lines().flat_map(line => {
    line.pad_end(min_columns).char_list()[first..end].filter(char => char is '●' | '○')
  })
}

test "every map can be won by keys, and then shows the same voters with different winners" {
  set_time_limit(120s)
  level = each(Level.all)
  var state = App(level, 1), screen = ""
  made = state.game.puzzle
  for trade in made.solution {
    expect not pick_by_keys(edit state, trade.first).contains("You won")
    screen = pick_by_keys(edit state, trade.second)
  }

  before = count_seats(count_races(made.start, made.voters))
  after = count_seats(state.game.races())
  expect before != after
  expect screen.contains("First map: Gold {before.gold} Purple {before.purple}")
  expect screen.contains("Final map: Gold {after.gold} Purple {after.purple}")
  expect screen.contains("You won in {level.par} trade") and not screen.contains("…")

  left = dots_between(screen, 0, min_columns / 2)
  expect left.size == 3 * made.voters.size
  expect left == dots_between(screen, min_columns / 2, min_columns)

  // A key too many doesn't lose the comparison.
  expect type_keys(edit state, " \ru") == screen
  expect type_keys(edit state, "r").contains("Trades 0")
}

fn top_line_after(edit state: App, keys: Str) -> Text { type_keys(edit state, keys).lines()[0] }

test "after the last map, n opens the first with the run's seed" {
  var state = App(:landslide, 42)
  expect top_line_after(edit state, each("n", "cn"))
    == "Map 1 of 8: One trade  Wrenford County, seed 42"
}

test "c changes one map's seed, and n and p go back to the run's" {
  var state = App(:first_trade, 4674)
  expect top_line_after(edit state, "c").ends_with("seed 4676")
  expect top_line_after(edit state, "n") == "Map 2 of 8: Packing  Milldale County, seed 4674"
  expect top_line_after(edit state, "ccp").ends_with("seed 4674") and state.level == :first_trade
}

test "on the first map p goes back to the run's seed, and does nothing if it's there" {
  expect screen_after("> p") == screen_after("> ")
  expect screen_after(">c> p") == screen_after(">")
}

fn trade_by_keys(edit state: App, trade: Trade) -> Text {
  _ = pick_by_keys(edit state, trade.first)
  pick_by_keys(edit state, trade.second)
}

fn win_by_keys(edit state: App) -> Text {
  for trade in copy state.game.route { _ = trade_by_keys(edit state, trade) }
  type_keys(edit state, "")
}

test "another seed's county names the way back, in play and after a win, and still fits" {
  set_time_limit(120s)
  level = each(Level.all)
  var state = App(level, 4_000_000_000)
  expect not type_keys(edit state, "").contains("go back")

  in_play = type_keys(edit state, "c")
  voters = 3 * level.width * level.height
  for (screen, dots) in [(in_play, voters + 2), (win_by_keys(edit state), 2 * voters)] {
    expect screen.lines()[0].ends_with("seed 4000000001")
    expect screen.contains("n and p go back to seed 4000000000.") and not screen.contains("…")
    expect screen.count("●") + screen.count("○") == dots
  }

  expect not type_keys(edit state, "n").contains("go back")
}

fn trade_at(edit state: App, first: Place, second: Place) -> Text {
  type_keys(edit state, keys_to_trade(first, second))
}

fn is_on_first_map(state: App) -> Bool {
  state.game.current == state.game.puzzle.start and state.game.history.is_empty()
}

test "a map comes back with its trades, which can still be undone" {
  var state = App(:first_trade, 42)
  _ = trade_at(edit state, (1, 3), (2, 2))
  expect type_keys(edit state, each("np", "nnnnnnnn", "cnp")).contains("Trades 1,")
  expect [2, 6].map(cell => "ABC".char_list()[state.game.current.owners[cell]]) == ['C', 'A']
  expect type_keys(edit state, "u").contains("Trades 0,") and is_on_first_map(state)
}

test "a map comes back with its cursor and hint, but with no cell held" {
  expect screen_after(">vh np") == screen_after(">vh")
}

test "each of a map's counties keeps its own trades" {
  var state = App(:first_trade, 42)
  _ = trade_at(edit state, (1, 3), (2, 2))
  class_map = state.game.current
  other = type_keys(edit state, "c")
  expect other.contains("Ashridge County, seed 43") and other.contains("Trades 0,")
  expect other.contains("n and p go back to seed 42.")
  _ = trade_at(edit state, (2, 4), (3, 3))

  expect top_line_after(edit state, "n") == "Map 2 of 8: Packing  Fernmont County, seed 42"
  back = type_keys(edit state, "p")
  expect back.contains("Wrenford County, seed 42") and back.contains("Trades 1,")
  expect state.game.current == class_map

  again = type_keys(edit state, "c")
  expect again.contains("Ashridge County, seed 43") and again.contains("Trades 1,")
  expect state.game.races().map(race => (race.gold, race.purple)) == [(12, 3), (3, 12), (3, 12)]
  expect top_line_after(edit state, "c").ends_with("Stoneford County, seed 44")
}

test "a won county comes back on its win screen, and takes no trade or undo" {
  var state = App(:first_trade, 42)
  won = trade_at(edit state, (1, 4), (3, 4))
  expect won.contains("You won in 1 trade.")
  expect type_keys(edit state, each("np", "npu", "np ^^ ")) == won
  expect type_keys(edit state, "r").contains("Trades 0,") and is_on_first_map(state)
}

// The first map of seed 42, after a trade that doesn't win.
fn after_one_trade() -> App {
  var state = App(:first_trade, 42)
  _ = trade_at(edit state, (1, 3), (2, 2))
  state
}

const question = "Restart this county?"

test "r asks before it drops a trade, and only y straight after it restarts" {
  var state = after_one_trade()
  asked = type_keys(edit state, "r")
  expect asked.contains("{question} You would lose 1 trade.\nPress y to restart.")
  expect asked.contains("Trades 1,")

  cursor = state.game.cursor
  moved = type_keys(edit state, ">")
  expect not moved.contains(question) and state.game.cursor == cursor + 1
  expect type_keys(edit state, "y") == moved
  expect type_keys(edit state, "rr").contains(question) and state.game.history.size == 1
  expect not type_keys(edit state, "y").contains(question) and is_on_first_map(state)
}

test "the question counts the trades that haven't been undone" {
  var state = after_one_trade()
  for _ in 0..2 { _ = trade_at(edit state, (1, 3), (2, 2)) }
  expect type_keys(edit state, "ur").contains("You would lose 2 trades.")
}

test "any other key withdraws the question, and does just what it would have done" {
  // The last few have no job: x, Y, Tab, Ctrl-Y, F1 and a pasted y.
  key = each(
    "<",
    " ",
    "\r",
    "\x1b",
    "u",
    "h",
    "n",
    "p",
    "c",
    "?",
    "x",
    "Y",
    "\t",
    "\x19",
    "\x1bOP",
    "\x1b[200~y\x1b[201~",
  )
  var asked = after_one_trade()
  _ = type_keys(edit asked, each("", " "))
  var never_asked = copy asked
  expect type_keys(edit asked, "r{key}") == type_keys(edit never_asked, key)
  _ = type_keys(edit asked, "y")
  expect asked == never_asked
}

test "with no trades, r restarts without asking" { expect screen_after("> r") == screen_after("") }

test "a restart leaves the other counties alone" {
  var state = after_one_trade()
  _ = type_keys(edit state, "c")
  _ = trade_at(edit state, (2, 4), (3, 3))
  expect top_line_after(edit state, "ry").ends_with("seed 43") and is_on_first_map(state)
  expect type_keys(edit state, "np").contains("Trades 1,")
  expect type_keys(edit state, "c").contains("Trades 0,")
}

test "q quits at once, even while r is asking" {
  var state = after_one_trade(), session = ui.Session.new((min_columns, min_rows))
  session.send_keys(each("q", "rq"))
  _ = render(edit session, edit state)
  expect session.has_quit()
}

test "a question that a small terminal hides can't be answered" {
  var state = after_one_trade(), session = ui.Session.new((79, 24))
  asked = type_keys(edit state, "r")
  session.send_keys("y")
  _ = render(edit session, edit state)
  expect type_keys(edit state, "") == asked
}

// Returns the races that can be read in one half of the screen, as in "A 6–9 Purple".
fn races_in(screen: Str, side: Int, columns: Int) -> List<Text> {
  half = columns / 2
  screen.lines().flat_map(line => {
    part = line.pad_end(columns).char_list()[side * half..(side + 1) * half]
    text = part.map(char => "{char}").join("")
    words = text.words().list()
    var found = List<Text>()
    for at, word in words {
      if word.contains("–") { found.push(words[at - 1..at + 2].join(" ")) }
    }

    found
  })
}

// Returns the first map's races and the final map's, switching to them if the screen says how.
fn read_races(edit state: App) -> List<Text> {
  var screen = type_keys(edit state, "")
  if screen.contains("s show the races") { screen = type_keys(edit state, "s") }
  [0, 1].map(side => races_in(screen, side, min_columns).join(", "))
}

test "a win shows the races of both maps" {
  var state = App(:first_trade, 42)
  won = trade_at(edit state, (1, 4), (3, 4))
  expect read_races(edit state)
    == ["A 6–9 Purple, B 12–3 Gold, C 0–15 Purple", "A 9–6 Gold, B 9–6 Gold, C 0–15 Purple"]

  // They fit with the maps, so there's nothing to switch.
  expect not won.contains("s show") and type_keys(edit state, "s") == won
}

test "a tied race is named in words" {
  var state = App(:dead_heat, 42)
  for (first, second) in [
    ((5, 4), (6, 5)),
    ((1, 4), (2, 5)),
    ((5, 5), (6, 6)),
    ((4, 3), (5, 4)),
    ((5, 4), (6, 1)),
  ] {
    _ = trade_at(edit state, first, second)
  }

  races = read_races(edit state)
  expect races[0].contains("C 6–12 Purple")
  expect races[1]
    == "A 12–6 Gold, B 0–18 Purple, C 9–9 tied, D 0–18 Purple, E 12–6 Gold, F 12–6 Gold"
}

test "the largest map's win opens on both maps, and s switches to all fourteen races and back" {
  var state = App(:landslide, 42), maps = ""
  expect type_keys(edit state, "h").contains("You can win in at most 9 trades.")
  for (first, second) in [
    ((4, 1), (7, 4)),
    ((5, 1), (6, 4)),
    ((1, 3), (3, 3)),
    ((5, 6), (5, 7)),
    ((5, 4), (6, 1)),
    ((6, 6), (7, 8)),
    ((5, 5), (6, 8)),
    ((3, 3), (4, 4)),
    ((1, 4), (2, 3)),
  ] {
    maps = trade_at(edit state, first, second)
  }

  expect maps.count("●") + maps.count("○") == 2 * 168
  expect read_races(edit state) == [
    "A 0–24 Purple, B 3–21 Purple, C 9–15 Purple, D 9–15 Purple, E 6–18 Purple, "
      + "F 21–3 Gold, G 22–2 Gold",
    "A 0–24 Purple, B 0–24 Purple, C 13–11 Gold, D 13–11 Gold, E 13–11 Gold, "
      + "F 17–7 Gold, G 14–10 Gold",
  ]
  expect type_keys(edit state, "").contains("s show the maps")
  expect type_keys(edit state, "s") == maps

  // Coming back opens on the maps, and so does winning again.
  expect type_keys(edit state, "spn") == maps
  _ = type_keys(edit state, "sr")
  expect win_by_keys(edit state).contains("s show the races")
}

// Counts each district's voters, without using src/election.
fn true_races(districts: Plan, voters: [GoldVotes]) -> List<Text> {
  List.filled_by(districts.district_count, district => {
    var gold = 0, purple = 0
    for cell, owner in districts.owners {
      if owner == district {
        (gold, purple) = (gold + voters[cell], purple + 3 - voters[cell])
      }
    }

    winner = if gold > purple { "Gold" } else if gold < purple { "Purple" } else { "tied" }
    "{"ABCDEFG".char_list()[district]} {gold}–{purple} {winner}"
  })
}

test "at any size, a win has all the voters and the true races of both maps" {
  set_time_limit(120s)
  var state = App(each(Level.all), 7)
  _ = type_keys(edit state, "c")
  _ = win_by_keys(edit state)
  made = state.game.puzzle

  // Most of these are near a size at which a layout changes.
  for columns in [80, 81, 82, 89, 90, 97, 98, 131, 250] {
    for rows in [22, 23, 24, 25, 26, 60] {
      var session = ui.Session.new((columns, rows)), shown = copy state
      var screen = render(edit session, edit shown)
      expect screen.count("●") + screen.count("○") == 6 * made.voters.size
      if screen.contains("s show the races") {
        expect columns < 98 and rows < 26
        session.send_keys("s")
        screen = render(edit session, edit shown)
      }

      expect races_in(screen, 0, columns) == true_races(made.start, made.voters)
      expect races_in(screen, 1, columns) == true_races(state.game.current, made.voters)
      expect screen.contains("go back to seed 7.") and not screen.contains("…")
    }
  }
}

test "the help fits the screen, and leaves the game as it was" {
  expect screen_after("?").contains("Press Space to play.") and not screen_after("?").contains("…")
  expect screen_after("> ?vn ") == screen_after("> ")
}

test "the help names the keys that keep and drop trades" {
  expect screen_after("?").contains(
    each(
      "r  restart this county (y confirms)",
      "n  next map, with the starting seed",
      "c  another county for this map only",
      "s  after a win",
      "every county stays as you left it.",
    )
  )
}

fn screen_with(edit state: App, saving: Saving, columns: Int = min_columns) -> Text {
  var session = ui.Session.new((columns, min_rows))
  session
    .render((edit provider) => with ui.View = edit provider { show(edit state, saving) })
    .text()
}

test "the help says whether work is saved" {
  var state = App(:first_trade, 1)
  state.shows_help = true
  cases: List<(Saving, Str)> = [
    (:off, "Nothing is saved unless you start with --save FILE."),
    (:saved, "Each change is saved to your file as you make it."),
    (:failed("another file has taken its place"), "isn't saved: another file has taken its place"),
  ]
  for (saving, words) in cases {
    screen = screen_with(edit state, saving)
    expect screen.contains("Press Space to play.") and not screen.contains("…")
    expect cases.map(((_, other)) => screen.contains(other)) == cases.map(case => case.1 == words)
  }
}

test "work that isn't saved is said to be, in play and after a win, and hides nothing" {
  set_time_limit(120s)
  var state = App(each(Level.all), 4_000_000_000)
  state.another_county()
  if each(false, true) { _ = win_by_keys(edit state) }

  saved = screen_with(edit state, :saved)
  unsaved = screen_with(edit state, :failed("full"))
  expect unsaved.lines()[0] == "{saved.lines()[0]}  Work isn't saved!"
  expect unsaved.lines()[1..] == saved.lines()[1..] and not saved.contains("saved")
  expect screen_with(edit state, :failed("full"), columns: 40).contains("Work isn't saved!")
}

test "the warning fits after the longest top line" {
  titles = Level.all.map(level => lesson.title(level).size)
  longest = "Map 8 of 8: {"x".repeat(titles.max() else 0)}  Stonebrook County, seed 4294967295"
  expect "{longest}  {unsaved_warning}".size <= min_columns
}

test "no keys at all can spoil the screen" (choices: List<u8>) {
  var state = App(:first_trade, 1), session = ui.Session.new((min_columns, min_rows))
  _ = render(edit session, edit state)
  for choice in choices {
    events = session.active_events()
    session.send_event(events[choice % events.size])
    screen = render(edit session, edit state)
    expect not screen.contains("…")
    expect screen.contains("You won") == (state.game.is_won() and not state.shows_help)
  }
}

test "the terminal can be resized during play and after a win" (
  sizes: List<(u8, u8)>,
  is_won: Bool,
) {
  var state = App(:first_trade, 1), session = ui.Session.new((min_columns, min_rows))
  trade = state.game.puzzle.solution[0]
  _ = pick_by_keys(edit state, trade.first)
  if is_won { _ = pick_by_keys(edit state, trade.second) }

  first_screen = render(edit session, edit state)
  for (columns, rows) in sizes {
    session.resize((Int(columns), Int(rows)))
    expect render(edit session, edit state).contains("Goal:") == (columns >= 80 and rows >= 22)
  }

  session.resize((min_columns, min_rows))
  expect render(edit session, edit state) == first_screen
}

fn render_searching(edit session: ui.Session, edit state: App) -> Text {
  session.render((edit provider) => with ui.View = edit provider { show(edit state) }).text()
}

test "within a second, a search says so until it ends, and covers only the line of keys" {
  set_time_limit(120s)
  var state = App(each(:first_trade, :landslide), 42)
  var session = ui.Session.new((min_columns, min_rows))
  _ = type_keys(edit state, "c")
  (key, sought, is_won) = each(("c", "county", false), ("c", "county", true), ("h", "hint", false))
  if is_won { _ = win_by_keys(edit state) }

  before = render(edit session, edit state)
  session.send_keys(key)
  expect render_searching(edit session, edit state) == before
  for _ in 0..3 {
    session.advance(1s)
    screen = render_searching(edit session, edit state)
    expect screen.lines()[..21] == before.lines()[..21]
    expect screen.lines()[21] == "Looking for a {sought}...  q quit"
  }

  state.run_search()
  expect not render(edit session, edit state).contains("Looking")
}

test "no key changes anything during a search, and q still quits" (
  choices: List<u8>,
  is_won: Bool,
) {
  var state = after_one_trade(), session = ui.Session.new((min_columns, min_rows))
  if is_won { _ = win_by_keys(edit state) }
  _ = render(edit session, edit state)
  events = session.active_events()

  var expected = copy state
  expected.search = :another_county
  session.send_keys("c")
  for choice in choices { session.send_event(events[choice % events.size]) }
  session.send_keys("q")
  _ = render_searching(edit session, edit state)
  expect state == expected and session.has_quit()
}

const closing_line = "Nobody changed a vote. Drawing lines to pick the winner is gerrymandering."

fn votes(state: App) -> Text {
  state.game.races().map(race => "{race.gold}–{race.purple}").join(" ")
}

test "a challenge has its own title, goal, advice and closing line" {
  var state = challenged(:pack, 2, 42)
  first = type_keys(edit state, "")
  expect first.lines()[0] == "Map 2 of 8: Challenge  Fernmont County, seed 42"
  expect first.lines()[1] == "Goal: Make the seats Gold 2, Purple 3."
  expect first.lines().has("Same voters, new goal.")
  expect votes(state) == "6–9 12–3 6–9 0–15 6–9" and votes(state) == votes(App(:pack, 42))

  won = trade_at(edit state, (2, 3), (2, 5))
  expect won.contains("You won in 1 trade. Par is 1.") and won.lines().has(closing_line)
  expect not won.lower_ascii().contains("packing")
}

test "the usual goal doesn't win a challenge" {
  var state = challenged(:first_trade, 0, 42)
  expect type_keys(edit state, "").contains("Goal: Make the seats Gold 0, Purple 3.")
  usual = trade_at(edit state, (1, 4), (3, 4))
  expect usual.contains("Seats Gold 2 Purple 1") and not usual.contains("You won")

  _ = type_keys(edit state, "u")
  for (first, second) in [((1, 3), (3, 5)), ((2, 3), (2, 5)), ((1, 2), (2, 3))] {
    expect not trade_at(edit state, first, second).contains("You won")
  }

  expect trade_at(edit state, (1, 1), (2, 4)).contains("You won in 4 trades.")
  expect votes(state) == "6–9 6–9 6–9"
}

test "a tie doesn't win a challenge" {
  var state = challenged(:fair_share, 1, 42)
  _ = trade_at(edit state, (3, 6), (4, 5))
  tied = trade_at(edit state, (2, 3), (4, 1))
  expect tied.contains("Seats Gold 1 Purple 3 Tied 1") and not tied.contains("You won")
  expect votes(state).starts_with("9–9 ")
  _ = type_keys(edit state, "uu")
  expect trade_at(edit state, (2, 3), (4, 1)).contains("You won in 1 trade.")
}

test "hints lead to a challenge's goal, within par" {
  var state = challenged(:crack, 3, 42)
  _ = trade_at(edit state, (1, 4), (2, 3))
  expect trade_at(edit state, (1, 6), (3, 6)).contains("Final map: Gold 3 Purple 2")

  var screen = type_keys(edit state, "r")
  for _ in 0..state.game.puzzle.solution.size {
    _ = type_keys(edit state, "h")
    if state.game.hint is some(hinted) { screen = trade_by_keys(edit state, copy hinted) }
  }

  expect screen.contains("Final map: Gold 3 Purple 2")
}

test "n leaves a challenge, p comes back to it, and c keeps its goal" {
  var state = challenged(:pack, 2, 42), usual = App(:fair_share, 42)
  _ = trade_at(edit state, (2, 1), (4, 2))
  next = type_keys(edit state, "n")
  expect next.starts_with("Map 3 of 8: Fair share  Coldmont County") and next.contains("par 3")
  expect next == type_keys(edit usual, "")

  back = type_keys(edit state, "p")
  expect back.starts_with("Map 2 of 8: Challenge  Fernmont County") and back.contains("Trades 1,")
  other = type_keys(edit state, "c")
  expect other.lines()[0] == "Map 2 of 8: Challenge  Wrenhaven County, seed 43"
  expect other.lines()[1] == "Goal: Make the seats Gold 2, Purple 3."
  expect trade_at(edit state, (3, 4), (3, 5)).contains("You won in 1 trade.")
}

test "a challenge on the largest map fits, in play and after a win" {
  var state = challenged(:landslide, 3, 42)
  first = type_keys(edit state, "")
  expect first.contains("Goal: Make the seats Gold 3, Purple 4.") and not first.contains("…")
  _ = trade_at(edit state, (3, 6), (4, 5))
  won = trade_at(edit state, (5, 5), (5, 7))
  expect won.count("●") + won.count("○") == 2 * 168 and not won.contains("…")
  expect won.contains("s show the races") and read_races(edit state)[1].contains("D 14–10 Gold")
}

// The rules for moving between counties and restarting them, written from NOTES.md and not from
// src/app. It remembers each county as a list of trades, a count of hints and a list of every win.
type Model {
  run_seed: u32,
  shuts_gold_out: Bool = false,  // Whether the run began with --map 1 --seats 0.
  map: Int = 1,
  seed: u32,
  trades: Map<(Int, u32), List<Trade>> = Map(),
  hints: Map<(Int, u32), Int> = Map(),
  marked: Set<(Int, u32)> = Set(),
  wins: Map<(Int, u32), List<Win>> = Map(),
  is_asking: Bool = false,
}

fn Model.puzzle(self) -> Puzzle { generator.generate(Level.all[@map - 1], Int(@seed)) }

fn Model.is_challenge(self) -> Bool { @shuts_gold_out and @map == 1 }

fn Model.made(self) -> List<Trade> { @trades.get((@map, @seed)) else [] }

fn Model.set_trades(edit self, take trades: List<Trade>) {
  @trades[(@map, @seed)] = trades
  _ = @marked.swap_remove((@map, @seed))
}

fn Model.record(self) -> Record {
  wins = @wins.get((@map, @seed)) else []
  Record {
    hints: @hints.get((@map, @seed)) else 0,
    best: wins.sorted_by(win => (win.hints, win.trades.size)).first(),
  }
}

fn Model.press(edit self, key: Str, is_won: Bool) {
  was_asking = replace(edit @is_asking, false)
  match key {
    "n" => (@map, @seed) = (@map % 8 + 1, @run_seed)
    "p" => (@map, @seed) = (max(@map - 1, 1), @run_seed)
    "c" => {
      voters = @puzzle().voters
      while @puzzle().voters == voters or (@is_challenge() and not can_shut_gold_out(@puzzle())) {
        @seed = @seed +% 1
      }
    }
    "h" if not is_won => if @marked.add((@map, @seed)) { @hints.increment((@map, @seed)) }
    "u" if not is_won and not @made().is_empty() => @set_trades(@made()[..@made().size - 1])
    "r" if not is_won and not @made().is_empty() => @is_asking = true
    "r" => @set_trades([])
    "y" if was_asking => @set_trades([])
    else => {}
  }
}

type Step = trade(u8) | follow_route | n | p | c | h | u | r | y | r_then_y | other(u8)
type Steps = List<Step> where it.size <= 30

fn take_step(edit state: App, edit model: Model, step: Step) {
  keys: List<Text> = match step {
    :trade(_) | :follow_route => ["\x1b"]
    :n => ["n"]
    :p => ["p"]
    :c => ["c"]
    :h => ["h"]
    :u => ["u"]
    :r => ["r"]
    :y => ["y"]
    :r_then_y => ["r", "y"]
    :other(choice) => [["h", "s", "x", ">", "??"][choice % 5]]
  }

  for key in keys {
    model.press(key, state.game.is_won())
    _ = type_keys(edit state, key)
  }

  if state.game.is_won() { return }
  trade = match step {
    :trade(choice) => legal_trade(state.game.current, choice)
    :follow_route => state.game.route[0]
    else => return
  }

  model.set_trades(model.made() + [trade])
  if trade_by_keys(edit state, trade).contains("You won") {
    win = Win { trades: model.made(), hints: model.record().hints }
    model.wins.get_or_insert((model.map, model.seed), []).push(win)
  }
}

test "after any keys, each county has just the trades and record that the model kept for it" (
  wraps_around: Bool,
  steps: Steps,
) {
  set_time_limit(120s)
  seed: u32 = if wraps_around { u32.max_value() } else { 4674 }
  var state = App(:first_trade, seed), model = Model { run_seed: seed, seed }
  for step in steps {
    take_step(edit state, edit model, step)
    expect state.game.puzzle == model.puzzle() and state.game.history == model.made()
    expect state.game.record == model.record()

    screen = type_keys(edit state, "")
    expect screen.starts_with("Map {model.map} ") and screen.lines()[0].ends_with(" {model.seed}")
    expect screen.contains("go back to seed {seed}.") == (model.seed != seed)
    expect screen.contains(question) == model.is_asking
  }
}

test "after any keys, a challenge's goal is on its map alone, in the counties that the model gives" (
  steps: Steps,
) {
  set_time_limit(120s)
  seed: u32 = 45  // The next seed's county can't be won.
  var state = challenged(:first_trade, 0, seed)
  var model = Model { run_seed: seed, seed, shuts_gold_out: true }
  for step in steps {
    take_step(edit state, edit model, step)
    (made, usual) = (state.game.puzzle, model.puzzle())
    expect made.start == usual.start and made.voters == usual.voters
    expect state.game.history == model.made() and state.game.record == model.record()

    screen = type_keys(edit state, "")
    expect screen.starts_with("Map {model.map} ") and screen.lines()[0].ends_with(" {model.seed}")
    expect screen.contains("Challenge") == model.is_challenge() and not screen.contains("…")
    if model.is_challenge() {
      races = true_races(state.game.current, made.voters)
      expect screen.contains("You won") == races.all(race => race.ends_with("Purple"))
    } else {
      expect made == usual
    }
  }
}
