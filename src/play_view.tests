import ./generator
import ./helpers/keys { keys_to_pick, keys_to_trade, place_of, with_arrows }
import ./helpers/moves { legal_trade, make_trade }
import ./helpers/sketches { three_row_puzzle }
import ./wording { district_name }

// In the game, h is src/view's key, and starts a search.
fn render(edit session: ui.Session, edit played: Game) -> Text {
  frame = session.render((edit provider) => with ui.View = edit provider {
    show(edit played, "")
    if ui.is_pressed(:char('h')) { played.ask_for_hint() }
  })

  frame.text()
}

fn screen_after(keys: Str) -> Text {
  var played = Game(three_row_puzzle()), session = ui.Session.new((64, 14))
  session.send_keys(with_arrows(keys))
  render(edit session, edit played)
}

test "the arrows move the cursor" {
  expect screen_after("").contains("┃»●●●« ")
  expect screen_after(">>vv<^").contains(" »●●●«")
}

test "a held cell and its partners are marked" {
  screen = screen_after(" v")
  expect screen.contains("┃#●●●#") and screen.contains("+○○○+┃")
  expect screen_after(">> ").contains("No trade for this cell")
  expect screen_after(" \x1b") == screen_after("")
}

test "a trade is previewed, made and undone" {
  expect screen_after(">>>> <<<<v").contains("Press Space to trade: A 15–0 Gold, B 3–12 Purple.")
  expect screen_after(">>>> <<<<v\r").contains("Traded. A 15–0 Gold, B 3–12 Purple.")
  expect screen_after(">>>> <<<<v u").contains("A ██████▒▒ 12–3  Gold")
}

test "a split is refused, with the stranded cells marked until the cursor moves" {
  screen = screen_after("> >>>v ")
  expect screen.contains("Refused") and screen.contains("Trades 0")
  expect screen.contains("┃X●●●X") and screen.count("X●●●X") == 1 and not screen.contains("○X")
  expect not screen_after("> >>>v <").contains("X")
}

test "a refusal says how many cells it marks" {
  expect screen_after("> >>>v ").contains("strand the 1 cell")
  expect screen_after(" v ").contains("strand the 2 cells")
}

test "a stranded cell is marked even under the cursor" {
  expect screen_after(" v ").contains("┃X●●●X") and screen_after(" v ").contains("┃»●●●X")
}

test "a hint marks two cells, and says how far the win is" {
  screen = screen_after("vh")
  expect screen.contains("┃?●●●?") and screen.contains("?○○○?┃")
  expect screen.contains("You can win in 1 trade.")
  expect screen_after("h v").contains("┃#●●●#") and screen_after("h v").contains("?○○○?┃")
}

test "a hint counts the trades from here, and not from the first map" {
  var played = Game(generator.generate(:pack, 0))
  for left in ["at most 3 trades.", "at most 2 trades.", "1 trade."] {
    played.ask_for_hint()
    expect message(played).ends_with("You can win in {left}")
    make_trade(edit played, played.hint else panic("there's no hint"))
  }

  expect played.is_won()
}

// At this width, the marks of a map of five columns are right beside its voters.
const map_columns = 33

// Returns each cell's voters with the character on either side, as in "#●●○#", in reading order.
fn tiles_on(screen: Str) -> List<Text> {
  var tiles = List<Text>()
  for line in screen.lines() {
    chars = line.pad_end(map_columns + 1).char_list().first_items(map_columns).map(char => "{char}")
    for at in 1..chars.size - 3 {
      if chars[at..at + 3].all(char => char == "●" or char == "○") {
        tiles.push(chars[at - 1..at + 4].join(""))
      }
    }
  }

  tiles
}

// What README.md says that a cell looks like.
fn expected_tile(played: Game, cell: Size) -> Text {
  mark = if played.outcome is :refused(stranded) and stranded.has(cell) {
    "X"
  } else if played.held == cell {
    "#"
  } else if played.hint?.first == cell or played.hint?.second == cell {
    "?"
  } else if played.held is some(first)
      and played.current.after(Trade { first, second: cell }) is not none {
    "+"
  } else {
    " "
  }

  gold = played.puzzle.voters[cell]
  voters = "●".repeat(gold) + "○".repeat(3 - gold)
  if cell != played.cursor { return "{mark}{voters}{mark}" }
  "»{voters}{if mark == " " { "«" } else { mark }}"
}

type Cell = Int where 0 <= it < 25
type Move = trade(u8) | pick(Cell) | pick_partner(u8) | put_down | undo | hint
type Moves = List<Move> where it.size <= 20

fn keys_for(move: Move, played: Game) -> Text {
  shape = played.current.grid
  match move {
    :trade(choice) => {
      trade = legal_trade(played.current, choice)
      "\x1b{keys_to_trade(place_of(shape, trade.first), place_of(shape, trade.second))}"
    }
    :pick(cell) => keys_to_pick(place_of(shape, cell))
    :pick_partner(choice) => {
      partners = played.current.partners(played.held else played.cursor)
      if partners.is_empty() { return " " }
      keys_to_pick(place_of(shape, partners[choice % partners.size]))
    }
    :put_down => "\x1b"
    :undo => "u"
    :hint => "h"
  }
}

test "after any play, the screen shows each cell's voters and mark, and each race's count" (
  moves: Moves,
) {
  set_time_limit(120s)
  var played = Game(generator.generate(:pack, 0))
  var session = ui.Session.new((map_columns + 1 + panel.width, 18))
  for move in moves {
    session.send_keys(with_arrows(keys_for(move, played)), uses_alt: false)
    screen = render(edit session, edit played)
    expect tiles_on(screen) == List.filled_by(25, cell => expected_tile(played, cell))

    expect screen.contains("Trades {played.history.size}, par 3")

    for district, race in played.races() {
      line = screen.lines()[1 + district]
      winner = if race.gold > race.purple { "Gold" } else { "Purple" }
      words = line.words().list()
      expect words.last_items(2) == ["{race.gold}–{race.purple}", winner]
      expect line.contains("{district_name(district)} █")
        or line.contains("{district_name(district)} ▒")
    }
  }
}
