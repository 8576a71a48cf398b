import ./helpers/moves { make_trade }
import ./plan { Trade }

fn win(edit run: App) {
  for trade in copy run.game.route { make_trade(edit run.game, trade) }
}

test "a report gives a win in full, and each other map in brief" {
  var run = App(:first_trade, 42)
  make_trade(edit run.game, Trade { first: 3, second: 13 })
  run.next_map()
  run.game.ask_for_hint()
  text = report(run)
  expect text.starts_with("Draw the Districts\nSeed 42: 1 of 8 maps won\n\n{explanation}\n\nMap 1")
  expect text.contains("""
    Map 1: One trade, in Wrenford County, seed 42
    Goal: Win Gold more seats than Purple. Par is 1.
    Best win: 1 trade and 0 hints

      First map
        C○○○ C○○○ A○○○ B●●● B●●●
        C○○○ C○○○ A●●● B●●● B●●●
        C○○○ A○○○ A●●● A○○○ B○○○
      Races: A 6–9 Purple, B 12–3 Gold, C 0–15 Purple
      Seats: Gold 1, Purple 2
      Wasted votes: Gold 10, Purple 11
      Efficiency gap: 2% for Gold

      Final map
        C○○○ C○○○ A○○○ A●●● B●●●
        C○○○ C○○○ A●●● B●●● B●●●
        C○○○ A○○○ A●●● B○○○ B○○○
      Races: A 9–6 Gold, B 9–6 Gold, C 0–15 Purple
      Seats: Gold 2, Purple 1
      Wasted votes: Gold 2, Purple 19
      Efficiency gap: 38% for Gold

    Map 2: Packing, in Fernmont County, seed 42
    Goal: Win Gold more seats than Purple. Par is 3.
    Status: 0 trades and 1 hint so far

    Map 3: Fair share, in Coldmont County, seed 42
    Goal: Match seats to vote share: 2 for Gold and 3 for Purple. Par is 3.
    Status: not started
    """)
}

test "other counties with any work come after the eight, by map and then seed" {
  var run = App(:first_trade, u32.max_value() - 1)
  for level in [Level.pack, Level.first_trade] {
    run.open_map(level)
    for _ in 0..2 {
      run.another_county()
      if level == :pack { run.game.ask_for_hint() } else { win(edit run) }
    }

    run.another_county()
  }

  text = report(run)
  places = text.lines()
    .filter(line => line.starts_with("Map "))
    .map(line => "{line[4..5]} {line.cut_last(' ').1 else ""}")
  expect places[..8] == List.filled_by(8, at => "{at + 1} 4294967294")
  expect places[8..] == ["1 0", "1 4294967295", "2 0", "2 4294967295"]
  expect text.contains("0 of 8 maps won") and text.count("not started") == 8
}

// Works out a map's figures from its drawing alone, without using src/election or src/waste, and
// returns their lines.
fn recount(rows: [Str]) -> List<Text> {
  cells = rows.flat_map(row => row.words().list())
  var races = List<Text>(), seats = [0, 0, 0], wasted = [0, 0]
  for letter in Set.of(cells.map(cell => "{cell[..1]}")).keys().sorted() {
    own = cells.filter(cell => cell.starts_with(letter)).join("")
    votes = [own.count("●"), own.count("○")]
    winner = if votes[0] > votes[1] { 0 } else if votes[1] > votes[0] { 1 } else { 2 }
    races.push("{letter} {votes[0]}–{votes[1]} {["Gold", "Purple", "tied"][winner]}")
    seats[winner] += 1
    for party in 0..2 {
      for vote in 0..votes[party] {
        if party != winner or 2 * vote > votes[0] + votes[1] { wasted[party] += 1 }
      }
    }
  }

  percent = (F64(100 * (wasted[0] - wasted[1]).abs()) / F64(3 * cells.size)).round()
  favored = ["Gold", "neither party", "Purple"][(wasted[0] - wasted[1]).sign() + 1]
  [
    "Races: {races.join(" ")}",
    "Seats: Gold {seats[0]} Purple {seats[1]}{if seats[2] > 0 { " tied {seats[2]}" } else { "" }}",
    "Wasted votes: Gold {wasted[0]} Purple {wasted[1]}",
    "Efficiency gap: {percent}% for {favored}",
  ]
}

test "every win fits in 80 columns, draws its true maps, and has the figures of those drawings" {
  set_time_limit(120s)
  var run = App(:first_trade, each(7, u32.max_value())), maps = List<(Plan, List<GoldVotes>)>()
  for _ in Level.all {
    win(edit run)
    voters = run.game.puzzle.voters
    maps.append([(run.game.puzzle.start, voters), (run.game.current, voters)])
    run.request_restart()
    run.next_map()
  }

  text = report(run)
  expect text.contains("8 of 8 maps won") and text.lines().all(line => line.char_count() <= 80)

  parts = text.split_text("\n\n").filter(part => part.starts_with("  Fi"))
  expect parts.size == maps.size
  for at, (districts, voters) in maps {
    lines = parts[at].lines()[1..]
    rows = lines[..districts.grid.height]
    cells = rows.flat_map(row => row.words().list())
    expect cells.map(cell => Size(cell[0] - 'A')) == districts.owners
    expect cells.map(cell => GoldVotes(cell.count("●"))) == voters
    expect lines[rows.size..].join(" ").replace(",", "").words().list().join(" ")
      == recount(rows).join(" ")
  }
}
