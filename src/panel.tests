import ./helpers/sketches { plan_of, three_row_puzzle, voters_of }
import ./plan { Trade }
import ./puzzle { Puzzle }

fn text_of(played: Game) -> Text {
  var session = ui.Session.new((width, 10))
  session.render((edit provider) => with ui.View = edit provider { show(played) }).text()
}

test "the panel recounts every race after a trade" {
  var played = Game(three_row_puzzle())
  expect text_of(played).contains("Seats Gold 1 Purple 2")
  played.pick()
  played.move_cursor(4, 1)
  played.pick()
  expect text_of(played) == """
     Races   Gold–Purple
    »A █████▒▒▒  9–6  Gold
     B █████▒▒▒  9–6  Gold
     C ▒▒▒▒▒▒▒▒  0–15 Purple

     Votes Gold 40% Purple 60%
     Seats Gold 2 Purple 1
     Trades 1, par 1

     ● Gold voter  ○ Purple voter
    """
}

test "it names ties, and safe seats when the goal is to have none" {
  start = plan_of(["AA", "BB", "CC"])
  solution = [Trade { first: 0, second: 3 }]
  made = Puzzle.of(start, voters_of(["33", "00", "21"]), :close_races, solution)
  text = text_of(Game(made else panic("it's winnable")))
  expect text.contains("6–0  Gold safe\n") and text.contains("0–6  Purple safe\n")
  expect text.contains("3–3  tied\n") and text.contains("Seats Gold 1 Purple 1 Tied 1")
}

test "a close race doesn't look like a tie" {
  expect gold_bar_width(Race { gold: 10, purple: 11 }) == 3
  expect gold_bar_width(Race { gold: 11, purple: 10 }) == 5
  expect gold_bar_width(Race { gold: 9, purple: 9 }) == 4
}

test "a share of the vote is rounded to the nearest percent" {
  expect vote_runs(Race { gold: 45, purple: 63 }).map(run => run.text)
    == ["Gold 42%", " Purple 58%"]
  expect vote_runs(Race { gold: 49, purple: 98 }).map(run => run.text)
    == ["Gold 33%", " Purple 67%"]
}
