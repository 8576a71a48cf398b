import ./helpers/moves { make_trade }
import ./helpers/sketches { three_row_puzzle }
import ./plan { Trade }

fn screen_after(trades: [(Size, Size)]) -> Text {
  var played = Game(three_row_puzzle()), session = ui.Session.new((80, 14)), shows_races = false
  for (first, second) in trades { make_trade(edit played, Trade { first, second }) }
  session
    .render((edit provider) => with ui.View = edit provider {
      show(played, edit shows_races, "So there.")
    })
    .text()
}

test "the first map is on the left, and the final one on the right" {
  expect screen_after([(0, 9)]) == """
           First map: Gold 1 Purple 2              Final map: Gold 2 Purple 1
        ┏━━━━━━━━━━━━━━━━━━━━━━━━━━━━━┓         ┏━━━━━┳━━━━━━━━━━━━━━━━━━━━━━━┓
        ┃ ●●●   ●●● A ●●●   ●●●   ○○○ ┃         ┃ ●●● ┃ ●●●   ●●● A ●●●   ○○○ ┃
        ┣━━━━━━━━━━━━━━━━━━━━━━━━━━━━━┫         ┃     ┗━━━━━━━━━━━━━━━━━┓     ┃
        ┃ ●●●   ●●● B ○○○   ○○○   ○○○ ┃         ┃ ●●● B ●●●   ○○○   ○○○ ┃ ○○○ ┃
        ┣━━━━━━━━━━━━━━━━━━━━━━━━━━━━━┫         ┣━━━━━━━━━━━━━━━━━━━━━━━┻━━━━━┫
        ┃ ○○○   ○○○ C ○○○   ○○○   ○○○ ┃         ┃ ○○○   ○○○ C ○○○   ○○○   ○○○ ┃
        ┗━━━━━━━━━━━━━━━━━━━━━━━━━━━━━┛         ┗━━━━━━━━━━━━━━━━━━━━━━━━━━━━━┛
        A 12–3  Gold     B  6–9  Purple         A  9–6  Gold     B  9–6  Gold
        C  0–15 Purple                          C  0–15 Purple
    You won in 1 trade. Par is 1. You took 0 hints.
    Same voters, different winners. Both maps vote Gold 40% Purple 60%
    So there.
    n next map  c another county  r play again  q quit
    """
}

test "a win over par counts every trade" {
  expect screen_after([(4, 5), (4, 5), (0, 9)]).contains("You won in 3 trades. Par is 1.")
}

test "large counts fit beside the longest way back" {
  var played = Game(three_row_puzzle()), session = ui.Session.new((80, 14)), shows_races = false
  for _ in 0..1000 {
    played.ask_for_hint()
    make_trade(edit played, Trade { first: 4, second: 5 })
  }

  make_trade(edit played, Trade { first: 0, second: 9 })
  way_back = "n and p go back to seed 4000000000."
  frame = session.render((edit provider) => with ui.View = edit provider {
    show(played, edit shows_races, "", way_back)
  })

  expect frame.text().contains("You won in 1,001 trades, 1,000 hints, par 1  {way_back}")
}
