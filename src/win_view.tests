import ./sketches { three_row_puzzle }

test "the first map is on the left, and the final one on the right" {
  var played = Game(three_row_puzzle()), session = ui.Session.new((80, 12))
  played.pick()
  played.move_cursor(4, 1)
  played.pick()
  frame =
    session.render((edit provider) => with ui.View = edit provider { show(played, "So there.") })
  expect frame.text() == """
           First map: Gold 1 Purple 2              Final map: Gold 2 Purple 1
        ┏━━━━━━━━━━━━━━━━━━━━━━━━━━━━━┓         ┏━━━━━┳━━━━━━━━━━━━━━━━━━━━━━━┓
        ┃ ●●●   ●●● A ●●●   ●●●   ○○○ ┃         ┃ ●●● ┃ ●●●   ●●● A ●●●   ○○○ ┃
        ┣━━━━━━━━━━━━━━━━━━━━━━━━━━━━━┫         ┃     ┗━━━━━━━━━━━━━━━━━┓     ┃
        ┃ ●●●   ●●● B ○○○   ○○○   ○○○ ┃         ┃ ●●● B ●●●   ○○○   ○○○ ┃ ○○○ ┃
        ┣━━━━━━━━━━━━━━━━━━━━━━━━━━━━━┫         ┣━━━━━━━━━━━━━━━━━━━━━━━┻━━━━━┫
        ┃ ○○○   ○○○ C ○○○   ○○○   ○○○ ┃         ┃ ○○○   ○○○ C ○○○   ○○○   ○○○ ┃
        ┗━━━━━━━━━━━━━━━━━━━━━━━━━━━━━┛         ┗━━━━━━━━━━━━━━━━━━━━━━━━━━━━━┛
    You won in 1 trade. Par is 1.
    Same voters, different winners. Both maps vote Gold 40% Purple 60%
    So there.
    n next map  c another county  r play again  q quit
    """
}
