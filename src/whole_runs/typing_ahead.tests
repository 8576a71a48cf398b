// Keys that are typed before a search has ended.
import json
import server/scenarios { wait }
import ../app { App }
import ../helpers/commands { contents_of, part_on, press, quit, report, screen_of, start_game }
import ../helpers/keys { Choices, keys_to_trade, with_arrows }
import ../helpers/screens { type_keys }
import ../main
import ../progress { Progress }

test "presses of c don't pile up, and keys behind one change neither county" with scenarios {
  set_time_limit(120s)
  scenarios.run(main.main, autostart: false, () => {
    game = start_game("--save a --seed 42")
    press(game, keys_to_trade((1, 3), (2, 2)), "Trades 1,")
    press(game, "ccuhryccc", "Ashridge County, seed 43")
    wait(5s)
    expect screen_of(game).contains("seed 43") and not report().contains("Ashridge")
    expect part_on("Wrenford", report()).contains("1 trade and 0 hints so far")
  })
}

test "keys that are typed ahead of h, n or p do what they would have done after it" (
  choices: Choices,
  leaves_at_once: Bool,
) with scenarios {
  set_time_limit(120s)
  (idle, winning) = (keys_to_trade((1, 3), (2, 2)), keys_to_trade((1, 4), (3, 4)))
  actions: List<Text> = [idle, winning, "h", "u", "r", "y", "\x19", "np", "p", "?"]
  keys = "h" + choices.map(choice => actions[choice % actions.size]).join("")
  var twin = App(:first_trade, 42)
  expected = type_keys(edit twin, keys, :saved).trim_end()
  scenarios.run(main.main, autostart: false, () => {
    game = start_game("--save a --seed 42")
    game.type_text(with_arrows(keys))
    if not leaves_at_once {
      wait(1s)
      expect screen_of(game).trim_end() == expected
    }

    quit(game)
    expect json.decode_saved<Progress>(contents_of("a")) == twin.progress()
  })
}
