// Plays the first game that README.md shows.
import server/scenarios
import ../helpers/commands { part_on, press, quit, report, screen_of, start_game }
import ../main

const readme: [u8] = embed "../../README.md"

fn is_shown(text: Str) -> Bool { readme.contains("```\n{text.trim_end()}\n```") }

test "the first game in README.md runs as shown" with scenarios {
  set_time_limit(120s)
  scenarios.run(main.main, autostart: false, () => {
    game = start_game("--seed 42 --save ada.json")
    press(game, ">>> vv", "Press Space to trade:")
    expect is_shown(screen_of(game))
    press(game, " ", "You won")
    expect is_shown(screen_of(game))
    quit(game)

    text = report("ada.json")
    expect text.contains("Seed 42: 1 of 8 maps won") and is_shown("Map {part_on("Wrenford", text)}")
  })
}
