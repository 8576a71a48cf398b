// What `--report` says about the games that were played.
import server/scenarios { HostProcess, read_file, write_file }
import ../helpers/commands { expect_refusal, part_on, press, quit, report, screen_of, start_game }
import ../helpers/keys { keys_to_trade, with_arrows }
import ../main

// Returns the districts of a win's final map, as in "AAB ABB".
fn final_rows(part: Str) -> Text {
  rows = (part.cut_text("Final map\n").1 else "").lines().filter(line => line.contains("○"))
  rows.map(row => row.words().map(cell => "{cell[..1]}").join("")).join(" ")
}

// Returns the wasted votes and the gap of the first map, and then the final one's.
fn waste_in(part: Str) -> List<Text> {
  part.lines().filter_map(line => {
    "{try (line.strip_prefix("  Wasted votes: ") else line.strip_prefix("  Efficiency gap: "))}"
  })
}

fn win_in_two(game: HostProcess) {
  press(game, keys_to_trade((1, 3), (2, 2)) + keys_to_trade((2, 4), (3, 4)), "You won in 2 trades.")
}

test "hints outlast an undo, a restart and quitting, and count toward a later win" with scenarios {
  set_time_limit(120s)
  scenarios.run(main.main, autostart: false, () => {
    first = start_game("--save a --seed 42")
    first.type_text(with_arrows("hh{keys_to_trade((1, 3), (2, 2))}uh"))
    quit(first)
    expect part_on("Wrenford", report()).contains("0 trades and 2 hints so far")

    press(
      start_game("--save a"),
      "r{keys_to_trade((1, 4), (3, 4))}",
      "in 1 trade. Par is 1. You took 2 hints.",
    )
    expect part_on("Wrenford", report()).contains("Best win: 1 trade and 2 hints")
  })
}

test "the report has the earliest of the wins with the fewest trades" with scenarios {
  set_time_limit(120s)
  scenarios.run(main.main, autostart: false, () => {
    game = start_game("--save a --seed 42")
    win_in_two(game)
    for winning in [keys_to_trade((1, 4), (3, 4)), keys_to_trade((1, 3), (2, 4))] {
      press(game, "r", "Trades 0,")
      press(game, winning, "You won in 1 trade.")
    }

    game.type_text("r")
    quit(game)
    text = report()
    expect text.contains("1 of 8 maps won") and text.count("not started") == 7
    part = part_on("Wrenford", text)
    expect part.contains("Best win: 1 trade and 0 hints")
      and final_rows(part) == "CCAAB CCABB CAABB"
    expect waste_in(part)
      == ["Gold 10, Purple 11", "2% for Gold", "Gold 2, Purple 19", "38% for Gold"]
  })
}

test "a shorter win with a hint doesn't displace a longer one with none" with scenarios {
  set_time_limit(120s)
  scenarios.run(main.main, autostart: false, () => {
    game = start_game("--save a --seed 42")
    win_in_two(game)
    press(
      game,
      "rh{keys_to_trade((1, 4), (3, 4))}",
      "You won in 1 trade. Par is 1. You took 1 hint.",
    )
    part = part_on("Wrenford", report())
    expect part.contains("Best win: 2 trades and 0 hints")
      and final_rows(part) == "CCCBB CAAAB CAABB"
  })
}

test "the report counts a tie and a gap for Purple, and half of its file is refused"
    with scenarios {
  set_time_limit(120s)
  scenarios.run(main.main, autostart: false, () => {
    game = start_game("--save a --seed 42 --map 4")
    cracking = [((4, 6), (5, 7)), ((3, 3), (4, 1)), ((4, 5), (4, 7)), ((3, 7), (4, 4))]
    press(game, cracking.map(((a, b)) => keys_to_trade(a, b)).join(""), "You won in 4")
    tying = [
      ((5, 4), (6, 5)),
      ((1, 4), (2, 5)),
      ((5, 5), (6, 6)),
      ((4, 3), (5, 4)),
      ((5, 4), (6, 1)),
    ]
    press(game, "n" + tying.map(((a, b)) => keys_to_trade(a, b)).join(""), "You won in 5")
    quit(game)

    text = report()
    expect text.contains("2 of 8 maps won") and part_on("Dead heat", text).contains("C 9–9 tied")
    expect waste_in(part_on("Cracking", text))
      == ["Gold 20, Purple 30", "10% for Gold", "Gold 42, Purple 8", "32% for Purple"]
    expect waste_in(part_on("Dead heat", text))
      == ["Gold 25, Purple 23", "2% for Purple", "Gold 15, Purple 43", "26% for Gold"]

    whole = read_file("a") else ""
    write_file("a", whole[..whole.size / 2])
    for option in ["--save", "--report"] { expect_refusal("{option} a", "isn't a whole save") }
  })
}

test "another seed's win is kept and reported, but isn't one of the eight" with scenarios {
  set_time_limit(120s)
  scenarios.run(main.main, autostart: false, () => {
    first = start_game("--save a --seed 42")
    press(first, "c", "Ashridge County")
    press(first, keys_to_trade((2, 1), (2, 2)), "You won in 1 trade.")
    first.type_text("c")
    quit(first)
    text = report()
    expect text.contains("0 of 8 maps won") and not text.contains("Stoneford")
    expect (text.cut_text("Map 8:").1 else "").contains("Ashridge County, seed 43")
    expect part_on("Ashridge", text).contains("Best win: 1 trade")

    second = start_game("--save a")
    expect screen_of(second).contains("Stoneford County, seed 44")
    expect screen_of(second).contains("n and p go back to seed 42.")
    press(second, "p", "Wrenford County")
    press(second, "c", "Ashridge County")
    expect screen_of(second).contains("You won in 1 trade.")
  })
}

test "a report needs a whole save and no other option, and works during a game" with scenarios {
  set_time_limit(120s)
  scenarios.run(main.main, autostart: false, () => {
    expect_refusal("--report a", "no such file or folder")
    for contents in ["hello", ""] {
      write_file("a", contents)
      expect_refusal("--report a", "isn't a whole save")
    }

    game = start_game("--save a --seed 42")
    expect report().contains("Seed 42: 0 of 8 maps won")
    press(game, keys_to_trade((1, 3), (2, 2)), "Trades 1,")
    expect part_on("Wrenford", report()).contains("1 trade and 0 hints so far")
    press(game, "ry", "Trades 0,")
    expect part_on("Wrenford", report()).contains("not started")

    for other in ["--map 2", "--map 1", "--seed 42", "--save b"] {
      expect_refusal("--report a {other}", "takes no other option")
    }
  })
}
