// Saving and going on, through kills, power cuts and a failing disk.
import json
import server/scenarios { power_loss, read_file, run_command, set_disk_fault, wait, write_file }
import ../app { App }
import ../helpers/commands { expect_refusal, part_on, press, quit, report, screen_of, start_game }
import ../helpers/keys { Choices, keys_to_trade, with_arrows }
import ../helpers/screens { type_keys }
import ../main
import ../progress { Progress }

test "a game that's killed goes on where it was, or at the map that's asked for" with scenarios {
  set_time_limit(120s)
  scenarios.run(main.main, autostart: false, () => {
    first = start_game("--save a --seed 42")
    press(first, "{keys_to_trade((1, 3), (2, 2))}n", "Fernmont County")
    press(first, keys_to_trade((2, 1), (4, 2)), "Trades 1,")
    first.signal(:kill)
    _ = first.wait_for_exit(1s)

    second = start_game(each("--save a", "--save a --seed 42"))
    expect screen_of(second).starts_with("Map 2 of 8: Packing  Fernmont County, seed 42\n")
    expect screen_of(second).contains("Trades 1,")
    press(second, "p", "Wrenford County")
    expect screen_of(second).contains("Trades 1,")
    press(second, "u", "Trades 0,")
    quit(second)

    third = start_game("--save a --map 5")
    expect screen_of(third).contains("Oakwick County, seed 42")
    quit(third)
    expect_refusal("--save a --seed 43 --map 2", "seed 42")
  })
}

test "a file that's in use, isn't a save or can't be created is refused" with scenarios {
  set_time_limit(120s)
  scenarios.run(main.main, autostart: false, () => {
    write_file("a", "hello")
    expect_refusal("--save a", "isn't a whole save")
    expect_refusal("--save nowhere/a", "no such file or folder")

    write_file("a", "")
    game = start_game("--save a --seed 42")
    expect_refusal("--save a", "another game is using it")
    press(game, "n", "Map 2")
    expect_refusal("--save a", "another game is using it")
    quit(game)

    // Nor does a game that has no terminal change the file.
    before = read_file("a")
    expect run_command("--save a --map 5").exit_code == 1 and read_file("a") == before
  })
}

test "while saving fails the game goes on and says so, and leaving tries again" with scenarios {
  set_time_limit(120s)
  scenarios.run(main.main, autostart: false, () => {
    game = start_game("--save a --seed 42")
    set_disk_fault(:full)
    press(game, keys_to_trade((1, 3), (2, 2)), "Work isn't saved!")
    expect screen_of(game).contains("Trades 1,")

    is_mended = each(true, false)
    if is_mended { set_disk_fault(:ok) }
    game.type_text("q")
    expect game.wait_for_exit(1s) == if is_mended { 0 } else { 1 }
    expect (game.stderr() + game.terminal_output()).contains("your work isn't saved") != is_mended

    if not is_mended { set_disk_fault(:ok) }
    expect screen_of(start_game("--save a"))
      .contains(if is_mended { "Trades 1," } else { "Trades 0," })
  })
}

test "a trade that was shown with no warning outlasts a failing disk and a power cut"
    with scenarios {
  set_time_limit(120s)
  scenarios.run(main.main, autostart: false, () => {
    game = start_game("--save a --seed 42")
    press(game, keys_to_trade((1, 3), (2, 2)), "Trades 1,")
    simulate(() => {
      game.type_text(with_arrows(keys_to_trade((1, 3), (2, 2))))
      wait(2s)
    })

    last_seen = screen_of(game)
    power_loss()
    now = screen_of(start_game("--save a"))
    was_promised = last_seen.contains("Trades 2,") and not last_seen.contains("isn't saved")
    expect now.contains("Trades 2,") or (now.contains("Trades 1,") and not was_promised)
  })
}

test "after each of any keys, the file has all the progress that the keys made" (choices: Choices)
    with scenarios {
  set_time_limit(120s)
  (idle, winning) = (keys_to_trade((1, 3), (2, 2)), keys_to_trade((1, 4), (3, 4)))
  actions: List<Text> = [idle, winning, "h", "u", "r", "y", "ry", "n", "p", "c"]
  scenarios.run(main.main, autostart: false, () => {
    game = start_game("--save a --seed 42")
    var twin = App(:first_trade, 42)
    for choice in choices {
      keys = actions[choice % actions.size]
      expected = type_keys(edit twin, keys, :saved).trim_end()
      game.type_text(with_arrows(keys))
      wait(100ms)
      expect screen_of(game).trim_end() == expected
      expect json.decode_saved<Progress>(read_file("a") else "") == twin.progress()
    }

    expect App.resume(twin.progress()).progress() == twin.progress()
  })
}

test "a save keeps no cursor or marked hint, so the next h counts" with scenarios {
  set_time_limit(120s)
  scenarios.run(main.main, autostart: false, () => {
    first = start_game("--save a --seed 42")
    opening = screen_of(first)  // The cursor is on the top left cell, and nothing is marked.
    press(first, ">h", "Hint: trade the cells")
    quit(first)

    second = start_game("--save a")
    expect screen_of(second) == opening
    press(second, "h", "Hint: trade the cells")
    quit(second)
    expect part_on("Wrenford", report()).contains("0 trades and 2 hints so far")
  })
}

test "with no terminal a new save is left empty, and any seed can then start on it" with scenarios {
  set_time_limit(120s)
  scenarios.run(main.main, autostart: false, () => {
    result = run_command("--save c --seed 42")
    expect result.exit_code == 1 and result.stderr.contains("can't use the terminal")
    expect read_file("c") == ""

    quit(start_game("--save c --seed 7"))
    expect report("c").contains("Seed 7: 0 of 8 maps won")
  })
}
