// These tests run copies of the real main on a simulated machine, which has a disk and terminals.
import file_details
import io
import json
import extra/tui
import server/scenarios {
  HostProcess, becomes_true, main_host, remove_file, power_loss, wait, read_file, run_command,
  set_disk_fault, start_command, write_file,
}
import ./app { App }
import ./helpers/disks { write_in_place }
import ./helpers/keys { keys_to_trade, with_arrows }
import ./helpers/screens { type_keys }
import ./main
import ./progress { Progress }

fn screen_of(game: HostProcess) -> Text {
  var pane = tui.Pane.new(80, 22, 0)
  _ = pane.push(game.terminal_output().bytes)
  pane.frame(0).text()
}

// Types the keys, and waits for the screen to show the text.
fn press(game: HostProcess, keys: Str, expected: Str) {
  game.type_text(with_arrows(keys))
  if not becomes_true(1s, () => screen_of(game).contains(expected)) {
    expect screen_of(game).contains(expected)
  }
}

// Starts a game at 80 by 22, and goes past the help.
fn start_game(arguments: Str) -> HostProcess {
  game = start_command(arguments, has_terminal: true)
  game.resize(80, 22)
  press(game, "", "Each change is saved to your file")
  press(game, " ", "Goal:")
  game
}

fn quit(game: HostProcess) {
  game.type_text("q")
  expect game.wait_for_exit(1s) == 0
}

fn expect_refusal(arguments: Str, reason: Str) {
  before = read_file("a")
  result = run_command(arguments, has_terminal: true)
  expect result.exit_code != 0 and result.stdout == "" and result.stderr.contains(reason)
  expect read_file("a") == before
}

test "a game that's killed goes on where it was, or at the map that's asked for" with scenarios {
  set_time_limit(120s)
  scenarios.run(main.main, autostart: false, () => {
    first = start_game("--save a --seed 42")
    press(first, "{keys_to_trade((1, 3), (2, 2))}n", "Fernmont County")
    press(first, keys_to_trade((2, 1), (4, 2)), "Trades 1,")
    first.signal(:kill)
    _ = first.wait_for_exit(1s)

    second = start_game(each("--save a", "--save a --seed 42"))
    expect screen_of(second).starts_with("Map 2 of 8: Packing  Fernmont County, seed 42\n")
    expect screen_of(second).contains("Trades 1,")
    press(second, "p", "Wrenford County")
    expect screen_of(second).contains("Trades 1,")
    press(second, "u", "Trades 0,")
    quit(second)

    third = start_game("--save a --map 5")
    expect screen_of(third).contains("Oakwick County, seed 42")
    quit(third)
    expect_refusal("--save a --seed 43 --map 2", "seed 42")
  })
}

fn report(save: Str = "a") -> Text {
  before = read_file(save)
  result = run_command("--report {save}")
  expect result.exit_code == 0 and result.stderr == "" and read_file(save) == before
  result.stdout
}

// Returns a report's part on the county with this name.
fn part_on(name: Str, text: Str) -> Text {
  text.split_text("\nMap ").first_where(part => part.contains(name)) else ""
}

// Returns the districts of a win's final map, as in "AAB ABB".
fn final_rows(part: Str) -> Text {
  rows = (part.cut_text("Final map\n").1 else "").lines().filter(line => line.contains("○"))
  rows.map(row => row.words().map(cell => "{cell[..1]}").join("")).join(" ")
}

// Returns the wasted votes and the gap of the first map, and then the final one's.
fn waste_in(part: Str) -> List<Text> {
  part.lines().filter_map(line => {
    "{try (line.strip_prefix("  Wasted votes: ") else line.strip_prefix("  Efficiency gap: "))}"
  })
}

test "hints outlast an undo, a restart and quitting, and count toward a later win" with scenarios {
  set_time_limit(120s)
  scenarios.run(main.main, autostart: false, () => {
    first = start_game("--save a --seed 42")
    first.type_text(with_arrows("hh{keys_to_trade((1, 3), (2, 2))}uh"))
    quit(first)
    expect part_on("Wrenford", report()).contains("0 trades and 2 hints so far")

    press(
      start_game("--save a"),
      "r{keys_to_trade((1, 4), (3, 4))}",
      "in 1 trade. Par is 1. You took 2 hints.",
    )
    expect part_on("Wrenford", report()).contains("Best win: 1 trade and 2 hints")
  })
}

fn win_in_two(game: HostProcess) {
  press(game, keys_to_trade((1, 3), (2, 2)) + keys_to_trade((2, 4), (3, 4)), "You won in 2 trades.")
}

test "the report has the earliest of the wins with the fewest trades" with scenarios {
  set_time_limit(120s)
  scenarios.run(main.main, autostart: false, () => {
    game = start_game("--save a --seed 42")
    win_in_two(game)
    for winning in [keys_to_trade((1, 4), (3, 4)), keys_to_trade((1, 3), (2, 4))] {
      press(game, "r", "Trades 0,")
      press(game, winning, "You won in 1 trade.")
    }

    game.type_text("r")
    quit(game)
    text = report()
    expect text.contains("1 of 8 maps won") and text.count("not started") == 7
    part = part_on("Wrenford", text)
    expect part.contains("Best win: 1 trade and 0 hints")
      and final_rows(part) == "CCAAB CCABB CAABB"
    expect waste_in(part)
      == ["Gold 10, Purple 11", "2% for Gold", "Gold 2, Purple 19", "38% for Gold"]
  })
}

test "a shorter win with a hint doesn't displace a longer one with none" with scenarios {
  set_time_limit(120s)
  scenarios.run(main.main, autostart: false, () => {
    game = start_game("--save a --seed 42")
    win_in_two(game)
    press(
      game,
      "rh{keys_to_trade((1, 4), (3, 4))}",
      "You won in 1 trade. Par is 1. You took 1 hint.",
    )
    part = part_on("Wrenford", report())
    expect part.contains("Best win: 2 trades and 0 hints")
      and final_rows(part) == "CCCBB CAAAB CAABB"
  })
}

test "the report counts a tie and a gap for Purple, and half of its file is refused"
    with scenarios {
  set_time_limit(120s)
  scenarios.run(main.main, autostart: false, () => {
    game = start_game("--save a --seed 42 --map 4")
    cracking = [((4, 6), (5, 7)), ((3, 3), (4, 1)), ((4, 5), (4, 7)), ((3, 7), (4, 4))]
    press(game, cracking.map(((a, b)) => keys_to_trade(a, b)).join(""), "You won in 4")
    tying = [
      ((5, 4), (6, 5)),
      ((1, 4), (2, 5)),
      ((5, 5), (6, 6)),
      ((4, 3), (5, 4)),
      ((5, 4), (6, 1)),
    ]
    press(game, "n" + tying.map(((a, b)) => keys_to_trade(a, b)).join(""), "You won in 5")
    quit(game)

    text = report()
    expect text.contains("2 of 8 maps won") and part_on("Dead heat", text).contains("C 9–9 tied")
    expect waste_in(part_on("Cracking", text))
      == ["Gold 20, Purple 30", "10% for Gold", "Gold 42, Purple 8", "32% for Purple"]
    expect waste_in(part_on("Dead heat", text))
      == ["Gold 25, Purple 23", "2% for Purple", "Gold 15, Purple 43", "26% for Gold"]

    whole = read_file("a") else ""
    write_file("a", whole[..whole.size / 2])
    for option in ["--save", "--report"] { expect_refusal("{option} a", "isn't a whole save") }
  })
}

test "another seed's win is kept and reported, but isn't one of the eight" with scenarios {
  set_time_limit(120s)
  scenarios.run(main.main, autostart: false, () => {
    first = start_game("--save a --seed 42")
    press(first, "c", "Ashridge County")
    press(first, keys_to_trade((2, 1), (2, 2)), "You won in 1 trade.")
    first.type_text("c")
    quit(first)
    text = report()
    expect text.contains("0 of 8 maps won") and not text.contains("Stoneford")
    expect (text.cut_text("Map 8:").1 else "").contains("Ashridge County, seed 43")
    expect part_on("Ashridge", text).contains("Best win: 1 trade")

    second = start_game("--save a")
    expect screen_of(second).contains("Stoneford County, seed 44")
    expect screen_of(second).contains("n and p go back to seed 42.")
    press(second, "p", "Wrenford County")
    press(second, "c", "Ashridge County")
    expect screen_of(second).contains("You won in 1 trade.")
  })
}

test "a report needs a whole save and no other option, and works during a game" with scenarios {
  set_time_limit(120s)
  scenarios.run(main.main, autostart: false, () => {
    expect_refusal("--report a", "no such file or folder")
    for contents in ["hello", ""] {
      write_file("a", contents)
      expect_refusal("--report a", "isn't a whole save")
    }

    game = start_game("--save a --seed 42")
    expect report().contains("Seed 42: 0 of 8 maps won")
    press(game, keys_to_trade((1, 3), (2, 2)), "Trades 1,")
    expect part_on("Wrenford", report()).contains("1 trade and 0 hints so far")
    press(game, "ry", "Trades 0,")
    expect part_on("Wrenford", report()).contains("not started")

    for other in ["--map 2", "--map 1", "--seed 42", "--save b"] {
      expect_refusal("--report a {other}", "takes no other option")
    }
  })
}

test "a file that's in use, isn't a save or can't be created is refused" with scenarios {
  set_time_limit(120s)
  scenarios.run(main.main, autostart: false, () => {
    write_file("a", "hello")
    expect_refusal("--save a", "isn't a whole save")
    expect_refusal("--save nowhere/a", "no such file or folder")

    write_file("a", "")
    game = start_game("--save a --seed 42")
    expect_refusal("--save a", "another game is using it")
    press(game, "n", "Map 2")
    expect_refusal("--save a", "another game is using it")
    quit(game)

    // Nor does a game that has no terminal change the file.
    before = read_file("a")
    expect run_command("--save a --map 5").exit_code == 1 and read_file("a") == before
  })
}

test "while saving fails the game goes on and says so, and leaving tries again" with scenarios {
  set_time_limit(120s)
  scenarios.run(main.main, autostart: false, () => {
    game = start_game("--save a --seed 42")
    set_disk_fault(:full)
    press(game, keys_to_trade((1, 3), (2, 2)), "Work isn't saved!")
    expect screen_of(game).contains("Trades 1,")

    is_mended = each(true, false)
    if is_mended { set_disk_fault(:ok) }
    game.type_text("q")
    expect game.wait_for_exit(1s) == if is_mended { 0 } else { 1 }
    expect (game.stderr() + game.terminal_output()).contains("your work isn't saved") != is_mended

    if not is_mended { set_disk_fault(:ok) }
    expect screen_of(start_game("--save a"))
      .contains(if is_mended { "Trades 1," } else { "Trades 0," })
  })
}

test "a trade that was shown with no warning outlasts a failing disk and a power cut"
    with scenarios {
  set_time_limit(120s)
  scenarios.run(main.main, autostart: false, () => {
    game = start_game("--save a --seed 42")
    press(game, keys_to_trade((1, 3), (2, 2)), "Trades 1,")
    simulate(() => {
      game.type_text(with_arrows(keys_to_trade((1, 3), (2, 2))))
      wait(2s)
    })

    last_seen = screen_of(game)
    power_loss()
    now = screen_of(start_game("--save a"))
    was_promised = last_seen.contains("Trades 2,") and not last_seen.contains("isn't saved")
    expect now.contains("Trades 2,") or (now.contains("Trades 1,") and not was_promised)
  })
}

// Starts a game on a new save, and wins its first map.
fn start_and_win(save: Str) -> HostProcess {
  game = start_game("--save {save} --seed 42")
  press(game, keys_to_trade((1, 4), (3, 4)), "You won in 1 trade.")
  game
}

// Makes a save of another seed, named "other", and returns what's in it.
fn make_other_save() -> Text {
  quit(start_game("--save other --seed 7"))
  contents_of("other")
}

fn contents_of(name: Str) -> Text { read_file(name) else panic("{name} is missing") }

fn change_disk(change: fn() fails io.Error) {
  main_host().run_function(() => change() catch e { panic("{e}") })
}

fn copy_over_save(contents: Str) { change_disk(() => write_in_place("a", contents)) }

fn expect_unsaved_exit(game: HostProcess, way: Leaving = :q) {
  expect leave(game, way) == if way is :q | :ctrl_c { 1 } else { usual_exit(way) }
  expect (game.stderr() + game.terminal_output()).contains("your work isn't saved")
}

test "a save that's copied over the open file is kept, with a warning" with scenarios {
  set_time_limit(120s)
  scenarios.run(main.main, autostart: false, () => {
    quit(start_and_win("home"))
    game = start_game("--save a --seed 42")
    copy_over_save(contents_of("home"))
    press(game, "n", "Work isn't saved!")
    expect_unsaved_exit(game)
    expect read_file("a") == read_file("home")
  })
}

test "a copy of the game's own save brings no warning, and deleting another's ends one"
    with scenarios {
  set_time_limit(120s)
  scenarios.run(main.main, autostart: false, () => {
    other = make_other_save()
    game = start_and_win("a")
    copy_over_save(contents_of("a"))
    press(game, "n", "Map 2")
    expect not screen_of(game).contains("isn't saved")

    copy_over_save(other)
    press(game, "p", "Work isn't saved!")
    remove_file("a")
    press(game, "n", "Map 2")
    expect not screen_of(game).contains("isn't saved")
    quit(game)
    expect report().contains("Seed 42: 1 of 8 maps won")
  })
}

type Leaving = q | ctrl_c | sigterm | sighup

// Returns the exit code.
fn leave(game: HostProcess, way: Leaving) -> Int? {
  match way {
    :q => game.type_text("q")
    :ctrl_c => game.type_text("\x03")
    :sigterm => game.signal(:term)
    :sighup => game.signal(:hup)
  }

  game.wait_for_exit(1s)
}

table usual_exit(way: Leaving) -> Int {
  :q       => 0
  :ctrl_c  => 130
  :sigterm => 143
  :sighup  => 129
}

test "leaving in any way saves again if the file has been deleted or emptied" with scenarios {
  set_time_limit(120s)
  scenarios.run(main.main, autostart: false, () => {
    game = start_and_win("a")
    if each(true, false) { remove_file("a") } else { copy_over_save("") }
    way = each(Leaving.all)
    expect leave(game, way) == usual_exit(way)
    expect report().contains("1 of 8 maps won")
  })
}

test "leaving says so if the file has been replaced or cut short, and doesn't touch it"
    with scenarios {
  set_time_limit(120s)
  scenarios.run(main.main, autostart: false, () => {
    other = make_other_save()
    game = start_and_win("a")
    if each(true, false) {
      change_disk(() => io.rename("other", "a"))
    } else {
      copy_over_save(each(other[..], contents_of("a")[..20]))
    }

    theirs = read_file("a")
    expect_unsaved_exit(game, each(Leaving.all))
    expect read_file("a") == theirs
  })
}

fn win_through_link() -> HostProcess {
  change_disk(() => {
    io.make_folders("d")
    file_details.make_symlink("d/b", "a")
  })

  start_and_win("a")
}

test "if the save's link is deleted, the work is saved under the link's name" with scenarios {
  set_time_limit(120s)
  scenarios.run(main.main, autostart: false, () => {
    game = win_through_link()
    change_disk(() => io.remove("a"))
    press(game, "n", "Map 2")
    quit(game)
    for save in ["a", "d/b"] { expect report(save).contains("1 of 8 maps won") }
  })
}

test "a save that's moved over the link is kept, with a warning" with scenarios {
  set_time_limit(120s)
  scenarios.run(main.main, autostart: false, () => {
    _ = make_other_save()
    game = win_through_link()
    change_disk(() => io.rename("other", "a"))
    press(game, "n", "Work isn't saved!")
    expect_unsaved_exit(game)
    expect report().contains("Seed 7:")
  })
}

test "presses of c don't pile up, and keys behind one change neither county" with scenarios {
  set_time_limit(120s)
  scenarios.run(main.main, autostart: false, () => {
    game = start_game("--save a --seed 42")
    press(game, keys_to_trade((1, 3), (2, 2)), "Trades 1,")
    press(game, "ccuhryccc", "Ashridge County, seed 43")
    wait(5s)
    expect screen_of(game).contains("seed 43") and not report().contains("Ashridge")
    expect part_on("Wrenford", report()).contains("1 trade and 0 hints so far")
  })
}

test "--seats is refused with its reason, and creates or changes no file" with scenarios {
  set_time_limit(120s)
  scenarios.run(main.main, autostart: false, () => {
    for (arguments, reason) in [
      ("--seats 2", "--seats needs --map"),
      ("--map 2 --seats 6", "from 0 to 5 on map 2"),
      ("--map 2 --seats -1", "from 0 to 5 on map 2"),
      ("--map 2 --seats two", "--seats has to be an integer"),
      ("--map 9 --seats 2", "from 1 to 8"),
      ("--map 2 --seats 2 --save a", "doesn't go with --save"),
      ("--map 2 --seats 1", "would be won already"),
      ("--map 2 --seats 5", "too few votes"),
      ("--map 5 --seats 0", "too many votes"),
    ] {
      expect_refusal("{arguments} --seed 42", reason)
    }

    expect_refusal("--map 1 --seats 0 --seed 46", "found no way to win --seats 0 with seed 46")
    expect read_file("a") is none

    quit(start_game("--save a --seed 42"))
    expect_refusal("--report a --seats 2", "takes no other option")
    expect_refusal("--save a --map 2 --seats 2", "doesn't go with --save")
  })
}

test "--help lists --seats" with scenarios {
  scenarios.run(main.main, autostart: false, () => {
    result = run_command("--help")
    expect result.exit_code == 0 and result.stdout.contains("  --seats N  ")
  })
}

type Choices = List<u8> where it.size <= 12

test "after each of any keys, the file has all the progress that the keys made" (choices: Choices)
    with scenarios {
  set_time_limit(120s)
  (idle, winning) = (keys_to_trade((1, 3), (2, 2)), keys_to_trade((1, 4), (3, 4)))
  actions: List<Text> = [idle, winning, "h", "u", "r", "y", "ry", "n", "p", "c"]
  scenarios.run(main.main, autostart: false, () => {
    game = start_game("--save a --seed 42")
    var twin = App(:first_trade, 42)
    for choice in choices {
      keys = actions[choice % actions.size]
      expected = type_keys(edit twin, keys, :saved).trim_end()
      game.type_text(with_arrows(keys))
      wait(100ms)
      expect screen_of(game).trim_end() == expected
      expect json.decode_saved<Progress>(read_file("a") else "") == twin.progress()
    }

    expect App.resume(twin.progress()).progress() == twin.progress()
  })
}

test "keys that are typed ahead of h, n or p do what they would have done after it" (
  choices: Choices,
  leaves_at_once: Bool,
) with scenarios {
  set_time_limit(120s)
  (idle, winning) = (keys_to_trade((1, 3), (2, 2)), keys_to_trade((1, 4), (3, 4)))
  actions: List<Text> = [idle, winning, "h", "u", "r", "y", "\x19", "np", "p", "?"]
  keys = "h" + choices.map(choice => actions[choice % actions.size]).join("")
  var twin = App(:first_trade, 42)
  expected = type_keys(edit twin, keys, :saved).trim_end()
  scenarios.run(main.main, autostart: false, () => {
    game = start_game("--save a --seed 42")
    game.type_text(with_arrows(keys))
    if not leaves_at_once {
      wait(1s)
      expect screen_of(game).trim_end() == expected
    }

    quit(game)
    expect json.decode_saved<Progress>(contents_of("a")) == twin.progress()
  })
}
