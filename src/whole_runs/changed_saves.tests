// Saving and leaving after someone else has changed the file.
import file_details
import io
import server/scenarios { HostProcess, read_file, remove_file }
import ../helpers/commands { change_disk, contents_of, press, quit, report, screen_of, start_game }
import ../helpers/disks { write_in_place }
import ../helpers/keys { keys_to_trade }
import ../main

type Leaving = q | ctrl_c | sigterm | sighup

table usual_exit(way: Leaving) -> Int {
  :q       => 0
  :ctrl_c  => 130
  :sigterm => 143
  :sighup  => 129
}

// Returns the exit code.
fn leave(game: HostProcess, way: Leaving) -> Int? {
  match way {
    :q => game.type_text("q")
    :ctrl_c => game.type_text("\x03")
    :sigterm => game.signal(:term)
    :sighup => game.signal(:hup)
  }

  game.wait_for_exit(1s)
}

fn expect_unsaved_exit(game: HostProcess, way: Leaving = :q) {
  expect leave(game, way) == if way is :q | :ctrl_c { 1 } else { usual_exit(way) }
  expect (game.stderr() + game.terminal_output()).contains("your work isn't saved")
}

fn copy_over_save(contents: Str) { change_disk(() => write_in_place("a", contents)) }

// Makes a save of another seed, named "other", and returns what's in it.
fn make_other_save() -> Text {
  quit(start_game("--save other --seed 7"))
  contents_of("other")
}

// Starts a game on a new save, and wins its first map.
fn start_and_win(save: Str) -> HostProcess {
  game = start_game("--save {save} --seed 42")
  press(game, keys_to_trade((1, 4), (3, 4)), "You won in 1 trade.")
  game
}

fn win_through_link() -> HostProcess {
  change_disk(() => {
    io.make_folders("d")
    file_details.make_symlink("d/b", "a")
  })

  start_and_win("a")
}

test "a save that's copied over the open file is kept, with a warning" with scenarios {
  set_time_limit(120s)
  scenarios.run(main.main, autostart: false, () => {
    quit(start_and_win("home"))
    game = start_game("--save a --seed 42")
    copy_over_save(contents_of("home"))
    press(game, "n", "Work isn't saved!")
    expect_unsaved_exit(game)
    expect read_file("a") == read_file("home")
  })
}

test "a copy of the game's own save brings no warning, and deleting another's ends one"
    with scenarios {
  set_time_limit(120s)
  scenarios.run(main.main, autostart: false, () => {
    other = make_other_save()
    game = start_and_win("a")
    copy_over_save(contents_of("a"))
    press(game, "n", "Map 2")
    expect not screen_of(game).contains("isn't saved")

    copy_over_save(other)
    press(game, "p", "Work isn't saved!")
    remove_file("a")
    press(game, "n", "Map 2")
    expect not screen_of(game).contains("isn't saved")
    quit(game)
    expect report().contains("Seed 42: 1 of 8 maps won")
  })
}

test "leaving in any way saves again if the file has been deleted or emptied" with scenarios {
  set_time_limit(120s)
  scenarios.run(main.main, autostart: false, () => {
    game = start_and_win("a")
    if each(true, false) { remove_file("a") } else { copy_over_save("") }
    way = each(Leaving.all)
    expect leave(game, way) == usual_exit(way)
    expect report().contains("1 of 8 maps won")
  })
}

test "leaving says so if the file has been replaced or cut short, and doesn't touch it"
    with scenarios {
  set_time_limit(120s)
  scenarios.run(main.main, autostart: false, () => {
    other = make_other_save()
    game = start_and_win("a")
    if each(true, false) {
      change_disk(() => io.rename("other", "a"))
    } else {
      copy_over_save(each(other[..], contents_of("a")[..20]))
    }

    theirs = read_file("a")
    expect_unsaved_exit(game, each(Leaving.all))
    expect read_file("a") == theirs
  })
}

test "if the save's link is deleted, the work is saved under the link's name" with scenarios {
  set_time_limit(120s)
  scenarios.run(main.main, autostart: false, () => {
    game = win_through_link()
    change_disk(() => io.remove("a"))
    press(game, "n", "Map 2")
    quit(game)
    for save in ["a", "d/b"] { expect report(save).contains("1 of 8 maps won") }
  })
}

test "a save that's moved over the link is kept, with a warning" with scenarios {
  set_time_limit(120s)
  scenarios.run(main.main, autostart: false, () => {
    _ = make_other_save()
    game = win_through_link()
    change_disk(() => io.rename("other", "a"))
    press(game, "n", "Work isn't saved!")
    expect_unsaved_exit(game)
    expect report().contains("Seed 7:")
  })
}

test "a folder in the save's place stays empty, and the help says why work isn't saved"
    with scenarios {
  set_time_limit(120s)
  scenarios.run(main.main, autostart: false, () => {
    game = start_game("--save b --seed 42")
    press(game, "?", "Next time, every county will be as you left it.")
    press(game, " ", "Goal:")
    remove_file("b")
    change_disk(() => io.make_folders("b"))

    press(game, "n", "Work isn't saved!")
    press(game, "?", "try once more to save, and quit")
    expect screen_of(game).contains("Work isn't saved: it's a folder")
    expect_unsaved_exit(game)
    change_disk(() => { expect io.list_names("b").is_empty() })
  })
}
