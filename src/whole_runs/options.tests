// The command lines that are refused, and `--help`.
import io
import server/scenarios { CommandResult, read_file, run_command }
import ../helpers/commands { change_disk, expect_refusal, quit, start_game }
import ../main

test "--seats is refused with its reason, and creates or changes no file" with scenarios {
  set_time_limit(120s)
  scenarios.run(main.main, autostart: false, () => {
    for (arguments, reason) in [
      ("--seats 2", "--seats needs --map"),
      ("--map 2 --seats 6", "from 0 to 5 on map 2"),
      ("--map 2 --seats -1", "from 0 to 5 on map 2"),
      ("--map 2 --seats two", "--seats has to be an integer"),
      ("--map 9 --seats 2", "from 1 to 8"),
      ("--map 2 --seats 2 --save a", "doesn't go with --save"),
      ("--map 2 --seats 1", "would be won already"),
      ("--map 2 --seats 5", "too few votes"),
      ("--map 5 --seats 0", "too many votes"),
    ] {
      expect_refusal("{arguments} --seed 42", reason)
    }

    expect_refusal("--map 1 --seats 0 --seed 46", "found no way to win --seats 0 with seed 46")
    expect read_file("a") is none

    quit(start_game("--save a --seed 42"))
    expect_refusal("--report a --seats 2", "takes no other option")
    expect_refusal("--save a --map 2 --seats 2", "doesn't go with --save")
  })
}

test "--help lists --seats" with scenarios {
  scenarios.run(main.main, autostart: false, () => {
    result = run_command("--help")
    expect result.exit_code == 0 and result.stdout.contains("  --seats N  ")
  })
}

test "a folder is refused by name, as a save or for a report" with scenarios {
  scenarios.run(main.main, autostart: false, () => {
    change_disk(() => io.make_folders("b"))
    expect run_command(each("--save b --seed 42", "--report b"))
      == CommandResult { exit_code: 1, stderr: "districts: can't use b: it's a folder\n" }
  })
}

test "a seed that's out of range is refused, and makes no file" with scenarios {
  scenarios.run(main.main, autostart: false, () => {
    result = run_command("--seed {each("4294967296", "-1")} --save e", has_terminal: true)
    expect result.exit_code == 2 and result.stderr.contains("--seed must be from 0 to 4294967295")
    expect read_file("e") is none
  })
}

test "a refusal names the file as it was typed" with scenarios {
  scenarios.run(main.main, autostart: false, () => {
    expect run_command("{each("--save", "--report")} 'my work/./a'").stderr
      == "districts: can't use my work/./a: no such file or folder\n"
  })
}
