// Runs copies of the real main on a simulated machine, which has a disk and terminals. Call these
// inside `scenarios.run`. The save is named "a" unless a test gives another.
import io
import extra/tui
import server/scenarios {
  HostProcess, becomes_true, main_host, read_file, run_command, start_command,
}
import ./keys { with_arrows }

pub fn screen_of(game: HostProcess) -> Text {
  var pane = tui.Pane.new(80, 22, 0)
  _ = pane.push(game.terminal_output().bytes)
  pane.frame(0).text()
}

// Types the keys, and waits for the screen to show the text.
pub fn press(game: HostProcess, keys: Str, expected: Str) {
  game.type_text(with_arrows(keys))
  if not becomes_true(1s, () => screen_of(game).contains(expected)) {
    expect screen_of(game).contains(expected)
  }
}

// Starts a game at 80 by 22, and goes past the help.
pub fn start_game(arguments: Str) -> HostProcess {
  game = start_command(arguments, has_terminal: true)
  game.resize(80, 22)
  press(game, "", "Each change is saved to your file")
  press(game, " ", "Goal:")
  game
}

pub fn quit(game: HostProcess) {
  game.type_text("q")
  expect game.wait_for_exit(1s) == 0
}

pub fn expect_refusal(arguments: Str, reason: Str) {
  before = read_file("a")
  result = run_command(arguments, has_terminal: true)
  expect result.exit_code != 0 and result.stdout == "" and result.stderr.contains(reason)
  expect read_file("a") == before
}

pub fn report(save: Str = "a") -> Text {
  before = read_file(save)
  result = run_command("--report {save}")
  expect result.exit_code == 0 and result.stderr == "" and read_file(save) == before
  result.stdout
}

// Returns a report's part on the county with this name.
pub fn part_on(name: Str, text: Str) -> Text {
  text.split_text("\nMap ").first_where(part => part.contains(name)) else ""
}

pub fn contents_of(name: Str) -> Text { read_file(name) else panic("{name} is missing") }

pub fn change_disk(change: fn() fails io.Error) {
  main_host().run_function(() => change() catch e { panic("{e}") })
}
