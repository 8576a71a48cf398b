// districts [--map N] [--seed N] [--save FILE]
// districts --map N --seats N [--seed N]
// districts --report FILE
//
// Runs the puzzle on the terminal until the player quits, or prints the report on a saved run.
import cli
import io
import screen_io { ScreenIo }
import system { unquoted_line }
import tasks
import terminal
import extra/term_ui as ui
import ./app { App }
import ./background
import ./challenge { Challenge, Unfit }
import ./level { Level }
import ./report { report }
import ./save_file { SaveFile, Saving, Unusable }
import ./view

// Draw the Districts: trade cells between districts to change who wins.
data Options {
  map: Int?,          // start at this map
  seats: Int?,        // change the goal of --map: Gold wins N seats, Purple the rest
  seed: u32?,         // get the same counties as everyone else with this seed
  save: cli.File?,    // keep your work in this file, and go on from it; otherwise nothing is saved
  report: cli.File?,  // print a report on the work in this file, and exit
}
  where report is none or (map is none and seats is none and seed is none and save is none),
    "--report takes no other option",
    seats is none or save is none, "--seats doesn't go with --save",
    seats is none or map is not none, "--seats needs --map"

Options is cli.Cli {
  map as "--map N",
  seats as "--seats N",
  seed as "--seed N",
  save as "--save FILE",
  report as "--report FILE"
}

// A seed that the program picks is short, so that it's easy to read out to a class.
const picked_seeds = 100_000

// How long the program has to finish after a signal such as SIGTERM.
const time_to_stop = 5s

// How long leaving waits for a search, so that the last keys are saved too.
const time_to_catch_up = 1.5s

// The view runs as a task, which can only reach the save file through a port. A port's methods
// can't wait for the disk, so the file is taken out for each use, and put back.
shared port Saves = Slot { exchange }

type Slot { file: SaveFile? }

fn Slot.exchange(edit self, take file: SaveFile?) -> SaveFile? { replace(edit @file, file) }

fn with_save_file(use: fn(edit SaveFile)) -> Saving {
  var file = Saves.exchange(none) else return :off
  use(edit file)
  saving = copy file.saving
  _ = Saves.exchange(file)
  saving
}

// Takes over the terminal, runs the view until it ends, and then puts the terminal back.
fn run_on_screen(edit app: App) -> ui.Ending {
  (ending, received) = terminal.full_screen(time_to_stop, screen => with ScreenIo = screen.io() {
    // This waits until there's a terminal, so that a game that can't start changes no file.
    saving = with_save_file((edit file) => file.keep(app.progress()))
    if saving is :failed(reason) { fail Unusable { reason } }

    grace = if saving is :saved { time_to_catch_up } else { none }
    background.run_view(
      edit app,
      grace,
      shown => with_save_file((edit file) => file.keep(shown.progress())),
    )
  })

  // If a signal stopped the program, it exits by that signal once main has returned.
  if received is some(signal) { Signals.exit_with_signal(signal) }
  ending
}

fn pick_seed() -> u32 { u32(Random.below(picked_seeds)) }

// Goes on with the saved run, if there is one, or else starts another.
fn starting_app(take saved: App?, level: Level?, seed: u32?) -> App {
  var app = saved else App(level else Level.all[0], seed else pick_seed())
  if seed is some(asked) and asked != app.run_seed {
    fail Unusable { reason: "it holds a run with seed {app.run_seed}, not {asked}" }
  }

  if level is some(chosen) { app.open_map(chosen) }
  app
}

// Returns the exit code.
fn play(take start: App, take file: SaveFile?) -> u8 {
  var app = start
  app.shows_help = true
  with Saves = Slot { file } {
    ending = run_on_screen(edit app) catch e {
      if e is Unusable(refusal) { fail refusal }
      return io.report(1, "districts: can't use the terminal: {e}")
    }

    if with_save_file((edit kept) => kept.finish(app.progress())) is :failed(reason) {
      return io.report(1, "districts: your work isn't saved: {unquoted_line(reason)}")
    }

    match ending {
      :quit => 0
      :interrupted => 130  // as a shell reports Ctrl-C
    }
  }
}

// Returns the exit code.
fn play_run(level: Level?, seed: u32?, path: Path?) -> u8 {
  var file: SaveFile? = none, saved: App? = none
  if path is some(name) { (file, saved) = save_file.open(name) }
  play(starting_app(saved, level, seed), file)
}

// Returns the exit code.
fn play_challenge(level: Level, seats: Int, seed: u32?) -> u8 {
  chosen = Challenge(level, seats) catch unfit { return refuse(unfit_text(unfit, level, seats)) }
  if seed is some(asked) {
    app = App.with_challenge(chosen, asked, :thorough)
      else return refuse("found no way to win --seats {seats} with seed {asked}; try another seed")

    return play(app, none)
  }

  loop {
    if App.with_challenge(chosen, pick_seed(), :quick) is some(app) { return play(app, none) }
  }
}

fn unfit_text(unfit: Unfit, level: Level, seats: Int) -> LogLine {
  map = level.number()
  match unfit {
    :out_of_range => "--seats has to be from 0 to {level.districts} on map {map}"
    :won_already => "with --seats {seats}, map {map} would be won already, before any trade"
    :too_few_votes => "--seats {seats} can't be won on map {map}: Gold has too few votes"
    :too_many_votes => "--seats {seats} can't be won on map {map}: Gold has too many votes"
  }
}

// Says what's wrong with the command line, and returns the exit code.
fn refuse(reason: LogLine) -> u8 { cli.report(cli.invalid("districts", reason)) }

// Returns the exit code.
fn print_report(path: Path) -> u8 {
  text = report(save_file.read_run(path))
  io.write_stdout(text) catch e {
    return io.report(1, "districts: can't print the report: {e}")
  }

  0
}

pub fn main() -> u8 {
  options = cli.read<Options>("districts") catch e { return cli.report(e) }
  level = if options.map is some(number) { Level.numbered(number) } else { none }
  if options.map is not none and level is none {
    return refuse("--map has to be from 1 to {Level.all.size}")
  }

  {
    if options.report is some(file) { return print_report(file.path()) }
    if level is some(chosen) and options.seats is some(seats) {
      return play_challenge(chosen, seats, options.seed)
    }

    play_run(level, options.seed, options.save?.path())
  } catch Unusable { reason } {
    file = options.report else options.save else panic("only a file can be unusable")
    io.report(1, "districts: can't use {file}: {unquoted_line(reason)}")
  }
}
