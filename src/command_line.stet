// Reads the command line, and refuses one that asks for what no county can give.
import cli
import ./challenge { Challenge, Unfit }
import ./level { Level }

pub type Request =
  | play(level: Level?, seed: u32?, save: cli.File?)
  | challenge(chosen: Challenge, seed: u32?)
  | report(save: cli.File)

// Draw the Districts: trade cells between districts to change who wins.
data Options {
  map: Int?,          // start at this map
  seats: Int?,        // change the goal of --map: Gold wins N seats, Purple the rest
  seed: u32?,         // get the same counties as everyone else with this seed
  save: cli.File?,    // keep your work in this file, and go on from it; otherwise nothing is saved
  report: cli.File?,  // print a report on the work in this file, and exit
}
  where report is none or (map is none and seats is none and seed is none and save is none),
    "--report takes no other option",
    seats is none or save is none, "--seats doesn't go with --save",
    seats is none or map is not none, "--seats needs --map"

Options is cli.Cli {
  map as "--map N",
  seats as "--seats N",
  seed as "--seed N",
  save as "--save FILE",
  report as "--report FILE"
}

pub fn read_request() -> Request {
  options = cli.read<Options>("districts")
  if options.report is some(save) { return :report(save) }

  number = options.map else return :play(none, options.seed, options.save)
  level = Level.numbered(number) else fail refusal("--map has to be from 1 to {Level.all.size}")
  seats = options.seats else return :play(level, options.seed, options.save)
  chosen = Challenge(level, seats) catch unfit { fail refusal(unfit_text(unfit, level, seats)) }
  :challenge(chosen, options.seed)
}

pub fn refusal(reason: LogLine) -> cli.Error { cli.invalid("districts", reason) }

fn unfit_text(unfit: Unfit, level: Level, seats: Int) -> LogLine {
  map = level.number()
  match unfit {
    :out_of_range => "--seats has to be from 0 to {level.districts} on map {map}"
    :won_already => "with --seats {seats}, map {map} would be won already, before any trade"
    :too_few_votes => "--seats {seats} can't be won on map {map}: Gold has too few votes"
    :too_many_votes => "--seats {seats} can't be won on map {map}: Gold has too many votes"
  }
}
