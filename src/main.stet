// districts [--map N] [--seed N] [--save FILE]
// districts --map N --seats N [--seed N]
// districts --report FILE
//
// Runs the puzzle on the terminal until the player quits, or prints the report on a saved run.
import cli
import io
import system { unquoted_line }
import ./app { App }
import ./challenge { Challenge }
import ./command_line
import ./level { Level }
import ./report { report }
import ./save_file { Unusable }
import ./sitting

// A seed that the program picks is short, so that it's easy to read out to a class.
const picked_seeds = 100_000

pub fn main() -> u8 {
  request = command_line.read_request() catch e { return cli.report(e) }
  {
    match request {
      :play(level, seed, save) => play_run(level, seed, save)
      :challenge(chosen, seed) => play_challenge(chosen, seed)
      :report(save) => print_report(save)
    }
  } catch Unusable { name, reason } {
    io.report(1, "districts: can't use {name}: {unquoted_line(reason)}")
  }
}

// Goes on with the saved run, if there is one, or else starts another. Returns the exit code.
fn play_run(level: Level?, seed: u32?, save: cli.File?) -> u8 {
  name = save else return sitting.play(new_run(level, seed), none)
  (file, saved) = save_file.open(name)
  var app = saved else new_run(level, seed)
  if seed is some(asked) and asked != app.run_seed {
    fail Unusable { name, reason: "it holds a run with seed {app.run_seed}, not {asked}" }
  }

  if level is some(chosen) { app.open_map(chosen) }
  sitting.play(app, file)
}

fn new_run(level: Level?, seed: u32?) -> App { App(level else Level.all[0], seed else pick_seed()) }

fn pick_seed() -> u32 { u32(Random.below(picked_seeds)) }

// Returns the exit code.
fn play_challenge(chosen: Challenge, seed: u32?) -> u8 {
  if seed is some(asked) {
    if App.with_challenge(chosen, asked, :thorough) is some(app) { return sitting.play(app, none) }
    return cli.report(
      command_line.refusal(
        "found no way to win --seats {chosen.seats} with seed {asked}; try another seed"
      )
    )
  }

  loop {
    if App.with_challenge(chosen, pick_seed(), :quick) is some(app) {
      return sitting.play(app, none)
    }
  }
}

// Returns the exit code.
fn print_report(save: cli.File) -> u8 {
  text = report(save_file.read_run(save))
  io.write_stdout(text) catch e {
    return io.report(1, "districts: can't print the report: {e}")
  }

  0
}
