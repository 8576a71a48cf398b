// The program's state: which county is open, and the game in each one that's been opened.
import random
import ./game { Game }
import ./generator
import ./level { Level }

data County { level: Level, seed: u32 }

// Each seed has its own county for every level, so a class that shares one gets the same maps.
pub type App {
  pub readonly run_seed: u32,  // The seed that the run started with.
  pub readonly level: Level,
  pub readonly seed: u32,  // The open county's.
  pub game: Game,
  // The games in the other counties. They're frozen because the App is copied for every key.
  set_aside: Map<County, Frozen<Game>> = Map(),
  pub readonly asks_to_restart: Bool = false,
  pub shows_races: Bool = false,  // A win opens on its maps, so leaving or restarting clears this.
  pub shows_help: Bool = false,
}

const name_starts = ["Ash", "Bram", "Cold", "Elder", "Fern", "Har", "Mill", "Oak", "Stone", "Wren"]
const name_ends = ["brook", "bury", "dale", "field", "ford", "haven", "mont", "ridge", "wick"]

pub fn App.new(level: Level, seed: u32) -> App {
  claim result.level == level and result.seed == seed
  claim result.game.puzzle == generator.generate(level, Int(seed))

  App { run_seed: seed, level, seed, game: Game(generator.generate(level, Int(seed))) }
}

// After the last map comes the first again.
pub fn App.next_map(edit self) {
  @open(Level.numbered(@level.number() + 1) else Level.all[0], @run_seed)
}

pub fn App.previous_map(edit self) {
  if Level.numbered(@level.number() - 1) is some(previous) { @open(previous, @run_seed) }
}

// A small map has few counties, so the next seed may put the voters just where they are now.
pub fn App.another_county(edit self) {
  claim @level == old @level and @game.puzzle.voters != old @game.puzzle.voters

  voters = @game.puzzle.voters
  while @game.puzzle.voters == voters { @open(@level, @seed +% 1) }
}

// If there are trades to lose, this only asks. A won county's have done their job.
pub fn App.request_restart(edit self) {
  @asks_to_restart = not @game.history.is_empty() and not @game.is_won()
  if not @asks_to_restart {
    @game.restart()
    @shows_races = false
  }
}

// Ends the question, if there is one.
pub fn App.answer_restart(edit self, is_yes: Bool) {
  if @asks_to_restart and is_yes { @game.restart() }
  @asks_to_restart = false
}

fn App.county(self) -> County { County { level: @level, seed: @seed } }

// Sets the open game aside, and takes up this county's where it was left.
fn App.open(edit self, level: Level, seed: u32) {
  @game.put_down()
  @set_aside[@county()] = Frozen.of(@game)

  (@level, @seed, @shows_races) = (level, seed, false)
  @game = match @set_aside.swap_remove(@county()) {
    some(kept) => kept.value
    none => Game(generator.generate(level, Int(seed)))
  }
}

pub fn App.county_name(self) -> Text {
  var rng = random.stream(@seed, @level.number())
  "{name_starts[rng.below(name_starts.size)]}{name_ends[rng.below(name_ends.size)]} County"
}
