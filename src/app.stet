// The program's state: which map is open, and the game on it.
import random
import ./game { Game }
import ./generator
import ./level { Level }

// Each seed has its own county for every level, so a class that shares one gets the same maps.
pub type App {
  pub readonly run_seed: u32,  // The seed that the run started with.
  pub readonly level: Level,
  pub readonly seed: u32,  // The open county's.
  pub game: Game,
  pub shows_help: Bool = false,
}

const name_starts = ["Ash", "Bram", "Cold", "Elder", "Fern", "Har", "Mill", "Oak", "Stone", "Wren"]
const name_ends = ["brook", "bury", "dale", "field", "ford", "haven", "mont", "ridge", "wick"]

pub fn App.new(level: Level, seed: u32) -> App {
  claim result.level == level and result.seed == seed
  claim result.game.puzzle == generator.generate(level, Int(seed))

  App { run_seed: seed, level, seed, game: Game(generator.generate(level, Int(seed))) }
}

// After the last map comes the first again.
pub fn App.next_map(edit self) {
  @open(Level.numbered(@level.number() + 1) else Level.all[0], @run_seed)
}

pub fn App.previous_map(edit self) {
  if Level.numbered(@level.number() - 1) is some(previous) { @open(previous, @run_seed) }
}

// A small map has few counties, so the next seed may put the voters just where they are now.
pub fn App.another_county(edit self) {
  claim @level == old @level and @game.puzzle.voters != old @game.puzzle.voters

  voters = @game.puzzle.voters
  while @game.puzzle.voters == voters { @open(@level, @seed +% 1) }
}

fn App.open(edit self, level: Level, seed: u32) {
  (@level, @seed) = (level, seed)
  @game = Game(generator.generate(level, Int(seed)))
}

pub fn App.county_name(self) -> Text {
  var rng = random.stream(@seed, @level.number())
  "{name_starts[rng.below(name_starts.size)]}{name_ends[rng.below(name_ends.size)]} County"
}
