// The program's state: which county is open, and the game in each one that's been opened.
import random
import ./challenge { Challenge, Effort }
import ./election { races_of }
import ./game { Flaw, Game }
import ./generator { usual_puzzle }
import ./level { Level }
import ./progress { County, Progress, Work, no_work }
import ./puzzle { Puzzle }

pub data FlawedCounty { county: County, flaw: Flaw }

// Each seed has its own county for every level, so a class that shares one gets the same maps.
pub type App {
  pub readonly run_seed: u32,                 // The seed that the run started with.
  pub readonly challenge: Challenge? = none,  // It takes the place of its map's usual goal.
  pub readonly level: Level,
  pub readonly seed: u32,  // The open county's.
  pub game: Game,
  // The games in the other counties. They're frozen because the App is copied for every key.
  set_aside: Map<County, Frozen<Game>> = Map(),
  pub readonly asks_to_restart: Bool = false,
  pub shows_races: Bool = false,  // A win opens on its maps, so leaving or restarting clears this.
  pub shows_help: Bool = false,
}
  claim every method { @run_seed == old @run_seed and @challenge == old @challenge }

  // The open county isn't also set aside, and no cell is held in one that is.
  claim not @set_aside.has(County { level: @level, seed: @seed })
  claim every _, kept in @set_aside { kept.held is none }

  // The run began with the challenge's own county, so n and p can always open it.
  claim if @challenge is some(chosen) {
    (@level == chosen.level and @seed == @run_seed)
      or @set_aside.has(County { level: chosen.level, seed: @run_seed })
  }

// A county's trades and record, whether it's open, set aside or not yet seen.
spec fn App.work_in(self, county: County) -> Work {
  if county == @county() { return @game.work() }
  if @set_aside.get(county) is some(kept) { kept.work() } else { no_work }
}

// Claims use this and not `usual_puzzle`, so that they'd catch a slip there.
spec fn is_usual_puzzle(puzzle: Puzzle, county: County) -> Bool {
  puzzle == generator.generate(county.level, Int(county.seed))
}

// Whether the puzzle is the county's usual one, but for a challenge's goal on that one map.
spec fn is_right_puzzle(puzzle: Puzzle, county: County, challenge: Challenge?) -> Bool {
  if challenge is some(chosen) and chosen.level == county.level {
    chosen.is_set_by(puzzle, county.seed)
  } else {
    is_usual_puzzle(puzzle, county)
  }
}

// Whether every game is on the puzzle of the county that it's kept for.
spec fn App.has_right_puzzles(self) -> Bool {
  is_right_puzzle(@game.puzzle, @county(), @challenge)
    and every county, kept in @set_aside { is_right_puzzle(kept.puzzle, county, @challenge) }
}

// Whether every county has the trades, record and puzzle that it had. Those fix its districts.
spec fn keeps_every_county(before: App, after: App) -> Bool {
  (every county: County { after.work_in(county) == before.work_in(county) })
    and if before.has_right_puzzles() { after.has_right_puzzles() }
}

// Whether it's in the saved run and county, and every county has its own puzzle and its saved work.
pub spec fn App.resumes(self, saved: Progress) -> Bool {
  @run_seed == saved.run_seed
    and @challenge is none
    and @county() == saved.open
    and @has_right_puzzles()
    and every county: County { @work_in(county) == saved.work_in(county) }
}

// A challenge's map is won exactly when Gold has the seats that were chosen, and Purple the others.
pub proof fn challenge_is_won_by_its_seats(app: App, chosen: Challenge) {
  require app.has_right_puzzles() and app.challenge == chosen and app.level == chosen.level

  claim if app.game.is_won() returns is_won {
    shown = app.game.current
    races = races_of(shown.grid, shown.owners, shown.district_count, app.game.puzzle.voters)
    is_won
      == (races.count(race => race.gold > race.purple) == chosen.seats
        and races.count(race => race.purple > race.gold) == races.size - chosen.seats)
  }
}

const name_starts = ["Ash", "Bram", "Cold", "Elder", "Fern", "Har", "Mill", "Oak", "Stone", "Wren"]
const name_ends = ["brook", "bury", "dale", "field", "ford", "haven", "mont", "ridge", "wick"]

pub fn App.new(level: Level, seed: u32) -> App {
  claim result.level == level and result.seed == seed and result.run_seed == seed
  claim result.challenge is none and result.has_right_puzzles()
  claim is_usual_puzzle(result.game.puzzle, County { level, seed })

  App { run_seed: seed, level, seed, game: Game(usual_puzzle(County { level, seed })) }
}

// Starts a run at the challenge's map, unless no way is found to win this seed's county.
pub fn App.with_challenge(challenge: Challenge, seed: u32, effort: Effort) -> App? {
  claim if result is some(app) {
    app.level == challenge.level
      and app.seed == seed
      and app.run_seed == seed
      and app.challenge == challenge
      and app.has_right_puzzles()
  }

  game = Game(try challenge.puzzle(seed, effort))
  App { run_seed: seed, challenge, level: challenge.level, seed, game }
}

// Goes on with an earlier run, unless some of its work can't have come from playing.
pub fn App.resume(saved: Progress) -> App {
  claim if succeeds { result.resumes(saved) }

  var set_aside = Map<County, Frozen<Game>>()
  for county, work in saved.counties {
    invariant every other: County {
      set_aside.has(other)
        == (other != saved.open and saved.counties.has(other) and not _rest.has(other))
    }

    invariant every other, kept in set_aside {
      kept.work() == saved.work_in(other)
        and kept.held is none
        and is_usual_puzzle(kept.puzzle, other)
    }

    if county != saved.open { set_aside[county] = Frozen.of(resume_game(county, work)) }
  }

  County { level, seed } = saved.open
  game = resume_game(saved.open, saved.counties.get(saved.open) else no_work)
  App { run_seed: saved.run_seed, level, seed, game, set_aside }
}

fn resume_game(county: County, work: Work) -> Game {
  claim if succeeds {
    is_usual_puzzle(result.puzzle, county) and result.work() == work and result.held is none
  }

  Game.resume(usual_puzzle(county), work) catch flaw { fail FlawedCounty { county, flaw } }
}

pub fn App.progress(self) -> Progress {
  claim result.run_seed == @run_seed and result.open == @county()
  claim every county: County { result.work_in(county) == @work_in(county) }
  claim every _, work in result.counties { work != no_work }

  var counties = Map<County, Work>()
  for county, kept in @set_aside {
    if kept.work() != no_work { counties[county] = kept.work() }
  }

  if @game.work() != no_work { counties[@county()] = @game.work() }
  Progress { run_seed: @run_seed, open: @county(), counties }
}

pub fn App.open_map(edit self, level: Level) {
  claim @level == level and @seed == @run_seed
  claim keeps_every_county(old self, self) and @game.held is none

  // A run begins in its challenge's county, so one that's new here has its usual puzzle.
  county = County { level, seed: @run_seed }
  if not @has_game_in(county) { @set_aside[county] = Frozen.of(Game(usual_puzzle(county))) }
  @open(county)
}

// After the last map comes the first again.
pub fn App.next_map(edit self) {
  claim @level.number() == (old @level).number() % Level.all.size + 1 and @seed == @run_seed
  claim keeps_every_county(old self, self) and @game.held is none

  @open_map(Level.numbered(@level.number() + 1) else Level.all[0])
}

// Nothing comes before the first map, so from there this only goes back to the run's seed.
pub fn App.previous_map(edit self) {
  claim @level.number() == max((old @level).number() - 1, 1) and @seed == @run_seed
  claim if @county() == (old self).county() {
    identical(self, old self)
  } else {
    @game.held is none
  }

  claim keeps_every_county(old self, self)

  previous = Level.numbered(@level.number() - 1) else @level
  if previous != @level or @seed != @run_seed { @open_map(previous) }
}

// A small map has few counties, so the next seed may put the voters just where they are now. And
// not every county can be won with a challenge's goal.
pub fn App.another_county(edit self) {
  claim @level == old @level and @game.puzzle.voters != old @game.puzzle.voters
  claim keeps_every_county(old self, self) and @game.held is none

  voters = @game.puzzle.voters
  var seed = @seed
  while @game.puzzle.voters == voters {
    invariant @level == old @level and keeps_every_county(old self, self)

    seed = seed +% 1
    county = County { level: @level, seed }
    if not @has_game_in(county) {
      puzzle = @puzzle_with_seed(seed) else continue
      @set_aside[county] = Frozen.of(Game(puzzle))
    }

    @open(county)
  }
}

// If there are trades to lose, this only asks. A won county's have done their job.
pub fn App.request_restart(edit self) {
  claim @asks_to_restart == (not (old @game.history).is_empty() and not (old @game).is_won())
  claim @game == if @asks_to_restart { old @game } else { (old @game).restarted() }
  claim @county() == (old self).county() and identical(@set_aside, old @set_aside)

  @asks_to_restart = not @game.history.is_empty() and not @game.is_won()
  if not @asks_to_restart {
    @game.restart()
    @shows_races = false
  }
}

// Ends the question, if there is one.
pub fn App.answer_restart(edit self, is_yes: Bool) {
  claim @game == if old @asks_to_restart and is_yes { (old @game).restarted() } else { old @game }
  claim identical(self, App { ..old self, game: @game, asks_to_restart: false })

  if @asks_to_restart and is_yes { @game.restart() }
  @asks_to_restart = false
}

fn App.county(self) -> County { County { level: @level, seed: @seed } }

// Returns the run's challenge, if it's the open map's.
pub fn App.challenge_here(self) -> Challenge? {
  if @challenge?.level == @level { @challenge } else { none }
}

fn App.has_game_in(self, county: County) -> Bool { county == @county() or @set_aside.has(county) }

// Sets the open game aside, and takes up this county's where it was left.
fn App.open(edit self, county: County) {
  proved require @has_game_in(county)
  claim @county() == county and @game.held is none
  claim keeps_every_county(old self, self)

  @game.put_down()
  @set_aside[@county()] = Frozen.of(@game)

  (@level, @seed, @shows_races) = (county.level, county.seed, false)
  kept = @set_aside.swap_remove(county) else panic("every county that's been seen is set aside")
  @game = kept.value
}

// Returns the open map's puzzle for another seed, or none if it's the challenge's and no way to win
// it is found. The player waits for this, so the search is a quick one.
fn App.puzzle_with_seed(self, seed: u32) -> Puzzle? {
  claim if result is some(made) {
    is_right_puzzle(made, County { level: @level, seed }, @challenge)
  } else {
    @challenge?.level == @level
  }

  if @challenge_here() is some(chosen) { return chosen.puzzle(seed, :quick) }
  usual_puzzle(County { level: @level, seed })
}

// The game in any county, whether it's open, set aside or not yet seen.
pub fn App.game_in(self, county: County) -> Game {
  require @challenge is none
  claim result.work() == @work_in(county)
  claim if @has_right_puzzles() { is_usual_puzzle(result.puzzle, county) }

  if county == @county() { return @game }
  if @set_aside.get(county) is some(kept) { return kept.value }
  Game(usual_puzzle(county))
}

pub fn App.county_name(self) -> Text { name_of(@county()) }

pub fn name_of(county: County) -> Text {
  var rng = random.stream(county.seed, county.level.number())
  "{name_starts[rng.below(name_starts.size)]}{name_ends[rng.below(name_ends.size)]} County"
}
