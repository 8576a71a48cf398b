import ./helpers/moves { challenged, make_trade }
import ./helpers/sketches { sketch_of }
import ./plan { Trade }

test "the maps run in order, and then begin again with the same seed" {
  var state = App(:first_trade, 5)
  state.previous_map()
  expect state == App(:first_trade, 5)
  for level in Level.all {
    expect state.level == level and state.seed == 5
    state.next_map()
  }

  expect state == App { ..App(:first_trade, 5), set_aside: state.set_aside }
}

test "going back gives the same county, and asking for another doesn't" {
  var state = App(:first_trade, u32.max_value())
  first = state.game.puzzle
  state.next_map()
  state.previous_map()
  expect state.game.puzzle == first
  state.another_county()
  expect state.game.puzzle != first and state.level == :first_trade
}

// The first map is so small that two seeds in a row, such as these, can give the same county.
const repeated_seed: u32 = 4674

expect App(:first_trade, repeated_seed).game == App(:first_trade, repeated_seed + 1).game

test "a county isn't offered again as a new one, even if the next seed repeats it" {
  var state = App(:first_trade, repeated_seed)
  first_voters = state.game.puzzle.voters
  state.another_county()
  expect state.game.puzzle.voters != first_voters

  // The seed on the screen is still the one that gives this county.
  expect state.level == :first_trade and state.seed == repeated_seed + 2
  expect state.game == App(:first_trade, repeated_seed + 2).game
}

test "a run is resumed in the open county, with the work of each one that has any" {
  var state = App(:first_trade, 42)
  make_trade(edit state.game, Trade { first: 2, second: 6 })
  state.next_map()
  state.game.ask_for_hint()
  state.next_map()
  state.another_county()
  saved = state.progress()
  expect saved.counties.keys().map(county => county.level) == [:first_trade, :pack]

  var resumed = App.resume(saved)
  expect resumed.progress() == saved and resumed.game == App(:fair_share, 43).game
  resumed.previous_map()
  expect resumed.seed == 42 and resumed.game.record.hints == 1 and resumed.game.hint is none
  resumed.previous_map()
  resumed.game.undo()
  expect resumed.game.outcome == :undone and resumed.game.current == resumed.game.puzzle.start
}

test "a flaw in any county stops a run from being resumed" {
  var saved = App(:first_trade, 42).progress()
  county = County { level: :first_trade, seed: each(42, 43) }
  saved.counties[county] = Work { ..no_work, trades: [Trade { first: 0, second: 0 }] }
  expect App.resume(saved) fails FlawedCounty { county, flaw: :illegal_trade }
}

test "a challenge stays with its map, and the other seven are as usual" {
  set_time_limit(120s)
  var state = challenged(:pack, 2, 42)
  first = state.game
  for _ in 0..7 {
    state.next_map()
    expect state.game == App(state.level, 42).game
  }

  state.another_county()
  expect state.game == App(:first_trade, 43).game
  state.next_map()
  expect state.game == first and first.puzzle.goal == :gold_seats(2)
}

test "a county that can't meet the challenge is never opened" {
  expect App.with_challenge(Challenge(:pack, 0), 43, :quick) is none

  // Nor can those of seeds 44 to 46.
  var state = challenged(:pack, 0, 42)
  for _ in 0..2 {
    state.another_county()
    expect state.seed == 47 and state.game == challenged(:pack, 0, 47).game
    state.open_map(:pack)
  }
}

test "a challenge's county isn't offered again as a new one" {
  var state = challenged(:first_trade, 2, repeated_seed)
  state.another_county()
  expect state.seed == repeated_seed + 2 and state.game.puzzle.goal == :gold_seats(2)
}

test "n and p come back to a county that only a thorough search wins" {
  set_time_limit(120s)
  var state = challenged(:dead_heat, 1, 92)
  first = state.game
  state.next_map()
  state.previous_map()
  expect state.level == :dead_heat and state.game == first
}

fn county_text(level: Level, seed: u32) -> Text {
  state = App(level, seed)
  made = state.game.puzzle
  heading = "Map {level.number()}, seed {seed}: {state.county_name()}, par {made.solution.size}"
  "{heading}\n{sketch_of(made.start, made.voters)}\n\n"
}

// Teachers prepare lessons on a seed, so these have to stay the same from release to release. They
// depend on the levels, the generator and the solver. If this fails, mend those and not the file.
const known_counties: [u8] = embed "golden/counties.txt"

test "a seed gives the counties that it always has" {
  set_time_limit(120s)
  drawn = county_text(each(Level.all), each(0, 42, 99_999, u32.max_value()))
  expect known_counties.contains(drawn)
}
