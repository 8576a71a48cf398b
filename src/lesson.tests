import ./election { Race, count_seats }
import ./generator
import ./helpers/counts { possible_counts }

table goal_words(level: Level) -> Str {
  :first_trade or :pack or :dead_heat or :one_in_three => "Win Gold more seats than Purple."
  :fair_share    => "Match seats to vote share: 2 for Gold and 3 for Purple."
  :crack         => "Win Purple all 5 seats."
  :no_safe_seats => "Make every race close, with no party above 60%."
  :landslide     => "Win Gold 5 of the 7 seats."
}

// Judges a count as a student would, from those words alone.
fn does_as_told(level: Level, races: [Race]) -> Bool {
  gold = races.count(race => race.gold > race.purple)
  purple = races.count(race => race.purple > race.gold)
  match level {
    :first_trade | :pack | :dead_heat | :one_in_three => gold > purple
    :fair_share => gold == 2 and purple == 3
    :crack => purple == 5
    :no_safe_seats => races.all(race => 100 * max(race.gold, race.purple) <= 60 * race.total())
    :landslide => gold >= 5
  }
}

test "the goal on the screen is the goal that wins, for every count that a map could have" {
  set_time_limit(120s)
  level = each(Level.all)
  played = Game(generator.generate(level, 0))
  expect goal_text(played) == goal_words(level)
  for races in possible_counts(level) {
    expect played.puzzle.goal.is_met(races) == does_as_told(level, races)
  }
}

test "a challenge is won by just the seats that its words give, for every count that a map could have" {
  set_time_limit(120s)
  level = each(Level.all)
  counts = possible_counts(level)
  for seats in 0..=level.districts {
    chosen = Challenge(level, seats) catch _ { continue }
    played = Game(
      chosen.puzzle(42, :quick) else chosen.puzzle(45, :quick) else panic("neither can be won")
    )
    told = Lesson(level, played, chosen).goal
    for races in counts {
      gold = races.count(race => race.gold > race.purple)
      purple = races.count(race => race.purple > race.gold)
      expect played.puzzle.goal.is_met(races)
        == (told == "Make the seats Gold {gold}, Purple {purple}.")
    }
  }
}

test "what's said after a win is true of every way to win" {
  level = each(Level.all)
  wins = possible_counts(level).filter(races => level.goal.is_met(races))
  expect not wins.is_empty()
  for races in wins {
    seats = count_seats(races)
    expect seats.gold != level.held or seats.tied > 0  // "Same voters, different winners."
    if level is :dead_heat { expect seats.tied > 0 }
    if level is :no_safe_seats { expect seats.gold == 0 }
  }
}
