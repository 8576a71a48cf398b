import ./election { count_races, count_seats }
import ./helpers/counts { can_shut_gold_out, possible_counts }

test "a number of seats is accepted just if some count gives it, and the first map doesn't" {
  set_time_limit(120s)
  level = each(Level.all)
  untied = possible_counts(level).map(races => count_seats(races)).filter(seats => seats.tied == 0)
  possible = Set.of(untied.map(seats => seats.gold))
  for seats in 0..=level.districts {
    if seats == level.held {
      expect Challenge(level, seats) fails :won_already
    } else if possible.has(seats) {
      expect Challenge(level, seats) == Challenge { level, seats }
    } else if possible.all(other => other < seats) {
      expect Challenge(level, seats) fails :too_few_votes
    } else {
      expect Challenge(level, seats) fails :too_many_votes
    }
  }
}

expect Challenge(:pack, each(Int.min_value(), -1, 6, Int.max_value())) fails :out_of_range

// Four seats would take 40 of Gold's 45 votes, but whole cells of three can only give 12 to each.
expect Challenge(:dead_heat, 4) fails :too_few_votes
expect Challenge(:dead_heat, 0) fails :too_many_votes

// The search for a county has no limit, so this is what keeps c from taking long.
test "each goal that's accepted has a county within a few seeds, whose solution gives those seats" {
  set_time_limit(120s)
  level = each(Level.all)
  for seats in 0..=level.districts {
    goal = Challenge(level, seats) catch _ { continue }
    var seed: u32 = 42
    while goal.puzzle(seed, :quick) is none and seed < 45 { seed += 1 }

    made = goal.puzzle(seed, :quick) else panic("none of these seeds gives {seats} seats")
    usual = generator.generate(level, Int(seed))
    expect made.start == usual.start and made.voters == usual.voters

    var current = made.start
    for trade in made.solution { current.trade(trade) }
    won = count_seats(count_races(current, made.voters))
    expect won.gold == seats and won.purple == level.districts - seats
  }
}

test "on the smallest map, a county is passed over only if it can't be won" {
  set_time_limit(120s)
  seed = each(40..60)
  expect (Challenge(:first_trade, 0).puzzle(u32(seed), :quick) is not none)
    == can_shut_gold_out(generator.generate(:first_trade, seed))
}

expect Challenge(:first_trade, 0).puzzle(46, each(Effort.all)) is none

test "a thorough search wins a county that a quick one misses, and changes no other's par" {
  set_time_limit(120s)
  goal = Challenge(:dead_heat, 1)
  expect goal.puzzle(92, :quick) is none and goal.puzzle(92, :thorough) is not none
  expect goal.puzzle(8, :quick) is some(quick) and goal.puzzle(8, :thorough) == quick
}
