import ./counts { possible_counts }
import ./election { count_seats }

test "a number of seats is accepted just if some count gives it, and the first map doesn't" {
  set_time_limit(120s)
  level = each(Level.all)
  untied = possible_counts(level).map(races => count_seats(races)).filter(seats => seats.tied == 0)
  possible = Set.of(untied.map(seats => seats.gold))
  for seats in 0..=level.districts {
    if seats == level.held {
      expect Challenge(level, seats) fails :won_already
    } else if possible.has(seats) {
      expect Challenge(level, seats) == Challenge { level, seats }
    } else if possible.all(other => other < seats) {
      expect Challenge(level, seats) fails :too_few_votes
    } else {
      expect Challenge(level, seats) fails :too_many_votes
    }
  }
}

expect Challenge(:pack, each(Int.min_value(), -1, 6, Int.max_value())) fails :out_of_range

// Four seats would take 40 of Gold's 45 votes, but whole cells of three can only give 12 to each.
expect Challenge(:dead_heat, 4) fails :too_few_votes
expect Challenge(:dead_heat, 0) fails :too_many_votes
