// Searches for trades that reach a goal. It's a beam search, so it may miss a way that exists, and
// the way that it finds may not be the shortest.
import random
import ./election { GoldVotes, Race, count_races, county_vote, largest_minority, smallest_majority }
import ./goal { Goal, close_percent }
import ./plan { Plan, Trade }
import ./puzzle { is_way_to_win }
import ./replay { replayed }

pub const usual_beam_width = 40

type Attempt { districts: Plan, trades: List<Trade> }

spec fn Attempt.is_reached_from(self, start: Plan) -> Bool {
  @districts.grid == start.grid
    and @districts.district_count == start.district_count
    and replayed(start.grid, start.owners, @trades) == @districts.owners
}

// A trade that might extend the attempt at `parent`, and the votes that would then be left to move.
type Candidate { parent: Size, trade: Trade, gap: Int }

// Returns at most `max_trades` legal trades after which the goal is met. `beam_width` is how many
// plans are kept after each trade.
pub fn solve(
  start: Plan,
  voters: [GoldVotes],
  goal: Goal,
  max_trades: Int,
  beam_width: Int = usual_beam_width,
) -> List<Trade>? {
  claim if result is some(trades) {
    is_way_to_win(start, voters, goal, trades) and trades.size <= max(max_trades, 0)
  }

  if goal.is_met(count_races(start, voters)) { return List<Trade>() }

  var beam: List<Attempt> = [Attempt { districts: start, trades: [] }]
  var seen = Set<List<Size>>(), rng = random.new(0)
  seen.add(start.owners)
  for made in 0..max_trades {
    invariant every attempt in beam {
      attempt.is_reached_from(start) and attempt.trades.size == made
    }

    // Many candidates have the same gap. The shuffle stops one attempt's from filling the beam.
    var candidates = candidates_from(beam, voters, goal)
    rng.shuffle(edit candidates)
    candidates.sort_by_int(candidate => candidate.gap)

    var next = List<Attempt>()
    for candidate in candidates {
      invariant every attempt in next {
        attempt.is_reached_from(start) and attempt.trades.size == made + 1
      }

      if next.size == beam_width { break }
      parent = beam[candidate.parent]
      districts = parent.districts.after(candidate.trade) else continue
      if seen.has(districts.owners) { continue }

      trades = parent.trades + [candidate.trade]
      if goal.is_met(count_races(districts, voters)) { return trades }
      seen.add(districts.owners)
      next.push(Attempt { districts, trades })
    }

    beam = next
  }

  none
}

fn candidates_from(beam: [Attempt], voters: [GoldVotes], goal: Goal) -> List<Candidate> {
  var candidates = List<Candidate>()
  for parent, attempt in beam {
    owners = attempt.districts.owners
    races = count_races(attempt.districts, voters)
    for trade in border_trades(attempt.districts) {
      var gold = races.map(race => Int(race.gold))
      gain = voters[trade.second] - voters[trade.first]
      gold[owners[trade.first]] += gain
      gold[owners[trade.second]] -= gain
      gold.sort_by_int(votes => -votes)
      candidates.push(Candidate {
        parent,
        trade,
        gap: votes_to_move(goal, gold, county_vote(races)),
      })
    }
  }

  candidates
}

// Returns the trades in which each cell touches the district that it would join. Unless districts
// are single cells, that includes every legal trade.
pub fn border_trades(districts: Plan) -> List<Trade> {
  // For each two districts, the cells of the first that touch the second.
  count = districts.district_count
  var borders = List.filled(count * count, List<Size>())
  for side in districts.grid.sides {
    (a, b) = (districts.owners[side.first], districts.owners[side.second])
    if a != b {
      borders[a * count + b].push_unique(side.first)
      borders[b * count + a].push_unique(side.second)
    }
  }

  var trades = List<Trade>()
  for a in 0..count {
    for b in 0..a {
      for first in borders[a * count + b] {
        for second in borders[b * count + a] { trades.push(Trade { first, second }) }
      }
    }
  }

  trades
}

// Estimates how far a count is from the goal. `gold` has Gold's votes in each district, most first.
fn votes_to_move(goal: Goal, gold: [Int], county: Race) -> Int {
  district_votes = county.total() / gold.size
  match goal {
    :most_seats => gap_to_most_seats(gold, district_votes)
    :fair_share => gap_to_seats(gold, district_votes, county.gold / district_votes)
    :gold_seats(count) => gap_to_seats(gold, district_votes, count)
    :close_races => {
      most = district_votes * close_percent / 100
      shortfall(gold, district_votes - most) + excess(gold, most)
    }
  }
}

fn gap_to_seats(gold: [Int], district_votes: Int, seats: Int) -> Int {
  shortfall(gold[..seats], smallest_majority(district_votes))
    + excess(gold[seats..], largest_minority(district_votes))
}

// Gold may win fewer than half of the seats, if it ties enough of the others.
fn gap_to_most_seats(gold: [Int], district_votes: Int) -> Int {
  var best = Int.max_value()
  for wins in 1..=smallest_majority(gold.size) {
    not_lost = max(wins, gold.size - (wins - 1))
    to_win = shortfall(gold[..wins], smallest_majority(district_votes))
    to_tie = shortfall(gold[wins..not_lost], district_votes.ceil_div(2))
    best = min(best, to_win + to_tie)
  }

  best
}

fn shortfall(gold: [Int], least: Int) -> Int { gold.sum(votes => max(least - votes, 0)) }

fn excess(gold: [Int], most: Int) -> Int { gold.sum(votes => max(votes - most, 0)) }
