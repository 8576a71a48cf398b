// What a map asks of the player.
import ./election { Race, count_seats, county_vote }

// A race is close if neither party has more than this share of its votes.
pub const close_percent = 60

pub type Goal =
  | most_seats        // Gold has more seats than Purple.
  | fair_share        // Each party's share of the seats equals its share of the vote.
  | close_races       // Every race is close.
  | gold_seats(Size)  // Gold has this many seats, and Purple has all the others.

spec fn gold_wins(races: [Race]) -> Int { races.count(race => race.gold > race.purple) }

spec fn purple_wins(races: [Race]) -> Int { races.count(race => race.purple > race.gold) }

pub spec fn meets(races: [Race], goal: Goal) -> Bool {
  match goal {
    :most_seats => gold_wins(races) > purple_wins(races)
    :fair_share => gold_wins(races) + purple_wins(races) == races.size
      and gold_wins(races) * races.sum(race => race.purple)
        == purple_wins(races) * races.sum(race => race.gold)
    :close_races => every race in races {
      2 * race.gold <= 3 * race.purple and 2 * race.purple <= 3 * race.gold
    }
    :gold_seats(count) => gold_wins(races) == count and purple_wins(races) == races.size - count
  }
}

pub fn is_close(race: Race) -> Bool {
  100 * max(race.gold, race.purple) <= close_percent * race.total()
}

pub fn Goal.is_met(self, races: [Race]) -> Bool {
  claim result == meets(races, self)

  seats = count_seats(races)
  match self {
    :most_seats => seats.gold > seats.purple
    :fair_share => {
      vote = county_vote(races)
      seats.tied == 0 and seats.gold * vote.total() == vote.gold * races.size
    }
    :close_races => races.all(race => is_close(race))
    :gold_seats(count) => seats.gold == count and seats.tied == 0
  }
}
