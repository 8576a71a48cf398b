// Wasted votes, and the efficiency gap that follows from them.
import ./election { Party, Race, smallest_majority }

pub data Waste { gold: Int, purple: Int }

// `percent` is a share of all the votes.
pub data Gap { percent: Int, favors: Party? }

// What a party wastes in a district where it has `ours` and the other party has `theirs`.
fn wasted(ours: Size, theirs: Size) -> Int {
  claim if ours <= theirs { result == ours }

  // A winner could do without just that many and still have a majority, but not without one more.
  claim if ours > theirs {
    2 * (ours - result) > ours + theirs and 2 * (ours - result - 1) <= ours + theirs
  }

  if ours > theirs { ours - smallest_majority(ours + theirs) } else { ours }
}

pub fn count_waste(races: [Race]) -> Waste {
  claim result.gold == races.sum(race => wasted(race.gold, race.purple))
  claim result.purple == races.sum(race => wasted(race.purple, race.gold))

  Waste {
    gold: races.sum(race => wasted(race.gold, race.purple)),
    purple: races.sum(race => wasted(race.purple, race.gold)),
  }
}

pub fn efficiency_gap(waste: Waste, votes: Int) -> Gap {
  require votes > 0
  claim (result.favors == :gold) == (waste.gold < waste.purple)
  claim (result.favors == :purple) == (waste.purple < waste.gold)

  // The exact share is at most half a percent below the result, and less than half above it.
  claim (2 * result.percent - 1) * votes
    <= 200 * (waste.gold - waste.purple).abs()
    < (2 * result.percent + 1) * votes

  lead = waste.purple - waste.gold
  Gap {
    percent: (200 * lead.abs() + votes) / (2 * votes),
    favors: if lead > 0 { :gold } else if lead < 0 { :purple } else { none },
  }
}
