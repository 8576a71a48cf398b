// Counting the votes in each district, and the seats that follow from them.
import ./grid { Grid }
import ./plan { Plan }

pub const voters_per_cell = 3

// How many of a cell's voters are for Gold. The others are for Purple.
pub type GoldVotes = Int where 0 <= it <= voters_per_cell

pub table Party | title: Str {
  gold          | "Gold"
  purple        | "Purple"
}

// The votes in a district, or in the whole county.
pub data Race { gold: Size = 0, purple: Size = 0 }

pub data Seats { gold: Size, purple: Size, tied: Size }

pub fn Race.total(self) -> Int { @gold + @purple }

// Returns none for a tie.
pub fn Race.winner(self) -> Party? {
  claim (result == :gold) == (@gold > @purple)
  claim (result == :purple) == (@purple > @gold)

  if @gold > @purple { :gold } else if @purple > @gold { :purple } else { none }
}

// The fewest of `total` votes that win.
pub fn smallest_majority(total: Int) -> Int { total / 2 + 1 }

// The most of `total` votes that lose. With one more, a party wins or ties.
pub fn largest_minority(total: Int) -> Int { total - smallest_majority(total) }

spec fn gold_in(district: Int, owners: [Size], voters: [GoldVotes], end: Size) -> Int {
  claim 0 <= result <= voters_per_cell * end

  range_list(0, end).sum(cell => {
    if owners.get(cell) == district { voters.get(cell) else 0 } else { 0 }
  })
}

spec fn purple_in(district: Int, owners: [Size], voters: [GoldVotes], end: Size) -> Int {
  claim 0 <= result <= voters_per_cell * end

  range_list(0, end).sum(cell => {
    if owners.get(cell) == district { voters_per_cell - (voters.get(cell) else 0) } else { 0 }
  })
}

// The true count in each district, if `owners` gave the district of each cell.
pub spec fn races_of(
  grid: Grid,
  owners: [Size],
  district_count: Size,
  voters: [GoldVotes],
) -> [Race] {
  cells = grid.width * grid.height
  range_list(0, district_count).map(district => Race {
    gold: gold_in(district, owners, voters, cells),
    purple: purple_in(district, owners, voters, cells),
  })
}

// Returns the race in each district. `voters` has an item for each cell.
pub fn count_races(districts: Plan, voters: [GoldVotes]) -> List<Race> {
  require voters.size == districts.owners.size
  claim result.size == districts.district_count
  claim result == races_of(districts.grid, districts.owners, districts.district_count, voters)

  // A race has the votes of its own cells, and every resident of them votes once.
  claim every district, race in result {
    race.gold == gold_in(district, districts.owners, voters, voters.size)
      and race.gold + race.purple == voters_per_cell * districts.district_size
  }

  var races = List.filled(districts.district_count, Race {})
  for cell, owner in districts.owners {
    invariant every district, race in races {
      race.gold == gold_in(district, districts.owners, voters, cell)
        and race.purple == purple_in(district, districts.owners, voters, cell)
        and race.gold + race.purple == voters_per_cell * districts.owners[..cell].count_of(district)
    }

    races[owner].gold += voters[cell]
    races[owner].purple += voters_per_cell - voters[cell]
  }

  races
}

pub fn count_seats(races: [Race]) -> Seats {
  claim result.gold == races.count(race => race.gold > race.purple)
  claim result.purple == races.count(race => race.purple > race.gold)
  claim result.tied == races.count(race => race.gold == race.purple)

  // No seat is given twice, or goes missing.
  claim result.gold + result.purple + result.tied == races.size

  var seats = Seats { gold: 0, purple: 0, tied: 0 }
  for race in races {
    match race.winner() {
      some(:gold) => seats.gold += 1
      some(:purple) => seats.purple += 1
      none => seats.tied += 1
    }
  }

  seats
}

pub fn county_vote(races: [Race]) -> Race {
  Race { gold: races.sum(race => race.gold), purple: races.sum(race => race.purple) }
}
