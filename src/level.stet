// The maps in the order that they're played.
import ./election { voters_per_cell }
import ./goal { Goal }
import ./grid { Length }

// Voters decide in groups, so in a solid county all of a cell's agree. `scatter` is how far from
// town, in cells, chance may put a group of Gold's voters in place of a nearer one.
pub table Voting | group_size: Int | scatter: F64 {
  solid          | voters_per_cell | 2.5
  mixed          | 1               | 2.5
  scattered      | 1               | 4.5
}

// Gold has `gold` of the votes, and holds `held` seats on the first map, where none is tied. `par`
// is how many trades the solver needs.
pub table Level | width: Length | height: Length | districts: Size | voting: Voting | gold: Size
    | held: Size | goal: Goal | par: Size {
  first_trade   | 5 | 3 | 3 | :solid     | 18 | 1 | :most_seats    | 1
  pack          | 5 | 5 | 5 | :solid     | 30 | 1 | :most_seats    | 3
  fair_share    | 6 | 5 | 5 | :mixed     | 36 | 0 | :fair_share    | 3
  crack         | 7 | 5 | 5 | :mixed     | 42 | 2 | :gold_seats(0) | 4
  dead_heat     | 6 | 6 | 6 | :solid     | 45 | 2 | :most_seats    | 5
  no_safe_seats | 7 | 5 | 5 | :scattered | 46 | 2 | :close_races   | 6
  one_in_three  | 7 | 7 | 7 | :mixed     | 49 | 2 | :most_seats    | 7
  landslide     | 8 | 7 | 7 | :mixed     | 70 | 2 | :gold_seats(5) | 9
}

// Levels are numbered from 1.
pub fn Level.number(self) -> Int { Int(self) + 1 }

pub fn Level.numbered(number: Int) -> Level? {
  Level.all.first_where(level => level.number() == number)
}
