// Builds maps and puzzles from text, and writes maps as text.
import ../election { GoldVotes }
import ../goal { Goal }
import ../grid { Grid }
import ../plan { Plan, Trade }
import ../puzzle { Puzzle }

// Each letter is a cell, in district A, B, C and so on.
pub fn try_plan(rows: [Str]) -> Plan? {
  owners = rows.join("").bytes.map(letter => Size(letter - 'A'))
  Plan.of(Grid(rows[0].size, rows.size), owners, Set.of(owners).size)
}

pub fn plan_of(rows: [Str]) -> Plan { try_plan(rows) else panic("that isn't a legal plan") }

// Each digit is a cell's votes for Gold.
pub fn voters_of(rows: [Str]) -> List<GoldVotes> {
  rows.join("").bytes.map(digit => GoldVotes(digit - '0'))
}

pub fn three_rows() -> Plan { plan_of(["AAAAA", "BBBBB", "CCCCC"]) }

// Gold has one seat of three, and takes a second if cells 0 and 9 are traded.
pub fn puzzle_with(goal: Goal, solution: [(Size, Size)]) -> Puzzle? {
  trades = solution.map(((first, second)) => Trade { first, second })
  Puzzle.of(three_rows(), voters_of(["33330", "33000", "00000"]), goal, trades)
}

pub fn three_row_puzzle() -> Puzzle {
  puzzle_with(:most_seats, [(0, 9)]) else panic("it's winnable")
}

// Writes each row of a map as `plan_of` reads it, and then as `voters_of` does.
pub fn sketch_of(districts: Plan, voters: [GoldVotes]) -> Text {
  letters = districts.owners.map(owner => "{Char(u8('A' + owner))}")
  digits = voters.map(gold => "{gold}")
  width = districts.grid.width
  rows = List.filled_by(districts.grid.height, row => {
    (first, end) = (row * width, (row + 1) * width)
    "{letters[first..end].join("")} {digits[first..end].join("")}"
  })

  rows.join("\n")
}
