// Builds maps and keys from text, for the tests of several modules.
import ./app { App }
import ./challenge { Challenge }
import ./election { GoldVotes }
import ./game { Game }
import ./grid { Grid }
import ./level { Level }
import ./plan { Plan, Trade }
import ./puzzle { Puzzle }

// Each letter is a cell, in district A, B, C and so on.
pub fn try_plan(rows: [Str]) -> Plan? {
  owners = rows.join("").bytes.map(letter => Size(letter - 'A'))
  Plan.of(Grid(rows[0].size, rows.size), owners, Set.of(owners).size)
}

pub fn plan_of(rows: [Str]) -> Plan { try_plan(rows) else panic("that isn't a legal plan") }

// Each digit is a cell's votes for Gold.
pub fn voters_of(rows: [Str]) -> List<GoldVotes> {
  rows.join("").bytes.map(digit => GoldVotes(digit - '0'))
}

// Gold has one seat of three, and takes a second if cells 0 and 9 are traded.
pub fn three_row_puzzle() -> Puzzle {
  start = plan_of(["AAAAA", "BBBBB", "CCCCC"])
  voters = voters_of(["33330", "33000", "00000"])
  Puzzle.of(start, voters, :most_seats, [Trade { first: 0, second: 9 }]) else panic("it's winnable")
}

// A run as `--map`, `--seats` and `--seed` start it.
pub fn challenged(level: Level, seats: Int, seed: u32) -> App {
  App.with_challenge(Challenge(level, seats), seed, :thorough) else panic("it can be won")
}

// Moves the cursor to each of the trade's cells, and picks it.
pub fn make_trade(edit played: Game, trade: Trade) {
  shape = played.current.grid
  for cell in [trade.first, trade.second] {
    across = shape.column_of(cell) - shape.column_of(played.cursor)
    down = shape.row_of(cell) - shape.row_of(played.cursor)
    played.move_cursor(across, down)
    played.pick()
  }
}

// Turns each of ^, v, < and > into what the terminal sends for that arrow.
pub fn with_arrows(keys: Str) -> Text {
  keys.replace("^", "\x1b[A").replace("v", "\x1b[B").replace(">", "\x1b[C").replace("<", "\x1b[D")
}

// Writes each row of a map as `plan_of` reads it, and then as `voters_of` does.
pub fn sketch_of(districts: Plan, voters: [GoldVotes]) -> Text {
  letters = districts.owners.map(owner => "{Char(u8('A' + owner))}")
  digits = voters.map(gold => "{gold}")
  width = districts.grid.width
  rows = List.filled_by(districts.grid.height, row => {
    (first, end) = (row * width, (row + 1) * width)
    "{letters[first..end].join("")} {digits[first..end].join("")}"
  })

  rows.join("\n")
}
