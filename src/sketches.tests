// Builds maps from rows of text, for the tests of several modules.
import ./election { GoldVotes }
import ./grid { Grid }
import ./plan { Plan }

// Each letter is a cell, in district A, B, C and so on.
pub fn try_plan(rows: [Str]) -> Plan? {
  owners = rows.join("").bytes.map(letter => Size(letter - 'A'))
  Plan.of(Grid(rows[0].size, rows.size), owners, Set.of(owners).size)
}

pub fn plan_of(rows: [Str]) -> Plan { try_plan(rows) else panic("that isn't a legal plan") }

// Each digit is a cell's votes for Gold.
pub fn voters_of(rows: [Str]) -> List<GoldVotes> {
  rows.join("").bytes.map(digit => GoldVotes(digit - '0'))
}
