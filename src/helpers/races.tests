// Reads the races on the win screen, and counts what they should be.
import ../app { App }
import ../election { GoldVotes }
import ../plan { Plan }
import ./screens { type_keys }

// Returns the races that can be read in one half of the screen, as in "A 6–9 Purple".
pub fn races_in(screen: Str, side: Int, columns: Int) -> List<Text> {
  half = columns / 2
  screen.lines().flat_map(line => {
    part = line.pad_end(columns).char_list()[side * half..(side + 1) * half]
    text = part.map(char => "{char}").join("")
    words = text.words().list()
    var found = List<Text>()
    for at, word in words {
      if word.contains("–") { found.push(words[at - 1..at + 2].join(" ")) }
    }

    found
  })
}

// Returns the first map's races and the final map's, switching to them if the screen says how.
pub fn read_races(edit state: App) -> List<Text> {
  var screen = type_keys(edit state, "")
  if screen.contains("s show the races") { screen = type_keys(edit state, "s") }
  [0, 1].map(side => races_in(screen, side, 80).join(", "))
}

// Counts each district's voters, without using src/election.
pub fn true_races(districts: Plan, voters: [GoldVotes]) -> List<Text> {
  List.filled_by(districts.district_count, district => {
    var gold = 0, purple = 0
    for cell, owner in districts.owners {
      if owner == district {
        (gold, purple) = (gold + voters[cell], purple + 3 - voters[cell])
      }
    }

    winner = if gold > purple { "Gold" } else if gold < purple { "Purple" } else { "tied" }
    "{"ABCDEFG".char_list()[district]} {gold}–{purple} {winner}"
  })
}
