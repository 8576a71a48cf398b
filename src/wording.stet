// The words and signs that several screens, or the screens and the report, have in common.
import ./election { GoldVotes, Race, voters_per_cell }

pub const not_saved = "Work isn't saved"

pub fn district_name(district: Size) -> Text { "{Char(u8('A' + district))}" }

pub fn dots(gold: GoldVotes) -> Text { "●".repeat(gold) + "○".repeat(voters_per_cell - gold) }

pub fn winner_name(race: Race) -> Str { race.winner()?.title else "tied" }

// As in "A 9–6 Gold".
pub fn race_text(district: Size, race: Race) -> Text {
  "{district_name(district)} {race.gold}–{race.purple} {winner_name(race)}"
}
