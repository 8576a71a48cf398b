// What each map says to the student.
import ./election { county_vote }
import ./game { Game }
import ./goal { close_percent }
import ./level { Level }

pub table title(level: Level) -> Str {
  :first_trade   => "One trade"
  :pack          => "Packing"
  :fair_share    => "Fair share"
  :crack         => "Cracking"
  :dead_heat     => "Dead heat"
  :no_safe_seats => "No safe seats"
  :one_in_three  => "One in three"
  :landslide     => "Landslide"
}

pub fn goal_text(played: Game) -> Text {
  seats = played.current.district_count
  match played.puzzle.goal {
    :most_seats => "Win Gold more seats than Purple."
    :fair_share => {
      vote = county_vote(played.races())
      gold = seats * vote.gold / vote.total()
      "Match seats to vote share: {gold} for Gold and {seats - gold} for Purple."
    }
    :close_races => "Make every race close, with no party above {close_percent}%."
    :gold_seats(0) => "Win Purple all {seats} seats."
    :gold_seats(count) => "Win Gold {count} of the {seats} seats."
  }
}
