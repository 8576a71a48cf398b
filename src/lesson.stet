// What each map says to the student.
import ./challenge { Challenge }
import ./election { county_vote }
import ./game { Game }
import ./goal { close_percent }
import ./level { Level }

pub data Lesson { title: Text, goal: Text, advice: Text, takeaway: Text }

// If this map has a `challenge`, it says none of its usual words, since they're about another goal.
pub fn Lesson.new(level: Level, played: Game, challenge: Challenge?) -> Lesson {
  if challenge is some(chosen) {
    return Lesson {
      title: "Challenge",
      goal: "Make the seats Gold {chosen.seats}, Purple {level.districts - chosen.seats}.",
      advice: "Same voters, new goal.",
      takeaway: "Nobody changed a vote. Drawing lines to pick the winner is gerrymandering.",
    }
  }

  Lesson {
    title: title(level),
    goal: goal_text(played),
    advice: advice(level),
    takeaway: takeaway(level),
  }
}

pub table title(level: Level) -> Str {
  :first_trade   => "One trade"
  :pack          => "Packing"
  :fair_share    => "Fair share"
  :crack         => "Cracking"
  :dead_heat     => "Dead heat"
  :no_safe_seats => "No safe seats"
  :one_in_three  => "One in three"
  :landslide     => "Landslide"
}

pub fn goal_text(played: Game) -> Text {
  seats = played.current.district_count
  match played.puzzle.goal {
    :most_seats => "Win Gold more seats than Purple."
    :fair_share => {
      vote = county_vote(played.races())
      gold = seats * vote.gold / vote.total()
      "Match seats to vote share: {gold} for Gold and {seats - gold} for Purple."
    }
    :close_races => "Make every race close, with no party above {close_percent}%."
    :gold_seats(0) => "Win Purple all {seats} seats."
    :gold_seats(count) => "Win Gold {count} of the {seats} seats."
  }
}

// Shown during play.
table advice(level: Level) -> Str {
  :first_trade   => "One trade is enough. Which Gold cell isn't helping to win a seat?"
  :pack          => "Three cells of five win a seat. Crowd Purple into the districts you give up."
  :fair_share    => "Gold has two votes in five, and no seat. Count the dots, since cells are mixed."
  :crack         => "Now you work for Purple. Spread Gold's voters too thin to win anywhere."
  :dead_heat     => "Gold hasn't the votes to win four seats. But a tie goes to neither party."
  :no_safe_seats => "In a safe seat, the result is known in advance. Even the districts out."
  :one_in_three  => "Gold has a third of the vote. Choose four districts, and win each narrowly."
  :landslide     => "Gold has five votes to spare. Give up two districts, and waste next to nothing."
}

// Shown after a win.
table takeaway(level: Level) -> Str {
  :first_trade   => "Nobody changed a vote. Drawing lines to pick the winner is gerrymandering."
  :pack          => "That's packing: a district won by a landslide wastes all its extra votes."
  :fair_share    => "Seats don't follow votes by themselves. Even a fair result is drawn."
  :crack         => "That's cracking: split a group finely enough, and it wins nowhere."
  :dead_heat     => "A tie elects nobody, but it cost Purple a seat, and that was enough."
  :no_safe_seats => "Every race is close, yet Gold has no seat. Competitive isn't proportional."
  :one_in_three  => "Just over half the votes in just over half the seats is all that it takes."
  :landslide     => "You packed and you cracked. Who do you think should draw the real lines?"
}
