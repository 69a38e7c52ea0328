import ../game
import ../rules/plan { Turn, turn_count }

// The party starts at nine, and a turn takes a quarter of an hour.
pub fn time_at(turn: Turn) -> Text { "{9 + turn / 4}:{(turn % 4 * 15).zero_pad(2)} pm" }

expect time_at(0) == "9:00 pm" and time_at(11) == "11:45 pm"

pub view TimeLeft() {
  live spent = game.party.moves.count(move => move != :mingle)
  live is_midnight = @spent == turn_count and game.party.phase == :over

  <p id="clock">
    <b>
      if @is_midnight { "Midnight" } else { {time_at(game.party.turn)} }
    </b>
    " "
    <span class="candles" aria-hidden="true">
      for turn in 0..turn_count { <span class.lit={turn >= @spent}></span> }
    </span>
    if game.party.phase != :over {
      <span>"{(turn_count - @spent).with_noun("move", "moves")} left"</span>
    }
  </p>
}
