// The panel for what there is to do in a room besides talk.
import icons { Icon }
import ../game
import ../rules/house { Room }
import ../rules/wording { names }
import ../spotlight
import ./choice { Choice }

table temptation(room: Room) -> Str {
  :library     => "There’s a spot between your shoulders that has itched since August. And there’s a bookcase."
  :balcony     => "The moon is full, and it would be rude not to say anything."
  :dining_room => "This is what you came for. There are little forks, which you assume are decorative."
  :ballroom    => "They’re playing something slow. Your hind legs have ideas."
}

pub view Antics(room: Room) {
  live audience = game.party.guests_in(room)
  live options = game.party.antics_in(room)

  <h2 tabindex="-1" aria-describedby="overheard" autofocus>{room.title}</h2>
  if @options.is_empty() {
    <p id={spotlight.offer} class="narration">
      "There’s nothing left but the garnish. You have been thorough."
    </p>
    return
  }

  <p class="narration">{temptation(room)}</p>
  <div class="choices">
    for i, antic in @options key antic {
      <Choice
        id={if i == 0 { some(spotlight.offer) } else { none }}
        move={:antic(antic)}
        words={antic.label}
      />
    }
  </div>
  <p class="aside earshot">
    <Icon name={icons.eye}/>
    if @audience.is_empty() { "Nobody is here to see." } else { "{names(@audience)} will see." }
  </p>
}
