// The panel between conversations: the premise at first, and after that the latest gossip.
import icons { Icon }
import ../art/bear { Bear }
import ../game
import ../rules/grapevine { Event }
import ../rules/guests { Guest }
import ../rules/house { Room }
import ../rules/judging { score_to_beat }
import ../rules/recap { new_events, newly_frightened }
import ../spotlight
import ./clock { time_at }
import ./contest { Contest }
import ./reaction { Witnesses }
import ../rules/wording { gists, names }

const tips: List<Text> = [
  "Everyone in the room hears your answer, so talk where the judges are.",
  "A fact only counts once for each guest. Watch for “old news” under an answer.",
  "Bear points raise a judge’s score too, right up until Bear takes the lead.",
  "Neighborly answers calm people down, but nobody gives a prize to a neighbor.",
  "A guest who’s uneasy isn’t the one. Look for someone curious.",
  "The buffet is safest when the guests nearby are sure that you’re an actor.",
]

pub view Lull() {
  if game.party.turn == 0 {
    <Premise/>
  } else {
    <h2 id={spotlight.lull_heading} tabindex="-1">
      "{time_at(game.party.turn)}. The party shuffles."
    </h2>
    <Gossip/>
    <p class="aside"><b>"Tip:"</b> " {tips[(game.party.turn - 1) % tips.size]}"</p>
  }
  <p class="prompt"><Icon name={icons.pointer}/>"Choose a guest to talk to, or something to do."</p>
}

view Premise() {
  <div class="row">
    <svg class="portrait" viewBox="15 -6 100 100" width="64" aria-hidden="true"><Bear/></svg>
    <h2>"You are a bear."</h2>
  </div>
  <p class="narration">
    "You came in for the buffet. It turns out to be a costume party, and everyone loves your suit. They have questions, and you can’t lie."
  </p>
  <Contest/>
  <ul class="aims">
    <Aim icon={icons.award} title="Win Best Costume.">
      "Pick truths that sound like an actor’s. You need {score_to_beat(game.judges) + 1} from the three judges by midnight."
    </Aim>
    <Aim icon={icons.heart} title="Stay welcome.">
      "Watch the thought bubbles. If three guests are scared of a real bear at once, they’ll call the ranger."
    </Aim>
    <Aim icon={icons.fish} title="Have supper.">"There are three dishes. Mind who’s watching."</Aim>
    <Aim icon={icons.paw_print} title="Find one person who can bear the truth.">
      "When they start to suspect, most guests back away. One steps closer."
    </Aim>
  </ul>
}

view Aim(icon: icons.Drawing, title: Str, children: view()) {
  <li><Icon name={icon}/><p><b>{title}</b> " " children()</p></li>
}

pub view Gossip() {
  live rumors = new_events(game.before, game.party)

  if @rumors.is_empty() {
    <p class="narration">"Drinks are refilled. Nobody passes on anything about you."</p>
  }
  for room in Set.of(@rumors.map(room_of_rumor)).keys() {
    told = @rumors.filter(rumor => room_of_rumor(rumor) == room)
    for i, rumor in told key i { <Rumor rumor={rumor}/> }
    <Witnesses events={told}/>
  }
}

// The same gossip in brief, for a player who has walked straight past this panel.
pub view Overheard() {
  live rumors = new_events(game.before, game.party)
  live scared = newly_frightened(game.before, game.party)

  if @rumors.is_empty() { return }
  <div id="overheard" class="overheard">
    for i, rumor in @rumors key i { <Rumor rumor={rumor}/> }
    if not @scared.is_empty() {
      <p class="fright">
        "{names(@scared)} {if @scared.size == 1 { "is" } else { "are" }} now scared."
      </p>
    }
  </div>
}

view Rumor(rumor: Event) {
  <p class="rumor">
    <b>{teller_of(rumor).called}</b>
    " tells everyone {room_of_rumor(rumor).where_in} that you {gists(rumor.facts)}."
  </p>
}

fn teller_of(rumor: Event) -> Guest {
  :gossip(teller) = rumor.source else panic("only rumors spread while guests mingle")
  teller
}

fn room_of_rumor(rumor: Event) -> Room { game.party.room_of(teller_of(rumor)) }
