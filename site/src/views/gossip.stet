// The latest turn's rumors, which the lull, the ending and a guest's or a room's panel all tell.
import ../game
import ../rules/grapevine { Event }
import ../rules/guests { Guest }
import ../rules/house { Room }
import ../rules/recap { new_events, newly_frightened }
import ../rules/wording { gists, names }
import ./reaction { Witnesses }

pub view Gossip() {
  live rumors = new_events(game.before, game.party)

  if @rumors.is_empty() {
    <p class="narration">"Drinks are refilled. Nobody passes on anything about you."</p>
  }
  for room in Set.of(@rumors.map(room_of_rumor)).keys() {
    told = @rumors.filter(rumor => room_of_rumor(rumor) == room)
    for i, rumor in told key i { <Rumor rumor={rumor}/> }
    <Witnesses events={told}/>
  }
}

// The same gossip in brief, for a player who has walked straight past the lull.
pub view Overheard() {
  live rumors = new_events(game.before, game.party)
  live scared = newly_frightened(game.before, game.party)

  if @rumors.is_empty() { return }
  <div id="overheard" class="overheard">
    for i, rumor in @rumors key i { <Rumor rumor={rumor}/> }
    if not @scared.is_empty() {
      <p class="fright">
        "{names(@scared)} {if @scared.size == 1 { "is" } else { "are" }} now scared."
      </p>
    }
  </div>
}

view Rumor(rumor: Event) {
  <p class="rumor">
    <b>{teller_of(rumor).called}</b>
    " tells everyone {room_of_rumor(rumor).where_in} that you {gists(rumor.facts)}."
  </p>
}

fn teller_of(rumor: Event) -> Guest {
  :gossip(teller) = rumor.source else panic("only rumors spread while guests mingle")
  teller
}

fn room_of_rumor(rumor: Event) -> Room { game.party.room_of(teller_of(rumor)) }
