// The panel between conversations: the premise at first, and after that the latest gossip.
import icons { Icon }
import ../game
import ../spotlight
import ./clock { time_at }
import ./gossip { Gossip }
import ./premise { Premise }
import ./tips { Tip }

pub view Lull() {
  if game.party.turn == 0 {
    <Premise/>
  } else {
    <h2 id={spotlight.lull_heading} tabindex="-1">
      "{time_at(game.party.turn)}. The party shuffles."
    </h2>
    <Gossip/>
    <Tip turn={game.party.turn}/>
  }
  <p class="prompt"><Icon name={icons.pointer}/>"Choose a guest to talk to, or something to do."</p>
}
