// The card beside the house, which shows whatever the player is doing now.
import icons { Icon }
import ../attention
import ../game
import ../saving/keepsakes
import ../spotlight
import ./antics { Antics }
import ./conversation { Conversation }
import ./epilogue { Epilogue }
import ./gossip { Overheard }
import ./lull { Lull }
import ./reaction { Reaction }

pub view Panel() {
  <section
    class="panel"
    aria-label="What’s happening"
    key={(game.party.moves.size, attention.target)}
  >
    if keepsakes.has_damage_notice {
      <p class="alert warning" role="status">
        "Your scrapbook couldn't be read, so it starts again. If you saved a copy, you can load it."
      </p>
    }
    if game.has_lost_moves {
      <p class="alert warning" role="status">
        "The party has changed since your last visit, so the evening starts again."
      </p>
    }
    if game.party.phase == :over {
      <Epilogue/>
    } else if game.party.phase == :reacting and game.party.moves.last() is some(move) {
      <Reaction move={move}/>
    } else if attention.target is some(target) {
      if attention.has_skipped_gossip { <Overheard/> }
      match target {
        :guest(guest) => <Conversation guest={guest}/>
        :room(room) => <Antics room={room}/>
      }
      <button class="back ghost icon" aria-label="Step away" on.click={attention.step_away()}>
        <Icon name={icons.x}/>
      </button>
    } else {
      <Lull/>
    }
    <spotlight.PanelTop/>
  </section>
}
