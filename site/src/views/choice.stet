// The buttons that make moves.
import ../game
import ../rules/party { Move }
import ../rules/wording { names }
import ./single_click { SingleClickButton }

pub view MoveButton(move: Move, children: view(), ...button) {
  <SingleClickButton on.press={game.play(move)} ...>children()</SingleClickButton>
}

// Something to say or do, with the facts that it would give away.
pub view Choice(move: Move, words: Str, ...button) {
  <MoveButton move={move} class="choice plain" disabled={not game.party.allows(move)} ...>
    <span class="words">{words}</span>
    <span class="facts">
      for fact in game.party.reveals(move) {
        aware = game.party.audience(move).filter(guest => game.party.mind(guest).knows(fact))
        <span class="fact">
          <small>{fact.topic.label}</small>
          " You {fact.gist}"
          if not aware.is_empty() { <em>" (old news to {names(aware)})"</em> }
        </span>
      }
    </span>
  </MoveButton>
}
