// The strip under the house, which shows how each of the bear's aims is going.
import icons { Icon }
import ../art/costumes { Portrait }
import ../game
import ../rules/guests { Guest }
import ../rules/house { dish_count }
import ../rules/judging { bear_card, score, score_to_beat }
import ../rules/mood { mood_of }
import ../rules/party { fright_limit }
import ../rules/wording { names }

pub view Scoreboard() {
  live total = bear_card(game.party).total()
  live to_beat = score_to_beat(game.judges)
  live frightened = game.party.frightened()
  live hearts = max(0, fright_limit - @frightened.size)

  <section class="scoreboard" aria-label="How you’re doing">
    <div class="aim prize">
      <div class="paddles">
        for judge in game.judges { <Paddle judge={judge}/> }
      </div>
      <p id="total" class.ahead={@total > @to_beat}>
        <strong>"{@total}"</strong>
        " "
        <small>"{@to_beat + 1} to win"</small>
      </p>
    </div>
    <Aim title="Welcome" icon={icons.heart} filled={@hearts} of={fright_limit}>
      if @frightened.is_empty() { "Nobody’s scared" } else { "You’ve scared {names(@frightened)}" }
    </Aim>
    <Aim title="Supper" icon={icons.fish} filled={game.party.dishes_eaten()} of={dish_count}>
      "{game.party.dishes_eaten()} of {dish_count} dishes"
    </Aim>
    <Aim
      title="Friend"
      icon={icons.paw_print}
      filled={if game.party.friend() is none { 0 } else { 1 }}
      of={1}
    >
      if game.party.friend() is some(friend) { {friend.called} } else { "Not yet" }
    </Aim>
  </section>
}

view Paddle(judge: Guest) {
  live points = score(game.party.mind(judge))
  live change = @points - score(game.before.mind(judge))

  <div class="judge">
    <Portrait class="portrait" guest={judge} mood={mood_of(game.party, judge)}/>
    <small>{judge.called}</small>
    <b class="paddle" key={@points}>"{@points}"</b>
    if @change != 0 {
      <span class="change" class.down={@change < 0}>
        if @change > 0 { "+{@change}" } else { "−{-@change}" }
      </span>
    }
  </div>
}

view Aim(title: Literal, icon: icons.Drawing, filled: Int, of: Int, children: view()) {
  <div class="aim" data-aim={title}>
    <h3>{title}</h3>
    <span class="pips" role="img" aria-label="{filled} of {of}">
      for pip in 0..of {
        <span class.filled={pip < filled}><Icon name={icon}/></span>
      }
    </span>
    <small>children()</small>
  </div>
}
