// The panel that says how the evening turned out.
import icons { Icon }
import ../game
import ../rules/ending {
  Outcome, announcement, friend_outcome, prize_outcome, supper_outcome, welcome_outcome,
}
import ../rules/party_number { party_following }
import ../rules/recap { new_events }
import ../saving/keepsakes
import ../spotlight
import ./gossip { Gossip }
import ./single_click { SingleClickButton }

pub view Epilogue() {
  task on_opening { spotlight.show_ending() }

  <h2 id={spotlight.ending_heading} tabindex="-1" autofocus>{announcement(game.party)}</h2>
  <ul class="outcomes">
    <Result title="The prize" icon={icons.award} outcome={prize_outcome(game.party)}/>
    <Result title="Your welcome" icon={icons.heart} outcome={welcome_outcome(game.party)}/>
    <Result title="Supper" icon={icons.fish} outcome={supper_outcome(game.party)}/>
    <Result title="A friend" icon={icons.paw_print} outcome={friend_outcome(game.party)}/>
  </ul>
  if keepsakes.scrapbook.entries.get(game.number) is some(best) {
    <p class="best">
      <b>"Your best at party {game.number.with_commas()}:"</b>
      " {best.total} against {best.best_rival}, with {best.aims_in_words()}."
    </p>
  }
  if not new_events(game.before, game.party).is_empty() {
    <h3>"The last straw"</h3>
    <Gossip/>
  }
  <div class="row">
    <SingleClickButton class="primary" on.press={game.start(party_following(game.number))}>
      "Go to another party"
    </SingleClickButton>
    <SingleClickButton on.press={game.start(game.number)}>"Try this one again"</SingleClickButton>
  </div>
}

view Result(title: Str, icon: icons.Drawing, outcome: Outcome) {
  <li class.achieved={outcome.is_achieved}>
    <span
      class="medal"
      role="img"
      aria-label={if outcome.is_achieved { "Achieved" } else { "Missed" }}
    >
      <Icon name={icon}/>
    </span>
    <div><h3>{title}</h3><p>{outcome.words}</p></div>
  </li>
}
