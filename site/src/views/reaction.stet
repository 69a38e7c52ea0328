// The panel that shows how a move went down.
import ../art/costumes { Portrait }
import ../game
import ../rules/grapevine { Event }
import ../rules/mood { mood_of }
import ../rules/party { Move, Party }
import ../rules/plan { turn_count }
import ../rules/recap { Takeaway, exchange, narration, new_events, takeaways }
import ../rules/wording { gists }
import ../spotlight
import ./choice { MoveButton }
import ./theories { Gains }

fn onward(party: Party) -> Str {
  if not party.is_welcome() { return "Face the music" }
  if party.turn == turn_count - 1 { "Hear the results" } else { "Mingle on" }
}

pub view Reaction(move: Move) {
  task on_opening { spotlight.show_reaction() }

  <div id="reaction" class="stack">
    if move is :answer(guest, _) and game.before.next_question(guest) is some(question) {
      <p class="aside">"{guest.called} asked, “{question.words}”"</p>
    }
    if exchange(game.before, game.party, move) is some(talk) {
      <p class="speech yours">{talk.said}</p>
      if game.before.reveals(move).has(:heartbeat) {
        <p class="narration">"{talk.guest.called} puts an ear to your chest, and listens."</p>
      }
      <div class="reply">
        <Portrait class="portrait" guest={talk.guest} mood={mood_of(game.party, talk.guest)}/>
        <p class="speech">{talk.reply}</p>
      </div>
    }
    if move is :antic(antic) { <p class="narration">{narration(antic)}</p> }
    <Witnesses events={new_events(game.before, game.party)}/>
  </div>
  <MoveButton move={:mingle} class="primary" aria-describedby="reaction" autofocus>
    {onward(game.party)}
  </MoveButton>
}

pub view Witnesses(events: [Event]) {
  live reports = takeaways(game.before, events)

  if @reports.is_empty() {
    <p class="aside">"Nobody was there, so nobody thinks any differently."</p>
  }
  <ul class="witnesses">
    for takeaway in @reports { <Witness takeaway={takeaway}/> }
  </ul>
}

view Witness(takeaway: Takeaway) {
  live mood = mood_of(game.party, takeaway.guest)
  live has_changed = @mood != mood_of(game.before, takeaway.guest)
  live sign = if @has_changed { Text(@mood.sign) } else { "is still {@mood.label.lower_ascii()}." }

  <li>
    <Portrait class="portrait" guest={takeaway.guest} mood={@mood}/>
    <div>
      <p class="sign"><b>{takeaway.guest.called}</b> " {@sign}"</p>
      <Gains takeaway={takeaway}/>
      if not takeaway.old_news.is_empty() {
        <p class="aside old-news">"Already knew that you {gists(takeaway.old_news)}."</p>
      }
    </div>
  </li>
}
