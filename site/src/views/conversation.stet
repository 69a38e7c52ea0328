// The panel for a guest whom the bear has walked up to.
import icons { Icon }
import ../art/costumes { Portrait }
import ../game
import ../rules/guests { Guest, sharp_eye, soft_spot }
import ../rules/mood { mood_of }
import ../rules/recap { confession }
import ../rules/story { in_full }
import ../rules/wording { names }
import ../script/lines { Question }
import ../script/script { part_of }
import ../spotlight
import ./choice { Choice, MoveButton }
import ./dossier { Dossier }
import ./theories { Bars }

pub view Conversation(guest: Guest) {
  <Introduction guest={guest}/>
  <Bars mind={game.party.mind(guest)}/>
  if game.party.next_question(guest) is some(question) {
    <Asking guest={guest} question={question}/>
  } else {
    <p id={spotlight.offer} class="speech">
      if game.party.is_frightened(guest) {
        "Please don’t eat me."
      } else {
        {part_of(guest).small_talk}
      }
    </p>
  }
  if game.party.allows(:confess(guest)) { <Confession guest={guest}/> }
  <Dossier mind={game.party.mind(guest)}/>
}

view Confession(guest: Guest) {
  <MoveButton move={:confess(guest)} class="confession plain">
    <b>"Whisper, “{confession}”"</b>
    <span class="aside">
      if game.party.mind(guest).suspects_bear() {
        "{guest.called} suspects, and will believe you for good."
      } else {
        "{guest.called} doesn’t suspect, and will take it for part of the act."
      }
    </span>
    // Every guest has the same warning, or it would point out the one who never gossips.
    <span class="aside">"Only {guest.called} will hear it, but they may pass it on."</span>
  </MoveButton>
}

view Introduction(guest: Guest) {
  live mood = mood_of(game.party, guest)

  <header class="introduction">
    <Portrait class="portrait" guest={guest} mood={@mood}/>
    <div>
      <h2 tabindex="-1" aria-describedby="overheard" autofocus>
        {guest.called}
        if game.party.plan.is_judge(guest) { " " <span class="tag judge">"Judge"</span> }
        " " <span class="tag mood {@mood.name}">{@mood.label}</span>
      </h2>
      <p class="aside">"{guest.job}, dressed as {guest.costume}"</p>
      <p class="aside leanings">
        "Soft spot for " <b class="soft">{soft_spot(guest).label}</b>
        ", sharp eye for " <b class="sharp">{sharp_eye(guest).label}</b>
      </p>
    </div>
  </header>
}

view Asking(guest: Guest, question: Question) {
  live others = game.party.guests_in(game.party.room_of(guest)).filter(other => other != guest)

  if game.party.is_frightened(guest) {
    <p class="aside">"{guest.called} keeps talking, in a very small voice."</p>
  }
  <p id={spotlight.offer} class="speech">{question.words}</p>
  <p class="aside lie">
    <s>"“{question.lie.words}”"</s>
    " You can’t say that. {in_full(question.lie.contradicts)}"
  </p>
  <div class="choices">
    for choice, answer in question.answers key choice {
      <Choice move={:answer(guest, choice)} words={answer.words}/>
    }
  </div>
  <p class="aside earshot">
    <Icon name={icons.ear}/>
    if @others.is_empty() { "Nobody else will hear." } else { "{names(@others)} will hear too." }
  </p>
}
