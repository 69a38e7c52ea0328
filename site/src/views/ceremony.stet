// The closing picture, and the judges' cards.
import fields
import extra/data_table
import ../art/bear { Bear, Pose, Rosette }
import ../art/costumes { Figure }
import ../art/stage { Confetti, Driveway, Stage }
import ../game
import ../rules/ending { entrant_name }
import ../rules/guests { Guest }
import ../rules/judging { Card, all_cards, prize, score, winners }
import ../rules/mood { mood_of }
import ../spotlight

const rival_spacing = 112

pub view Ceremony() {
  live has_ribbon = prize(game.party) != :lost
  live is_welcome = game.party.is_welcome()
  live caption = if @is_welcome {
    "The prize-giving"
  } else {
    "The ranger’s truck, in the driveway"
  }

  live pose = if @has_ribbon and @is_welcome { Pose.dancing } else { Pose.standing }

  // A bear who's thrown out doesn't see the stage.
  live on_stage = Guest.all.filter(guest => @is_welcome and is_winner(guest))

  // The bear and its friend move over to make room for a second winning rival.
  live shift = rival_spacing * max(0, @on_stage.size - 1)

  <svg
    id={spotlight.ending_picture}
    class="ceremony"
    viewBox="0 0 840 360"
    role="img"
    aria-label={@caption}
  >
    if @is_welcome { <Stage/> <Judges/> } else { <Driveway/> }
    <g transform="translate({-@shift} 0)">
      <WinningRivals rivals={@on_stage}/>
      <g transform="translate(250 72) scale(1.38)">
        <Bear pose={@pose} wears_rosette={@has_ribbon}/>
      </g>
      if game.party.friend() is some(friend) and not @on_stage.has(friend) {
        <g class="friend" transform="translate(128 152) scale(1.22)">
          <Figure guest={friend} mood={:friend}/>
        </g>
      }
    </g>
    if @has_ribbon { <Confetti/> }
  </svg>
}

fn is_winner(guest: Guest) -> Bool {
  winners(all_cards(game.party)).any(card => card.entrant == :rival(guest))
}

view WinningRivals(rivals: [Guest]) {
  for position, guest in rivals key guest {
    <g class="rival" transform="translate({432 + rival_spacing * position} 152) scale(1.22)">
      <Figure guest={guest} mood={mood_of(game.party, guest)}/>
      if prize(game.party) == :lost { <g transform="translate(-22 -4)"><Rosette/></g> }
    </g>
  }
}

view Judges() {
  for position, judge in game.judges key position {
    <g transform="translate({556 + 86 * position} 186)">
      <path d="M50 -14 l34 110" stroke="#d9b27c" stroke-width="5"/>
      <Figure guest={judge} mood={mood_of(game.party, judge)}/>
      <g class="placard" style.animation-delay="{300 + 450 * position}ms">
        <rect x="22" y="-66" width="56" height="54" rx="9" fill="#fff8ec"/>
        <text x="50" y="-26" text-anchor="middle">"{score(game.party.mind(judge))}"</text>
      </g>
    </g>
  }
}

data Row { entrant: Text, first: Int, second: Int, third: Int, total: Int }
Row is fields.Fields

fn row_for(card: Card) -> Row {
  costume = if card.entrant is :rival(guest) { guest.costume } else { "is" }
  Row {
    entrant: "{entrant_name(card.entrant)}, as {costume}",
    first: card.scores[0],
    second: card.scores[1],
    third: card.scores[2],
    total: card.total(),
  }
}

fn column(field: Str, label: Str) -> data_table.Column {
  data_table.column(field, label, sortable: false, numeric: field != "entrant")
}

pub view Scorecard() {
  live rows = all_cards(game.party).sorted_by(card => -card.total()).map(row_for)
  live columns = [
    column("entrant", "Entrant"),
    column("first", game.judges[0].called),
    column("second", game.judges[1].called),
    column("third", game.judges[2].called),
    column("total", "Total"),
  ]
  live table = data_table.table(@rows, row => row.entrant, @columns)

  <div class="scorecard">
    <data_table.Table table={@table} label="The judges’ scores" cards={false}/>
  </div>
}
