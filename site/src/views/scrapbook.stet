// The scrapbook's drawer: the friends made so far, the best evening at each party, and the way to
// any party.
import fields
import extra/data_table
import ../art/costumes { Portrait }
import ../fresh_start
import ../keys
import ../rules/guests { Guest }
import ../rules/mood { Mood }
import ../rules/party_number { PartyNumber, party_count, read_party_number }
import ../rules/scrapbook { Entry }
import ../rules/wording { names }
import ../saving/keepsakes
import ./copies { Copies }

action go_to(number: PartyNumber) {
  skip if running

  is_sure = await fresh_start.start_if_sure(
    number,
    "Start party {number.with_commas()}?",
    detail: "This evening isn’t over, so it won’t go in your scrapbook.",
    accept: "Start the party",
  )
  if is_sure { keys.close() }
}

pub view Scrapbook() {
  <Friends/>
  <NumberForm/>
  <Copies/>
  <h3>"Your best evenings"</h3>
  if keepsakes.scrapbook.entries.is_empty() {
    <p class="narration">
      "Your scrapbook is empty. Finish an evening, and it will be entered here."
    </p>
  } else {
    <Entries/>
  }
}

view Friends() {
  live count = Guest.all.count(guest => keepsakes.scrapbook.friends.has(guest))

  <h3 id="friend-count">"{@count} of {Guest.all.size} friends"</h3>
  <ul class="friends">
    for guest in Guest.all {
      is_friend = keepsakes.scrapbook.friends.has(guest)
      <li class.befriended={is_friend}>
        <Portrait
          class="portrait"
          guest={guest}
          mood={if is_friend { Mood.friend } else { :at_ease }}
        />
        <span>{guest.called}</span>
        if is_friend { <b>"Friend"</b> }
      </li>
    }
  </ul>
}

view NumberForm() {
  var typed = ""
  var is_refused = false

  fn submit() {
    number = read_party_number(@typed)
    @is_refused = number is none
    if number is some(chosen) { go_to(chosen) }
  }

  <form on.submit={submit()}>
    <label for="party-number">"Party number"</label>
    <input
      id="party-number"
      inputmode="numeric"
      autocomplete="off"
      aria-invalid={@is_refused}
      value={edit @typed}
      on.input={@is_refused = false}
    />
    <button class="primary">"Go"</button>
  </form>
  if @is_refused {
    <p class="danger" role="alert">"Parties are numbered 1 to {party_count.with_commas()}."</p>
  }
}

data Row { number: PartyNumber, party: Text, judges: Text, total: Int, best_rival: Int, aims: Text }
Row is fields.Fields

fn row_for(number: PartyNumber, entry: Entry) -> Row {
  Row {
    number,
    party: "Party {number.with_commas()}",
    judges: names(entry.judges),
    total: entry.total,
    best_rival: entry.best_rival,
    aims: entry.aims_in_words(),
  }
}

view Entries() {
  live rows = keepsakes.scrapbook.in_order().map(((number, entry)) => row_for(number, entry))
  live columns = [
    data_table.column("party", "Party", sortable: false, width: 116),
    data_table.column("judges", "Judges", sortable: false, width: 200, cell_class: "wrap"),
    data_table.column("total", "You", sortable: false, width: 56),
    data_table.column("best_rival", "Best rival", sortable: false, width: 88),
    data_table.column("aims", "Aims", sortable: false, cell_class: "wrap"),
    data_table.Column { ..data_table.actions_column("Play"), width: 80 },
  ]

  // Only the rows in view are drawn.
  live table = data_table.table(@rows, row => row.party, @columns, is_paged: false)

  <data_table.Table table={@table} label="Your best evenings" class="entries in-pane">
    view cell(row, field) {
      match field {
        "party" => <b>{row.party}</b>
        "actions" => <button
          class="small"
          aria-label="Play {row.party.lower_ascii()}"
          on.click={go_to(row.number)}
        >
          "Play"
        </button>
        else => "{@table.cell_text(row, field)}"
      }
    }
  </data_table.Table>
}
