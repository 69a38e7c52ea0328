// The scrapbook's drawer: the friends made so far, and the best evening at each party.
import fields
import extra/data_table
import ../art/costumes { Portrait }
import ../game
import ../rules/guests { Guest }
import ../rules/mood { Mood }
import ../rules/plan { PartyNumber }
import ../rules/scrapbook { Entry }
import ../rules/wording { names }

pub view Scrapbook() {
  <Friends/>
  <h3>"Your best evenings"</h3>
  if game.scrapbook.entries.is_empty() {
    <p class="narration">
      "Your scrapbook is empty. Finish an evening, and it will be entered here."
    </p>
  } else {
    <Entries/>
  }
}

view Friends() {
  live count = Guest.all.count(guest => game.scrapbook.friends.has(guest))

  <h3 id="friend-count">"{@count} of {Guest.all.size} friends"</h3>
  <ul class="friends">
    for guest in Guest.all {
      is_friend = game.scrapbook.friends.has(guest)
      <li class.befriended={is_friend}>
        <Portrait
          class="portrait"
          guest={guest}
          mood={if is_friend { Mood.friend } else { :at_ease }}
        />
        <span>{guest.called}</span>
        if is_friend { <b>"Friend"</b> }
      </li>
    }
  </ul>
}

data Row { number: PartyNumber, judges: Text, total: Int, best_rival: Int, aims: Text }
Row is fields.Fields

fn row_for(number: PartyNumber, entry: Entry) -> Row {
  Row {
    number,
    judges: names(entry.judges),
    total: entry.total,
    best_rival: entry.best_rival,
    aims: entry.aims_in_words(),
  }
}

view Entries() {
  live rows = game.scrapbook.in_order().map(((number, entry)) => row_for(number, entry))
  live columns = [
    data_table.column("number", "Party", sortable: false, width: 116),
    data_table.column("judges", "Judges", sortable: false, width: 200, cell_class: "wrap"),
    data_table.column("total", "You", sortable: false, width: 56),
    data_table.column("best_rival", "Best rival", sortable: false, width: 88),
    data_table.column("aims", "Aims", sortable: false, cell_class: "wrap"),
  ]

  // Only the rows in view are drawn.
  live table = data_table.table(@rows, row => "{row.number}", @columns, is_paged: false)

  <data_table.Table table={@table} label="Your best evenings" class="entries in-pane">
    view cell(row, field) {
      match field {
        "number" => <b>"Party {row.number.with_commas()}"</b>
        else => "{@table.cell_text(row, field)}"
      }
    }
  </data_table.Table>
}
