// Everything that a guest knows, how they came by it, and what they made of it.
import ../rules/mind { Mind, Source }
import ../rules/recap { Takeaway }
import ./theories { Gains }

fn provenance(source: Source) -> Text {
  match source {
    :heard => "heard from you"
    :saw => "saw it happen"
    :gossip(teller) => "heard from {teller.called}"
  }
}

pub view Dossier(mind: Mind) {
  if mind.notes.is_empty() {
    <p class="aside">"{mind.guest.called} knows nothing about you yet."</p>
    return
  }

  <details>
    <summary>
      "{mind.guest.called} knows {mind.notes.size.with_noun("thing", "things")} about you"
    </summary>
    <ul class="notes">
      for note in mind.notes key note.fact {
        <li>
          <p>"You {note.fact.gist} " <span class="aside">"({provenance(note.source)})"</span></p>
          <Gains takeaway={Takeaway { guest: mind.guest, news: [note.fact], old_news: [] }}/>
        </li>
      }
    </ul>
  </details>
}
