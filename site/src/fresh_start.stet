// Asks before an evening is erased.
import widgets/dialog
import ./game
import ./rules/party_number { PartyNumber }
import ./saving/stored_evening

// Asks first in the middle of an evening, and returns false if the player would rather keep
// playing. Their answer is about the evening that they were asked about, so it never erases a later
// one.
pub fn start_if_sure(party_number: PartyNumber, question: Str, detail: Str, accept: Str) -> Bool {
  asked_about = stored_evening.revision
  is_sure = game.party.moves.is_empty()
    or game.party.phase == :over
    or await dialog.confirm(question, detail: detail, accept: accept, decline: "Keep playing")
  if is_sure and stored_evening.revision == asked_about { game.start(party_number) }
  is_sure
}
