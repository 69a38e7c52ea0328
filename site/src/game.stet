// The game's state. Only an evening's moves are saved, and the party is whatever they lead to.
import widgets/dialog
import ./keepsakes
import ./rules/guests { Guest, Jury }
import ./rules/house { Room }
import ./rules/party { Move, Party, replay }
import ./rules/plan { PartyNumber }
import ./rules/saves { Saved }
import ./rules/scrapbook { Scrapbook, could_start_copy, read_copy, write_copy }
import ./saving/slots
import ./saving/warning
import ./spotlight

// What the player has walked up to. Looking costs nothing, so it isn't a move.
pub type Attention = guest(Guest) | room(Room)

pub var attention: Attention? = none

// Whether the player came to it straight from a reaction, and so hasn't seen this turn's gossip.
pub var has_skipped_gossip = false

// The evening that this tab is playing, if it couldn't be stored.
var unsaved: Saved? = none

// How many times the stored evening has changed since the page opened.
var revision = 0

live evening = (@unsaved else slots.evening.value).evening()

pub live number: PartyNumber = @evening.number

// Whether the save has moves from other rules. The first move replaces it, and so ends this.
pub live has_lost_moves = @evening.has_lost_moves

pub live party: Party = replay(@number, @evening.moves)

pub live judges: Jury = @party.plan.judges

// The party as it was one move ago, for showing what has changed.
pub live before: Party = replay(@number, @party.moves[..max(0, @party.moves.size - 1)])

// Whether the player is busy in one room, which is then all that a phone shows.
pub live is_engaged = @attention is not none or @party.phase == :reacting

pub live bear_room: Room = match @attention {
  some(:guest(guest)) => @party.room_of(guest)
  some(:room(room)) => room
  none => @party.bear_room
}

pub fn play(move: Move) {
  record(move)
  if move == :mingle and @party.phase == :choosing { spotlight.show_lull() }
}

fn record(move: Move) {
  if not @party.allows(move) { return }
  save(Saved.of(@number, @evening.moves + [move]))
}

// A tab that was frozen may have missed another tab's saves. What the player chose was then meant
// for an evening that has gone, so the tab only catches up.
fn save(next: Saved) {
  shown = @revision
  slots.evening.read_again()
  if @revision == shown {
    is_stored = slots.write_evening(next)
    @unsaved = if is_stored { none } else { some(next) }
    if is_stored { warning.withdraw(:evening) } else { warning.raise(:evening) }
    if next.moves.last() != :mingle { keepsakes.forget_loss() }
  }

  @attention = none
  enter_ending()
}

// Goes to the evening that has just been stored, by any tab.
pub fn follow() {
  // Clearing the storage to make room leaves no evening to go to.
  if @unsaved is not none and slots.evening.found is none { return }
  @revision += 1
  @unsaved = none
  warning.withdraw(:evening)
  @attention = none
}

// This goes by the evening that the tab now shows, so a last move that only caught up enters
// nothing.
fn enter_ending() {
  if @party.phase == :over { keepsakes.enter(@party) }
}

// The page may open at an ending whose entry couldn't be saved at the time.
task open_scrapbook {
  keepsakes.open()
  enter_ending()
}

// Walking off in the middle of a reaction lets the evening move on.
pub fn approach(target: Attention) {
  was_reacting = @party.phase == :reacting
  record(:mingle)
  if @party.phase != :choosing { return }

  // A second click on the same target, as in a double click, leaves its panel as it is.
  if @attention != target { @has_skipped_gossip = was_reacting }
  @attention = target
  spotlight.show_offer()
}

pub fn step_away() {
  match @attention.take() {
    some(:guest(guest)) => spotlight.return_to(spotlight.guest_button(guest))
    some(:room(room)) => spotlight.return_to(spotlight.room_button(room))
    none => {}
  }
}

pub fn start(party_number: PartyNumber) {
  save(Saved.of(party_number, []))

  // A tab that had fallen behind may only have caught up, with an evening that's under way.
  if @party.moves.is_empty() { spotlight.show_new_party() }
}

// Asks first in the middle of an evening, and returns false if the player would rather keep
// playing. Their answer is about the evening that they were asked about, so it never erases a later
// one.
pub fn start_if_sure(party_number: PartyNumber, question: Str, detail: Str, accept: Str) -> Bool {
  asked_about = @revision
  is_sure = @party.moves.is_empty()
    or @party.phase == :over
    or await dialog.confirm(question, detail: detail, accept: accept, decline: "Keep playing")
  if is_sure and @revision == asked_about { start(party_number) }
  is_sure
}

pub fn save_copy() {
  // It stores nothing, and never makes a move or starts a party.
  claim never uses Storage.set
  claim never uses save

  keepsakes.catch_up()
  if keepsakes.scrapbook.is_empty() { return }
  Files.download(
    Files.from_bytes("bear-scrapbook.json", "application/json", write_copy(keepsakes.scrapbook))
  )
}

// Returns what the file held, or none if it isn't a copy.
pub fn load_copy(file: File) -> Scrapbook? {
  // It never makes a move or starts a party.
  claim never uses save

  // A video that's chosen by mistake may not fit in memory, so its start is looked at first.
  if not could_start_copy(try await Files.read_bytes(Files.slice(file, 0, 16))) { return none }
  loaded = try read_copy(try await Files.read_text(file))
  keepsakes.merge(loaded)
  loaded
}
