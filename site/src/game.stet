// The evening in play. Only its moves are saved, and the party is whatever they lead to.
import ./attention
import ./rules/guests { Jury }
import ./rules/house { Room }
import ./rules/party { Move, Party, replay }
import ./rules/party_number { PartyNumber }
import ./rules/saves { Saved }
import ./saving/keepsakes
import ./saving/stored_evening
import ./spotlight

pub live number: PartyNumber = stored_evening.current.number

// Whether the save has moves from other rules. The first move replaces it, and so ends this.
pub live has_lost_moves = stored_evening.current.has_lost_moves

pub live party: Party = replay(@number, stored_evening.current.moves)

pub live judges: Jury = @party.plan.judges

// The party as it was one move ago, for showing what has changed.
pub live before: Party = replay(@number, @party.moves[..max(0, @party.moves.size - 1)])

// Whether the player is busy in one room, which is then all that a phone shows.
pub live is_engaged = attention.target is not none or @party.phase == :reacting

pub live bear_room: Room = match attention.target {
  some(:guest(guest)) => @party.room_of(guest)
  some(:room(room)) => room
  none => @party.bear_room
}

task open_scrapbook {
  keepsakes.check_for_damage()
  keepsakes.recover_from_kill()

  // The page may open at an ending whose entry couldn't be saved at the time.
  enter_ending()
}

pub fn play(move: Move) {
  record(move)
  if move == :mingle and @party.phase == :choosing { spotlight.show_lull() }
}

// Walking off in the middle of a reaction lets the evening move on.
pub fn approach(target: attention.Target) {
  is_from_reaction = @party.phase == :reacting
  record(:mingle)
  if @party.phase == :choosing { attention.turn_to(target, is_from_reaction) }
}

pub fn start(party_number: PartyNumber) {
  advance_to(Saved.of(party_number, []))

  // A tab that had fallen behind may only have caught up, with an evening that's under way.
  if @party.moves.is_empty() { spotlight.show_new_party() }
}

fn record(move: Move) {
  if @party.allows(move) {
    advance_to(Saved.of(@number, stored_evening.current.moves + [move]))
  }
}

// Every move and fresh start comes through here. In a tab that had fallen behind, it was meant for
// an evening that has gone, so that tab only catches up.
fn advance_to(next: Saved) {
  was_behind = stored_evening.catch_up()
  if not was_behind {
    stored_evening.save(next)
    if next.moves.last() != :mingle { keepsakes.end_damage_notice() }
  }

  attention.clear()
  enter_ending()
}

// This goes by the evening that the tab now shows, so a last move that only caught up enters
// nothing.
fn enter_ending() {
  if @party.phase == :over { keepsakes.enter(@party) }
}
