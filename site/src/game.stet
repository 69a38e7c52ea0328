// The game's state. Only the moves are stored, and the party is whatever they lead to.
import ./rules/guests { Guest }
import ./rules/house { Room }
import ./rules/party { Move, Party, replay }

// What the player has walked up to. Looking costs nothing, so it isn't a move.
pub type Attention = guest(Guest) | room(Room)

// A party's number is the seed for its plan.
pub var number = 1
var moves: List<Move> = []
pub var attention: Attention? = none

pub live party: Party = replay(@number, @moves)

// The party as it was one move ago, for showing what has changed.
pub live before: Party = replay(@number, @party.moves[..max(0, @party.moves.size - 1)])

pub live bear_room: Room = match @attention {
  some(:guest(guest)) => @party.room_of(guest)
  some(:room(room)) => room
  none => @party.bear_room
}

pub fn play(move: Move) {
  if not @party.allows(move) { return }
  @moves.push(move)
  @attention = none
}

// Walking off in the middle of a reaction lets the evening move on.
pub fn approach(target: Attention) {
  play(:mingle)
  if @party.phase == :choosing { @attention = target }
}

pub fn step_away() { @attention = none }

pub fn start(party_number: Int) { (@number, @moves, @attention) = (party_number, [], none) }
