// What the player has walked up to. Looking costs nothing, so it isn't a move, and isn't saved.
import ./rules/guests { Guest }
import ./rules/house { Room }
import ./spotlight

pub type Target = guest(Guest) | room(Room)

pub var target: Target? = none

// Whether the player came to it straight from a reaction, and so hasn't seen this turn's gossip.
pub var has_skipped_gossip = false

pub fn turn_to(target: Target, is_from_reaction: Bool) {
  // A second click on the same target, as in a double click, leaves its panel as it is.
  if @target != target { @has_skipped_gossip = is_from_reaction }
  @target = target
  spotlight.show_offer()
}

pub fn step_away() {
  match @target.take() {
    some(:guest(guest)) => spotlight.return_to(spotlight.guest_button(guest))
    some(:room(room)) => spotlight.return_to(spotlight.room_button(room))
    none => {}
  }
}

// The evening has changed, so whatever was on offer is out of date.
pub fn clear() { @target = none }
