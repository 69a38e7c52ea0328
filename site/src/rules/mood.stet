// How a guest feels about their theories. It's the only clue to who can bear the truth.
import ./guests { Guest }
import ./party { Party }

// A sign finishes a sentence that begins with the guest's name.
pub table Mood | label: Str       | sign: Str {
  at_ease      | "At ease"        | "nods, the way one does to a neighbor."
  dazzled      | "Dazzled"        | "is dazzled by your commitment."
  sly          | "Onto something" | "gives you a knowing look, and is wrong."
  uneasy       | "Uneasy"         | "laughs a little too long, and checks where the door is."
  frightened   | "Frightened"     | "has gone very still."
  curious      | "Curious"        | "looks at you for a long moment, and steps closer."
  unafraid     | "Unafraid"       | "has worked it out, and hasn’t moved away."
  friend       | "Your friend"    | "knows, and is staying."
}

pub fn mood_of(party: Party, guest: Guest) -> Mood {
  // The clue never misleads.
  claim if result is :curious | :unafraid | :friend { guest == party.plan.confidant }
  claim if result is :uneasy | :frightened { guest != party.plan.confidant }
  claim (result == :frightened) == party.is_frightened(guest)
  claim (result == :friend) == (party.friend() == guest)
  claim if result is :curious | :unafraid | :uneasy { party.mind(guest).suspects_bear() }

  // Nor is it ever missing.
  claim if guest == party.plan.confidant and party.mind(guest).suspects_bear() {
    result is :curious | :unafraid | :friend
  }

  claim if guest != party.plan.confidant and party.mind(guest).suspects_bear() {
    result is :uneasy | :frightened
  }

  mind = party.mind(guest)
  can_bear_it = guest == party.plan.confidant
  if party.friend() == guest { return :friend }
  match mind.leading_theory() {
    :bear => if can_bear_it { :unafraid } else { :frightened }
    _ if mind.suspects_bear() => if can_bear_it { :curious } else { :uneasy }
    :actor => :dazzled
    :neighbor => :at_ease
    :hunch => :sly
  }
}
