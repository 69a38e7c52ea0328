// Explains the latest move, by comparing the party before it and after it.
import ../script/script { part_of }
import ./grapevine { Event }
import ./guests { Guest, Theory, evidence }
import ./house { Antic }
import ./party { Move, Party }
import ./story { Fact }

// What one witness got out of a move or a round of gossip. The old news is what they already knew.
pub data Takeaway { key guest: Guest, news: List<Fact>, old_news: List<Fact> }

pub fn Takeaway.gain(self, theory: Theory) -> Int {
  @news.sum(fact => Int(evidence(@guest, fact, theory)))
}

pub fn new_events(before: Party, after: Party) -> List<Event> {
  after.grapevine.events[before.grapevine.events.size..]
}

pub fn newly_frightened(before: Party, after: Party) -> List<Guest> {
  claim every guest: Guest {
    result.has(guest) == (after.is_frightened(guest) and not before.is_frightened(guest))
  }

  Guest.all.filter(guest => after.is_frightened(guest) and not before.is_frightened(guest))
}

// A round of gossip happens all at once, so a guest who heard two rumors has one takeaway.
pub fn takeaways(before: Party, events: [Event]) -> List<Takeaway> {
  Guest.all.filter_map(guest => {
    witnessed = events.filter(event => event.witnesses.has(guest))
    if witnessed.is_empty() { return none }
    facts = Set.of(witnessed.flat_map(event => event.facts)).keys()
    mind = before.mind(guest)
    Takeaway {
      guest,
      news: facts.filter(fact => not mind.knows(fact)),
      old_news: facts.filter(fact => mind.knows(fact)),
    }
  })
}

pub const confession = "I’m a real bear."

pub data Exchange { guest: Guest, said: Text, reply: Text }

// This is none if the move wasn't a conversation.
pub fn exchange(before: Party, after: Party, move: Move) -> Exchange? {
  // The bear is quoted as giving the answer that was chosen.
  claim if move is :answer(guest, choice) and before.offered(guest, choice) is some(answer) {
    result?.said == answer.words
  }

  match move {
    :answer(guest, choice) => {
      answer = try before.offered(guest, choice)
      reply = interruption(before, after, guest) else answer.reply
      Exchange { guest, said: answer.words, reply }
    }
    :confess(guest) => Exchange {
      guest,
      said: confession,
      reply: reply_to_confession(after, guest),
    }
    else => none
  }
}

// A scripted reply takes the answer for fresh news about a costume, which doesn't always fit.
fn interruption(before: Party, after: Party, guest: Guest) -> Str? {
  if after.is_frightened(guest) {
    return if before.is_frightened(guest) { "Good bear. Nice bear." } else { part_of(guest).scream }
  }

  if after.mind(guest).believes_bear() { return "I believe you. I really do." }
  if after.mind(guest).notes.size == before.mind(guest).notes.size {
    "Yes, so I’d gathered."
  } else {
    none
  }
}

fn reply_to_confession(after: Party, guest: Guest) -> Str {
  part = part_of(guest)
  if after.friend() == guest { return part.acceptance }
  if after.is_frightened(guest) { part.scream } else { part.laugh }
}

pub table narration(antic: Antic) -> Str {
  :salmon  => "You pick up the salmon, which serves twenty, and post it in head first."
  :cake    => "You lower your face into the honey cake. When you come up, there is no cake."
  :trifle  => "You go through the trifle berry by berry, at a speed that’s hard to follow."
  :dance   => "You rise to your full height and sway. The mirror ball rests on your head."
  :scratch => "You back up to the bookcase and bob until you find the spot. Most of Dickens falls out."
  :roar    => "You say hello to the moon. Down the street, three car alarms say hello back. Indoors, the band drowns it all out."
}
