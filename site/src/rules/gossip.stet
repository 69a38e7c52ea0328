// A guest who walks into a room brings one piece of news.
import ./grapevine { Event, Grapevine }
import ./guests { Guest, evidence }
import ./mind { Note }
import ./plan { Plan, Turn }
import ./story { Fact }

// The rumors are all chosen before any is told, so none travels through two guests in one turn.
pub fn trade_gossip(edit grapevine: Grapevine, plan: Plan, turn: Turn) {
  require turn > 0
  claim is_fair_gossip(old grapevine, grapevine, plan, turn)
  claim is_all_news_told(old grapevine, grapevine, plan, turn)
  claim learned_only_from_company(old grapevine, grapevine, plan, turn)

  spec before = old grapevine
  told = rumors(plan, turn, grapevine)
  for at, event in told {
    invariant grapevine.events == before.events + told[..at]
    invariant learned_only_from_company(before, grapevine, plan, turn)

    prove is_fair_rumor(event, plan, turn, before)
    prove if event.source is :gossip(teller) { had_from_bear(teller, event.facts[0], before) }
    grapevine.spread(event)
  }

  prove grapevine.events[before.events.size..] == told
}

// No hearsay spreads, and the confidant gives nothing away. Whatever a guest has just learned,
// someone else in the same room once heard the bear say, or saw it do.
pub spec fn learned_only_from_company(
  before: Grapevine,
  after: Grapevine,
  plan: Plan,
  turn: Turn,
) -> Bool {
  every guest: Guest {
    every fact: Fact {
      if after.mind(guest).knows(fact) and not before.mind(guest).knows(fact) {
        any teller: Guest {
          teller != plan.confidant
            and plan.room_of(teller, turn) == plan.room_of(guest, turn)
            and had_from_bear(teller, fact, before)
        }
      }
    }
  }
}

spec fn had_from_bear(guest: Guest, fact: Fact, grapevine: Grapevine) -> Bool {
  grapevine.events.any(
    event => event.source is :heard | :saw and event.facts.has(fact) and event.witnesses.has(guest)
  )
}

// The record keeps what it had, and all that it gains is fair rumors, at most one from each guest.
// A grapevine's own claim then says that guests have learned those rumors and nothing else.
pub spec fn is_fair_gossip(before: Grapevine, after: Grapevine, plan: Plan, turn: Turn) -> Bool {
  if after.events.size < before.events.size { return false }
  told = after.events[before.events.size..]
  after.events == before.events + told
    and told.all(event => is_fair_rumor(event, plan, turn, before))
    and every teller: Guest { told.count(event => event.source == :gossip(teller)) <= 1 }
}

// Everyone who has something to tell does tell a rumor.
pub spec fn is_all_news_told(before: Grapevine, after: Grapevine, plan: Plan, turn: Turn) -> Bool {
  if after.events.size < before.events.size { return false }
  told = after.events[before.events.size..]
  every teller: Guest {
    every fact: Fact {
      if may_tell(teller, fact, plan, turn, before) {
        told.any(event => event.source == :gossip(teller))
      }
    }
  }
}

// A rumor is one fact, the juiciest that its teller may tell, and just their company hears it.
spec fn is_fair_rumor(event: Event, plan: Plan, turn: Turn, grapevine: Grapevine) -> Bool {
  :gossip(teller) = event.source else return false
  event.facts.size == 1
    and may_tell(teller, event.facts[0], plan, turn, grapevine)
    and every guest: Guest {
      event.witnesses.has(guest) == is_company(guest, teller, plan, turn)
    }
    and every other: Fact {
      if may_tell(teller, other, plan, turn, grapevine) {
        juiciness(teller, other) <= juiciness(teller, event.facts[0])
      }
    }
}

// The teller has just walked in, and isn't the confidant. They had the fact from the bear itself,
// it isn't the heartbeat, and it's news to someone in the room.
spec fn may_tell(teller: Guest, fact: Fact, plan: Plan, turn: Turn, grapevine: Grapevine) -> Bool {
  turn > 0
    and plan.room_of(teller, turn) != plan.room_of(teller, turn - 1)
    and teller != plan.confidant
    and grapevine.mind(teller).notes.any(note => note.fact == fact and note.source is :heard | :saw)
    and fact != :heartbeat
    and any guest: Guest {
      is_company(guest, teller, plan, turn) and not grapevine.mind(guest).knows(fact)
    }
}

spec fn is_company(guest: Guest, teller: Guest, plan: Plan, turn: Turn) -> Bool {
  guest != teller and plan.room_of(guest, turn) == plan.room_of(teller, turn)
}

fn rumors(plan: Plan, turn: Turn, grapevine: Grapevine) -> List<Event> {
  require turn > 0
  claim result.all(event => is_fair_rumor(event, plan, turn, grapevine))
  claim every teller: Guest { result.count(event => event.source == :gossip(teller)) <= 1 }
  claim every teller: Guest {
    every fact: Fact {
      if may_tell(teller, fact, plan, turn, grapevine) {
        result.any(event => event.source == :gossip(teller))
      }
    }
  }

  var told = List<Event>()
  for at, teller in Guest.all {
    invariant every guest: Guest {
      told.count(event => event.source == :gossip(guest)) <= if Int(guest) < at { 1 } else { 0 }
    }

    if rumor_from(teller, plan, turn, grapevine) is some(event) { told.push(event) }
  }

  told
}

fn rumor_from(teller: Guest, plan: Plan, turn: Turn, grapevine: Grapevine) -> Event? {
  require turn > 0
  claim if result is some(event) {
    event.source == :gossip(teller) and is_fair_rumor(event, plan, turn, grapevine)
  }

  claim if result is none {
    every fact: Fact { not may_tell(teller, fact, plan, turn, grapevine) }
  }

  room = plan.room_of(teller, turn)
  if teller == plan.confidant or room == plan.room_of(teller, turn - 1) { return none }
  listeners = Guest.all.filter(guest => guest != teller and plan.room_of(guest, turn) == room)
  news = grapevine.mind(teller).notes.filter(
    note => can_pass_on(note) and listeners.any(guest => not grapevine.mind(guest).knows(note.fact))
  )
  best = try news.max_by(note => juiciness(teller, note.fact))
  Event { facts: [best.fact], source: :gossip(teller), witnesses: listeners }
}

// Guests repeat only what they had from the bear itself, and a heartbeat can't be passed on.
fn can_pass_on(note: Note) -> Bool { note.source is not :gossip(_) and note.fact != :heartbeat }

// The alarming travels faster than the impressive.
fn juiciness(teller: Guest, fact: Fact) -> Int {
  2 * Int(evidence(teller, fact, :bear)) + evidence(teller, fact, :actor)
}
