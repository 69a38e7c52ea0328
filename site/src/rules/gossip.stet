// A guest who walks into a room brings one piece of news.
import ./grapevine { Event, Grapevine }
import ./guests { Guest, evidence }
import ./mind { Note }
import ./plan { Plan, Turn }
import ./story { Fact }

// The rumors are all chosen before any is told, so none travels through two guests in one turn.
pub fn trade_gossip(edit grapevine: Grapevine, plan: Plan, turn: Turn) {
  require turn > 0
  claim learned_only_from_company(old grapevine, grapevine, plan, turn)

  for event in rumors(plan, turn, grapevine) {
    invariant learned_only_from_company(old grapevine, grapevine, plan, turn)

    grapevine.spread(event)
  }
}

// Whatever a guest has just learned, someone in the same room knew before.
pub spec fn learned_only_from_company(
  before: Grapevine,
  after: Grapevine,
  plan: Plan,
  turn: Turn,
) -> Bool {
  every guest: Guest {
    every fact: Fact {
      if after.mind(guest).knows(fact) and not before.mind(guest).knows(fact) {
        any teller: Guest {
          before.mind(teller).knows(fact)
            and plan.room_of(teller, turn) == plan.room_of(guest, turn)
        }
      }
    }
  }
}

fn rumors(plan: Plan, turn: Turn, grapevine: Grapevine) -> List<Event> {
  require turn > 0
  claim every event in result {
    any teller: Guest { is_fair_rumor(event, teller, plan, turn, grapevine) }
  }

  Guest.all.filter_map(teller => rumor_from(teller, plan, turn, grapevine))
}

// The teller knows what they tell, only those in the same room hear it, and the confidant keeps
// quiet.
spec fn is_fair_rumor(
  event: Event,
  teller: Guest,
  plan: Plan,
  turn: Turn,
  grapevine: Grapevine,
) -> Bool {
  event.source == :gossip(teller)
    and teller != plan.confidant
    and event.facts.all(fact => grapevine.mind(teller).knows(fact))
    and event.witnesses.all(guest => plan.room_of(guest, turn) == plan.room_of(teller, turn))
}

fn rumor_from(teller: Guest, plan: Plan, turn: Turn, grapevine: Grapevine) -> Event? {
  require turn > 0
  claim if result is some(event) { is_fair_rumor(event, teller, plan, turn, grapevine) }

  room = plan.room_of(teller, turn)
  if teller == plan.confidant or room == plan.room_of(teller, turn - 1) { return none }
  listeners = Guest.all.filter(guest => guest != teller and plan.room_of(guest, turn) == room)
  news = grapevine.mind(teller).notes.filter(
    note => can_pass_on(note) and listeners.any(guest => not grapevine.mind(guest).knows(note.fact))
  )
  best = try news.max_by(note => juiciness(teller, note.fact))
  Event { facts: [best.fact], source: :gossip(teller), witnesses: listeners }
}

// Guests repeat only what they had from the bear itself, and a heartbeat can't be passed on.
fn can_pass_on(note: Note) -> Bool { note.source is not :gossip(_) and note.fact != :heartbeat }

// The alarming travels faster than the impressive.
fn juiciness(teller: Guest, fact: Fact) -> Int {
  2 * Int(evidence(teller, fact, :bear)) + evidence(teller, fact, :actor)
}
