// Everything that has happened in front of the guests, and what each of them knows as a result.
// This is the only code that can change a guest's mind during a party.
import ./guests { Guest }
import ./mind { Mind, Note, Source }
import ./story { Fact }

pub data Event { facts: List<Fact>, source: Source, witnesses: List<Guest> }

pub type Grapevine { pub readonly events: List<Event>, minds: List<Mind> }
  claim @minds.size == Guest.all.size
  claim every guest: Guest { @minds[Int(guest)].guest == guest }
  // A guest knows just the facts that they've witnessed.
  claim every guest: Guest {
    every fact: Fact {
      @minds[Int(guest)].knows(fact)
        == @events.any(event => event.facts.has(fact) and event.witnesses.has(guest))
    }
  }
  // A note tells the truth about where it came from, so hearsay can't pass for first hand.
  claim every guest: Guest {
    every note in @minds[Int(guest)].notes { @events.any(event => is_behind(event, note, guest)) }
  }

spec fn is_behind(event: Event, note: Note, guest: Guest) -> Bool {
  event.source == note.source and event.facts.has(note.fact) and event.witnesses.has(guest)
}

pub fn Grapevine.new() -> Grapevine {
  Grapevine { events: [], minds: Guest.all.map(guest => Mind(guest)) }
}

pub fn Grapevine.mind(self, guest: Guest) -> read Mind { @minds[Int(guest)] }

pub fn Grapevine.spread(edit self, event: Event) {
  claim @events == old @events + [event]
  claim every guest: Guest {
    if not event.witnesses.has(guest) { identical(@mind(guest), (old self).mind(guest)) }
  }

  claim every guest: Guest {
    every fact: Fact {
      @mind(guest).knows(fact)
        == ((old self).mind(guest).knows(fact)
          or (event.facts.has(fact) and event.witnesses.has(guest)))
    }
  }

  @minds = @minds.map(mind => after_event(mind, event))
  @events.push(event)
}

fn after_event(mind: Mind, event: Event) -> Mind {
  claim result.guest == mind.guest
  claim if not event.witnesses.has(mind.guest) { identical(result, mind) }
  claim if event.witnesses.has(mind.guest) {
    every fact: Fact {
      result.knows(fact) == (mind.knows(fact) or event.facts.has(fact))
    }
  }

  claim every note in result.notes { mind.notes.has(note) or is_behind(event, note, mind.guest) }

  if not event.witnesses.has(mind.guest) { return mind }
  var after = mind
  for fact in event.facts { after.learn(fact, event.source) }

  after
}
