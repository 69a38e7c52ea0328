// What one guest knows about the bear, and the theories that follow from it.
import ./guests { Guest, Theory, evidence, first_impression }
import ./story { Fact }

pub type Source = heard | saw | gossip(from: Guest)
pub data Note { fact: Fact, source: Source }

// A mind stores no opinions. They're added up from its notes, so only a new note can change one.
pub type Mind { pub readonly guest: Guest, pub readonly notes: List<Note> }
  // No fact is noted twice, however it arrives.
  claim every later in 0..@notes.size {
    every earlier in 0..later { @notes[earlier].fact != @notes[later].fact }
  }

pub fn Mind.new(guest: Guest) -> Mind {
  claim result.guest == guest and result.notes.is_empty()
  claim every theory: Theory { result.points(theory) == first_impression(theory) }

  Mind { guest, notes: [] }
}

pub fn Mind.knows(self, fact: Fact) -> Bool { @notes.any(note => note.fact == fact) }

pub fn Mind.points(self, theory: Theory) -> Int {
  first_impression(theory) + @notes.sum(note => Int(evidence(@guest, note.fact, theory)))
}

pub fn Mind.learn(edit self, fact: Fact, source: Source) {
  claim @guest == old @guest
  claim every other: Fact { @knows(other) == (other == fact or (old self).knows(other)) }

  // Old news changes nothing, and fresh news counts exactly once.
  claim if (old self).knows(fact) { identical(self, old self) }
  claim if not (old self).knows(fact) { @notes == old @notes + [Note { fact, source }] }
  claim if not (old self).knows(fact) {
    every theory: Theory {
      @points(theory) == (old self).points(theory) + evidence(@guest, fact, theory)
    }
  }

  if not @knows(fact) { @notes.push(Note { fact, source }) }
}

// The most points that any comfortable explanation has.
fn Mind.best_excuse(self) -> Int {
  max(@points(:actor), max(@points(:neighbor), @points(:hunch)))
}

// People prefer a comfortable explanation, so Bear loses every tie.
pub fn Mind.believes_bear(self) -> Bool {
  claim result == every other: Theory { other == :bear or @points(:bear) > @points(other) }

  @points(:bear) > @best_excuse()
}

// Whether Bear has at least three quarters of the leading theory's points.
pub fn Mind.suspects_bear(self) -> Bool {
  claim result == every other: Theory { 4 * @points(:bear) >= 3 * @points(other) }

  4 * @points(:bear) >= 3 * @best_excuse()
}

pub fn Mind.leading_theory(self) -> Theory {
  claim every theory: Theory { @points(result) >= @points(theory) }
  claim (result == :bear) == @believes_bear()

  if @believes_bear() { return :bear }
  if @points(:actor) == @best_excuse() { return :actor }
  if @points(:neighbor) == @best_excuse() { :neighbor } else { :hunch }
}
