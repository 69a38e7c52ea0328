// At party 1, Lou is the confidant. The evening starts with Bea and Imani in the library, Odile
// and Lou on the balcony, Pruitt and Wendell in the dining room, and Gary in the ballroom.
pub fn party_after(moves: [Move]) -> Party {
  var party = Party(1)
  for move in moves { expect party.play(move) }
  party
}

fn who_knows(party: Party, fact: Fact) -> List<Guest> {
  Guest.all.filter(guest => party.mind(guest).knows(fact))
}

test "an answer is heard by everyone in the room, and by nobody else" {
  party = party_after([:answer(:odile, 1)])
  expect who_knows(party, :film) == [:odile, :lou]
  expect who_knows(party, :poster) == []
}

test "an antic is seen only in its own room" {
  party = party_after([:antic(:salmon)])
  expect who_knows(party, :raw_salmon) == [:pruitt, :wendell]
  expect party.mind(:pruitt).notes[0].source == :saw
}

test "a confession is whispered, and is laughed off by a guest who suspects nothing" {
  party = party_after([:confess(:lou)])
  expect who_knows(party, :real_bear) == [:lou]
  expect who_knows(party, :heartbeat) == [] and party.friend() is none
}

test "a confession makes a friend of the confidant once they suspect" {
  party = party_after([:answer(:lou, 0), :mingle, :confess(:lou)])
  expect party.friend() == :lou and not party.is_frightened(:lou)
}

test "a confession frightens anyone else who suspects" {
  party = party_after([:answer(:odile, 0), :mingle, :confess(:odile)])
  expect party.friend() is none and party.frightened() == [:odile]
  expect party.is_welcome()
}

test "the evening ends when three guests are frightened at once" {
  var party = party_after([:answer(:bea, 1), :mingle])
  expect party.frightened() == [:bea, :imani] and party.phase == :choosing
  expect party.play(:answer(:odile, 0)) and party.play(:mingle)
  expect party.frightened() == [:odile, :bea, :imani]
  expect party.phase == :over and party.turn == 1
}

test "a dish can be eaten once, and a move made once a turn" {
  var party = party_after([:antic(:cake)])
  expect not party.play(:antic(:dance))
  expect party.play(:mingle) and not party.play(:mingle)
  expect not party.play(:antic(:cake))
  expect not party.play(:answer(:bea, 3)) and not party.play(:answer(:bea, -1))
}

test "a replay takes each move that's allowed, whatever it has skipped" (
  number: PartyNumber,
  picks: [Move; 8],
) {
  // Each pick is saved twice, and the second is never allowed.
  saved = picks.flat_map(pick => [pick, pick, :mingle])
  for at, move in saved {
    before = replay(number, saved[..at])
    after = replay(number, saved[..at + 1])
    expect after.moves == if before.allows(move) { before.moves + [move] } else { before.moves }
  }
}

test "midnight comes after twelve turns" {
  var party = Party(1)
  for _ in 0..12 { expect party.play(:antic(:dance)) and party.play(:mingle) }
  expect party.phase == :over and party.is_welcome()
  expect not party.play(:antic(:dance))
}

test "a guest runs out of questions" {
  party = party_after([
    :answer(:gary, 2), :mingle, :answer(:gary, 1), :mingle, :answer(:gary, 1), :mingle,
  ])
  expect party.next_question(:gary) is none and not party.allows(:answer(:gary, 0))
  expect party.allows(:confess(:gary))
}

test "gossip carries an answer to another room" {
  party = party_after([:answer(:bea, 2), :mingle])
  expect who_knows(party, :nine_years) == [:bea, :gary, :imani, :wendell]
  expect party.mind(:gary).notes[0].source == :gossip(:imani)
}
