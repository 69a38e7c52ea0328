pub fn mind_with(guest: Guest, facts: [Fact]) -> Mind {
  var mind = Mind(guest)
  for fact in facts { mind.learn(fact, :heard) }
  mind
}

// The order is Actor, Neighbor, the hunch and Bear.
pub fn all_points(mind: Mind) -> List<Int> { Theory.all.map(theory => mind.points(theory)) }

test "a stranger is taken for a neighbor" (guest: Guest) {
  expect all_points(Mind(guest)) == [5, 8, 3, 0]
  expect Mind(guest).leading_theory() == :neighbor
}

test "guests read the same fact differently" {
  expect all_points(mind_with(:odile, [:claws])) == [7, 8, 7, 5]
  expect all_points(mind_with(:bea, [:claws])) == [7, 8, 3, 10]
  expect all_points(mind_with(:gary, [:claws])) == [9, 8, 3, 5]
}

test "a fact that's heard, then seen, then gossiped counts once" {
  var mind = mind_with(:odile, [:raw_salmon])
  mind.learn(:raw_salmon, :saw)
  mind.learn(:raw_salmon, :gossip(:lou))
  expect all_points(mind) == [7, 8, 3, 6]
  expect mind.notes == [Note { fact: :raw_salmon, source: :heard }]
}

test "neither order nor repetition changes an opinion" (guest: Guest, facts: List<Fact>) {
  expect all_points(mind_with(guest, facts))
    == all_points(mind_with(guest, facts.reversed() + facts))
}

test "Bear loses a tie" {
  tied = mind_with(:odile, [:raw_salmon, :berries])
  expect all_points(tied) == [10, 8, 3, 10]
  expect tied.suspects_bear() and tied.leading_theory() == :actor
  expect mind_with(:odile, [:raw_salmon, :berries, :nose]).leading_theory() == :bear
}

// The whisper's button promises that a guest who suspects "will believe you for good".
test "nothing talks a guest round once they've heard the heartbeat" {
  (guest, theory) = (each(Guest.all), each(Theory.actor, Theory.neighbor, Theory.hunch))
  most_soothing = Fact.all.filter(it => evidence(guest, it, theory) > evidence(guest, it, :bear))
  mind = mind_with(guest, most_soothing + [:heartbeat])
  expect mind.points(:bear) > mind.points(theory)
}
