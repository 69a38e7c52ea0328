import ./party { party_after }

test "a guest who suspects nothing is at ease or dazzled" {
  party = party_after([:answer(:odile, 1)])
  expect mood_of(party, :odile) == :dazzled and mood_of(party, :pruitt) == :at_ease
}

test "the same suspicion makes one guest uneasy and the confidant curious" {
  // Odile has Actor 12 and Bear 12, and Lou has Actor 12 and Bear 9.
  party = party_after([:answer(:lou, 2), :mingle, :answer(:odile, 0)])
  expect mood_of(party, :odile) == :uneasy and mood_of(party, :lou) == :curious
}

test "the confidant is unafraid, and then a friend" {
  expect mood_of(party_after([:answer(:lou, 0)]), :lou) == :unafraid
  expect mood_of(party_after([:answer(:lou, 0), :mingle, :confess(:lou)]), :lou) == :friend
}

test "a guest whose hunch leads is onto something" {
  // Imani has Actor 14, Neighbor 12, Two kids 15 and Bear 4.
  party = party_after([
    :answer(:bea, 2), :mingle, :answer(:imani, 0), :mingle, :antic(:salmon), :mingle,
    :antic(:dance),
  ])
  expect mood_of(party, :imani) == :sly
}
