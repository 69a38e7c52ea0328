// At party 1, Imani and Wendell join Gary in the ballroom on turn 1. On turn 2, Lou, who is the
// confidant, joins Gary and Imani there.
fn knowing(guest: Guest, facts: List<Fact>) -> Grapevine {
  var grapevine = Grapevine()
  grapevine.spread(Event { facts, source: :heard, witnesses: [guest] })
  grapevine
}

test "a guest who walks in tells the room the juiciest thing they know" {
  expect rumors(Plan(1), 1, knowing(:imani, [:stars, :cave, :film]))
    == [Event { facts: [:cave], source: :gossip(:imani), witnesses: [:gary, :wendell] }]
}

test "a guest who stays put says nothing" {
  expect rumors(Plan(1), 1, knowing(:gary, [:cave])) == []
}

test "what everyone in the room knows is passed over" {
  var grapevine = knowing(:imani, [:stars])
  grapevine.spread(Event { facts: [:cave], source: :heard, witnesses: [:imani, :gary, :wendell] })
  expect rumors(Plan(1), 1, grapevine).flat_map(event => event.facts) == [:stars]
}

test "neither hearsay nor a heartbeat is passed on" {
  var grapevine = knowing(:imani, [:heartbeat])
  grapevine.spread(Event { facts: [:cave], source: :gossip(:bea), witnesses: [:imani] })
  expect rumors(Plan(1), 1, grapevine) == []
}

test "the confidant keeps a secret" {
  expect Plan(1).room_of(:lou, 2) != Plan(1).room_of(:lou, 1)
  expect rumors(Plan(1), 2, knowing(:lou, [:cave])) == []
}

test "two guests who walk in together each tell one thing, and don't relay each other's" {
  var grapevine = knowing(:imani, [:cave, :film])
  grapevine.spread(Event { facts: [:stars], source: :heard, witnesses: [:wendell] })
  trade_gossip(edit grapevine, Plan(1), 1)
  expect grapevine.mind(:gary).notes == [
    Note { fact: :cave, source: :gossip(:imani) },
    Note { fact: :stars, source: :gossip(:wendell) },
  ]
}
