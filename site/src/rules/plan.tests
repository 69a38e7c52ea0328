test "two guests never stand in the same spot" (number: PartyNumber) {
  plan = Plan(number)
  for turn in 0..turn_count {
    spots = Guest.all.map(guest => plan.spot_of(guest, turn))
    expect spots.all(spot => 0 <= spot.place < spot.room.places)
    expect spots.all(spot => spots.count(other => other == spot) == 1)
  }
}

test "two guests change rooms each turn" (number: PartyNumber) {
  plan = Plan(number)
  for turn in 1..turn_count {
    expect Guest.all.count(guest => plan.room_of(guest, turn) != plan.room_of(guest, turn - 1)) == 2
  }
}

test "the confidant is never a judge, so a friend needn't cost the prize" (number: PartyNumber) {
  expect not Plan(number).is_judge(Plan(number).confidant)
}

test "each guest can bear the truth at one of the first 35 parties" {
  expect Set.of(List.filled_by(35, i => Plan(i + 1).confidant)).size == 7
}

table initial(room: Room) -> Str {
  :library     => "L"
  :balcony     => "M"  // It has the moon.
  :dining_room => "D"
  :ballroom    => "B"
}

// Each guest's room at each turn.
fn routes(number: PartyNumber) -> List<Text> {
  plan = Plan(number)
  Guest.all.map(
    guest => List.filled_by(turn_count, turn => Text(initial(plan.room_of(guest, turn)))).join("")
  )
}

// A save has only its party's number, so a change here would move the guests in a saved evening,
// and needs a new `rules_version`.
test "a party's number always gives the same routes and the same confidant" {
  expect routes(1) == [
    "MMMLMBBBBDDD", "DDDDDDDDMBBB", "LLLLLMMLLLDD", "BBBLDDDLLLMB", "LBBBBBBBBBBB", "MMBBBBLLLLLL",
    "DBMMMMBBMMML",
  ]
  expect routes(2) == [
    "DDDDLMMMBBLL", "LLLLLLLLLLLM", "BBBBBBLMMMMM", "LLLLDDDDDDDD", "MBMBBLLLMBBB", "MDDMMMBBBLMM",
    "LLMMMMMDDDDB",
  ]
  expect routes(1000) == [
    "LLMMBBBLBBBM", "DDDDDDLLLLLD", "MMMMMBBBBBDD", "MBBLLLDDDLLL", "DDDDBBBDBBBB", "LBLLLMMMMDMM",
    "BBBLLLLLLLLL",
  ]
  expect List.filled_by(8, i => Plan(i + 1).confidant)
    == [:lou, :odile, :imani, :pruitt, :gary, :imani, :lou, :wendell]
}
