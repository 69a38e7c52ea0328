test "two guests never stand in the same spot" (seed: Int) {
  plan = Plan(seed)
  for turn in 0..turn_count {
    spots = Guest.all.map(guest => plan.spot_of(guest, turn))
    expect spots.all(spot => 0 <= spot.place < spot.room.places)
    expect spots.all(spot => spots.count(other => other == spot) == 1)
  }
}

test "two guests change rooms each turn" (seed: Int) {
  plan = Plan(seed)
  for turn in 1..turn_count {
    expect Guest.all.count(guest => plan.room_of(guest, turn) != plan.room_of(guest, turn - 1)) == 2
  }
}

test "the confidant is never a judge, so a friend needn't cost the prize" (seed: Int) {
  expect not Plan(seed).confidant.is_judge()
}
