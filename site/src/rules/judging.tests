import ./mind { mind_with }

test "a judge scores the share of Actor and Bear, to the nearest whole number" {
  expect score(Mind(:odile)) == 2                                // That's 2 of 11 points.
  expect score(mind_with(:odile, [:film])) == 5                  // That's 9 of 18.
  expect score(mind_with(:odile, [:film, :no_pretending])) == 7  // That's 18 of 27.
  expect score(mind_with(:odile, [:up_the_hill])) == 1           // That's 2 of 16.
}

test "a judge who believes in the bear gives nothing" {
  expect score(mind_with(:bea, [:own_fur])) == 0
}

test "the highest total wins, and a tie is shared" {
  steady = Card { entrant: :bear, odile: 7, pruitt: 7, bea: 7 }
  uneven = Card { entrant: :rival(:lou), odile: 10, pruitt: 10, bea: 0 }
  tied = Card { entrant: :rival(:gary), odile: 10, pruitt: 10, bea: 1 }
  expect winners([uneven, steady]) == [steady]
  expect winners([uneven, steady, tied]) == [steady, tied]
  expect winners([]) == []
}

test "a bear who has said nothing loses" {
  expect score_to_beat == 23
  expect bear_card(Party(1)).total() == 6 and prize(Party(1)) == :lost
}
