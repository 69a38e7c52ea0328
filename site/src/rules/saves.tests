fn opened(text: Str) -> Evening? { read_save(text).map(saved => saved.evening()) }

test "a save reads back as the evening that was saved" (number: PartyNumber, moves: List<Move>) {
  expect opened(json.encode(Saved.of(number, moves))) == Evening { number, moves }
}

test "other rules' moves are never opened" (version: Int, number: PartyNumber, moves: List<Move>) {
  if version == rules_version { return }
  text = json.encode(Saved { version, number, moves })
  expect opened(text) == Evening { number, has_lost_moves: not moves.is_empty() }
}

test "a move that these rules don't have is damage in their own save, and not in another's" {
  expect opened(`{"version":2,"number":7,"moves":["wink"]}`) is none
  expect opened(`{"version":3,"number":7,"moves":["wink"]}`)
    == Evening { number: 7, has_lost_moves: true }
}
