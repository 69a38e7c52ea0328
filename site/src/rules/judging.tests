import ../helpers { legal_moves, random_evening }
import ./guests { Theory }
import ./mind { mind_with }
import ./party { replay }
import ./party_number { PartyNumber }

test "a judge scores the share of Actor and Bear, to the nearest whole number" {
  expect score(Mind(:odile)) == 3                                // That's 5 of 16 points.
  expect score(mind_with(:odile, [:film])) == 5                  // That's 12 of 23.
  expect score(mind_with(:odile, [:film, :no_pretending])) == 7  // That's 21 of 32.
  expect score(mind_with(:odile, [:up_the_hill])) == 2           // That's 5 of 21.
}

test "a judge who believes in the bear gives nothing" {
  expect score(mind_with(:bea, [:own_fur])) == 0
}

test "the highest total wins, and a tie is shared" {
  steady = Card { entrant: :bear, scores: [7, 7, 7] }
  uneven = Card { entrant: :rival(:lou), scores: [10, 10, 0] }
  tied = Card { entrant: :rival(:gary), scores: [10, 10, 1] }
  expect winners([uneven, steady]) == [steady]
  expect winners([uneven, steady, tied]) == [steady, tied]
  expect winners([]) == []
}

test "a bear who has said nothing loses" {
  expect score_to_beat(Party(1).plan.judges) == 22
  expect bear_card(Party(1)).total() == 9 and prize(Party(1)) == :lost
}

// This is a record of the rivals' scores, so don't work it out from the code's table. It has a row
// for each costume and a column for each judge.
const published_scores = """
  -878777
  8-77886
  98-7476
  251-788
  6578-87
  77887-7
  686496-
  """

test "at every panel, each rival has the published score from each judge" {
  rows = published_scores.lines()
  for number in 1..=35 {
    judges = Party(number).plan.judges
    cards = all_cards(Party(number))
    expect cards.size == 5
    for card in cards[1..] {
      :rival(rival) = card.entrant else panic("the bear has only the first card")
      expect card.scores.map(given => "{given}")
        == judges.map(judge => "{Char(rows[Int(rival)][Int(judge)])}")
    }
  }
}

test "the ones to beat are those who win if the bear says nothing, and the stage has room for them" {
  for number in 1..=35 {
    party = Party(number)
    rivals = front_runners(party.plan.judges)
    expect winners(all_cards(party)).map(card => card.entrant)
      == rivals.map(rival => Entrant.rival(rival))
    expect 1 <= rivals.size <= 2
  }
}

// A judge's score before it's rounded, in thousandths.
fn fine_score(mind: Mind) -> Int {
  1000 * (mind.points(:actor) + mind.points(:bear)) / Theory.all.sum(theory => mind.points(theory))
}

fn promise(party: Party) -> Int {
  calm_judges = party.plan.judges.filter(judge => not party.is_frightened(judge))
  acclaim = calm_judges.sum(judge => fine_score(party.mind(judge)))
  confidant = party.mind(party.plan.confidant)
  suspicion = min(300, 400 * confidant.points(:bear) / confidant.points(confidant.leading_theory()))
  friendship = if party.friend() is none { suspicion } else { 700 }
  acclaim + friendship + 200 * party.dishes_eaten() - 100 * party.frightened().size
}

// This is a player that looks ahead, to show that the game is fair.
pub fn best_evening(number: PartyNumber) -> Party {
  var hopefuls: List<Party> = [Party(number)]
  for _ in 0..12 {
    var next = List<Party>()
    for party in hopefuls {
      for move in legal_moves(party) {
        var after = party
        expect after.play(move) and after.play(:mingle)
        if after.is_welcome() { next.push(after) }
      }
    }

    next.sort_by(party => -promise(party))
    next.truncate(12)
    hopefuls = next
  }

  hopefuls[0]
}

test "each of the first 35 parties can end with the prize, a friend and the whole buffet" {
  set_time_limit(120s)
  for number in 1..=35 {
    party = best_evening(number)
    expect (number, prize(party), party.dishes_eaten()) == (number, :won, 3)
    expect (number, party.friend()) == (number, some(party.plan.confidant))
    expect party.phase == :over and party.is_welcome()
  }
}

// The bear's three scores, and the sum of each guest's points, once those moves are replayed.
fn replayed_result(number: PartyNumber) -> (List<Int>, List<Int>) {
  party = replay(number, random_evening(number).moves)
  card = bear_card(party)
  points = Guest.all.map(guest => Theory.all.sum(theory => party.mind(guest).points(theory)))
  (card.scores.map(given => Int(given)), points)
}

// This is a record of the game under version 2 of its rules. If a row changes, so do saved
// evenings, and that needs a new `rules_version`.
test replayed_result {
  1  => ([5, 0, 0], [24, 29, 147, 35, 42, 24, 23])
  2  => ([6, 7, 6], [60, 64, 86, 41, 69, 77, 51])
  3  => ([0, 0, 7], [66, 46, 69, 58, 53, 48, 74])
  4  => ([4, 0, 5], [43, 22, 35, 24, 27, 42, 37])
  5  => ([6, 6, 0], [47, 34, 34, 36, 35, 56, 26])
  6  => ([0, 0, 5], [29, 43, 32, 37, 30, 139, 33])
  7  => ([6, 7, 0], [26, 39, 38, 32, 35, 140, 22])
  8  => ([0, 0, 5], [54, 40, 39, 50, 43, 33, 43])
  9  => ([6, 3, 6], [37, 21, 51, 51, 133, 29, 34])
  10 => ([0, 7, 7], [172, 44, 59, 40, 59, 61, 58])
  11 => ([8, 0, 0], [70, 63, 153, 51, 56, 40, 143])
  12 => ([6, 6, 0], [60, 53, 72, 44, 56, 53, 71])
}
