import ./guests { Theory, judges }
import ./house { Antic }
import ./mind { mind_with }
import ./party { Move }

test "a judge scores the share of Actor and Bear, to the nearest whole number" {
  expect score(Mind(:odile)) == 3                                // That's 5 of 16 points.
  expect score(mind_with(:odile, [:film])) == 5                  // That's 12 of 23.
  expect score(mind_with(:odile, [:film, :no_pretending])) == 7  // That's 21 of 32.
  expect score(mind_with(:odile, [:up_the_hill])) == 2           // That's 5 of 21.
}

test "a judge who believes in the bear gives nothing" {
  expect score(mind_with(:bea, [:own_fur])) == 0
}

test "the highest total wins, and a tie is shared" {
  steady = Card { entrant: :bear, odile: 7, pruitt: 7, bea: 7 }
  uneven = Card { entrant: :rival(:lou), odile: 10, pruitt: 10, bea: 0 }
  tied = Card { entrant: :rival(:gary), odile: 10, pruitt: 10, bea: 1 }
  expect winners([uneven, steady]) == [steady]
  expect winners([uneven, steady, tied]) == [steady, tied]
  expect winners([]) == []
}

test "a bear who has said nothing loses" {
  expect score_to_beat == 22
  expect bear_card(Party(1)).total() == 9 and prize(Party(1)) == :lost
}

// The rest of this file is a player that looks ahead, to show that the game is fair.
fn legal_moves(party: Party) -> List<Move> {
  var moves = Antic.all.map(antic => Move.antic(antic))
  for guest in Guest.all {
    moves.extend([:answer(guest, 0), :answer(guest, 1), :answer(guest, 2), :confess(guest)])
  }

  moves.filter(move => party.allows(move))
}

// A judge's score before it's rounded, in thousandths.
fn fine_score(mind: Mind) -> Int {
  1000 * (mind.points(:actor) + mind.points(:bear)) / Theory.all.sum(theory => mind.points(theory))
}

fn promise(party: Party) -> Int {
  calm_judges = judges.filter(judge => not party.is_frightened(judge))
  acclaim = calm_judges.sum(judge => fine_score(party.mind(judge)))
  confidant = party.mind(party.plan.confidant)
  suspicion = min(300, 400 * confidant.points(:bear) / confidant.points(confidant.leading_theory()))
  friendship = if party.friend() is none { suspicion } else { 700 }
  acclaim + friendship + 200 * party.dishes_eaten() - 100 * party.frightened().size
}

pub fn best_evening(seed: Int) -> Party {
  var hopefuls: List<Party> = [Party(seed)]
  for _ in 0..12 {
    var next = List<Party>()
    for party in hopefuls {
      for move in legal_moves(party) {
        var after = party
        expect after.play(move) and after.play(:mingle)
        if after.is_welcome() { next.push(after) }
      }
    }

    next.sort_by(party => -promise(party))
    next.truncate(12)
    hopefuls = next
  }

  hopefuls[0]
}

test "each of the first thirty parties can end with the prize, a friend and the whole buffet" {
  set_time_limit(120s)
  for seed in 1..=30 {
    party = best_evening(seed)
    expect (seed, prize(party), party.dishes_eaten()) == (seed, :won, 3)
    expect (seed, party.friend()) == (seed, some(party.plan.confidant))
    expect party.phase == :over and party.is_welcome()
  }
}
