// The judges' scores, and the prize. The page shows these same cards, and nothing else goes into
// the result.
import ./guests { Guest }
import ./mind { Mind }
import ./party { Party }

pub type Score = Int where 0 <= it <= 10
pub type Entrant = bear | rival(Guest)
pub data Card { entrant: Entrant, odile: Score, pruitt: Score, bea: Score }

pub fn Card.total(self) -> Int { @odile + @pruitt + @bea }

// Actor and Bear both mean that the costume is convincing, so a score is their share of the judge's
// points, in tenths. But a judge who believes in the bear sees no costume to score.
pub fn score(mind: Mind) -> Score {
  spec convincing = mind.points(:actor) + mind.points(:bear)
  spec all = convincing + mind.points(:neighbor) + mind.points(:hunch)
  claim never panics
  claim if mind.believes_bear() { result == 0 }

  // It's the nearest whole number, and a half rounds up.
  claim if not mind.believes_bear() {
    (2 * result - 1) * all <= 20 * convincing < (2 * result + 1) * all
  }

  if mind.believes_bear() { return 0 }
  in_favor = mind.points(:actor) + mind.points(:bear)
  total = in_favor + mind.points(:neighbor) + mind.points(:hunch)
  (20 * in_favor + total) / (2 * total)
}

pub fn bear_card(party: Party) -> Card {
  // No judge is given another's score.
  claim result.entrant == :bear
  claim result.odile == score(party.mind(:odile))
  claim result.pruitt == score(party.mind(:pruitt))
  claim result.bea == score(party.mind(:bea))

  Card {
    entrant: :bear,
    odile: score(party.mind(:odile)),
    pruitt: score(party.mind(:pruitt)),
    bea: score(party.mind(:bea)),
  }
}

// The judges saw the other costumes before the bear arrived.
pub const rival_cards: List<Card> = [
  Card { entrant: :rival(:lou), odile: 7, pruitt: 7, bea: 8 },
  Card { entrant: :rival(:wendell), odile: 6, pruitt: 8, bea: 6 },
  Card { entrant: :rival(:imani), odile: 6, pruitt: 5, bea: 7 },
  Card { entrant: :rival(:gary), odile: 2, pruitt: 5, bea: 1 },
]

pub const score_to_beat: Int = rival_cards.map(card => card.total()).max() else 0

pub fn all_cards(party: Party) -> List<Card> {
  // The bear is entered once, on its own card, and so is every guest who isn't judging.
  claim result.filter(card => card.entrant == :bear) == [bear_card(party)]
  claim every guest: Guest {
    result.count(card => card.entrant == :rival(guest)) == if guest.is_judge() { 0 } else { 1 }
  }

  [bear_card(party)] + rival_cards
}

// The highest total wins, and a tie is shared.
pub fn winners(cards: [Card]) -> List<Card> {
  claim every card: Card {
    result.has(card)
      == (cards.has(card)
        and cards.all(
          other => other.odile + other.pruitt + other.bea <= card.odile + card.pruitt + card.bea
        ))
  }

  // The prize is never withheld.
  claim result.is_empty() == cards.is_empty()

  best = cards.max_by(card => card.total()) else return []
  cards.filter(card => card.total() == best.total())
}

pub type Prize = won | shared | lost

pub fn prize(party: Party) -> Prize {
  spec total = score(party.mind(:odile)) + score(party.mind(:pruitt)) + score(party.mind(:bea))
  claim (result == :won) == (total > score_to_beat)
  claim (result == :shared) == (total == score_to_beat)

  top = winners(all_cards(party))
  if not top.any(card => card.entrant == :bear) { return :lost }
  if top.all(card => card.entrant == :bear) { :won } else { :shared }
}
