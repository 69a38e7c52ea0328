// The judges' scores, and the prize. The page shows these same cards, and nothing else goes into
// the result.
import ./guests { Guest, Jury }
import ./mind { Mind }
import ./party { Party }

pub type Score = Int where 0 <= it <= 10
pub type Entrant = bear | rival(Guest)

// The scores are in the order of tonight's judges.
pub data Card { entrant: Entrant, scores: [Score; 3] }

pub fn Card.total(self) -> Int { @scores[0] + @scores[1] + @scores[2] }

// Actor and Bear both mean that the costume is convincing, so a score is their share of the judge's
// points, in tenths. But a judge who believes in the bear sees no costume to score.
pub fn score(mind: Mind) -> Score {
  spec convincing = mind.points(:actor) + mind.points(:bear)
  spec all = convincing + mind.points(:neighbor) + mind.points(:hunch)
  claim never panics
  claim if mind.believes_bear() { result == 0 }

  // It's the nearest whole number, and a half rounds up.
  claim if not mind.believes_bear() {
    (2 * result - 1) * all <= 20 * convincing < (2 * result + 1) * all
  }

  if mind.believes_bear() { return 0 }
  in_favor = mind.points(:actor) + mind.points(:bear)
  total = in_favor + mind.points(:neighbor) + mind.points(:hunch)
  (20 * in_favor + total) / (2 * total)
}

pub fn bear_card(party: Party) -> Card {
  // No judge is given another's score.
  claim result.entrant == :bear
  claim every seat in 0..3 {
    result.scores[seat] == score(party.mind(party.plan.judges[seat]))
  }

  Card { entrant: :bear, scores: card_scores(party.plan.judges, judge => score(party.mind(judge))) }
}

fn card_scores(judges: Jury, score_from: fn(Guest) -> Score) -> [Score; 3] {
  [score_from(judges[0]), score_from(judges[1]), score_from(judges[2])]
}

// The judges saw the other costumes before the bear arrived. There's a column for each judge, in
// the order of the guest list, and nobody scores their own.
table costume_scores(costume: Guest) -> [Score?; 7] {
  :odile   => [none, 8, 7, 8, 7, 7, 7]
  :pruitt  => [8, none, 7, 7, 8, 8, 6]
  :bea     => [9, 8, none, 7, 4, 7, 6]
  :gary    => [2, 5, 1, none, 7, 8, 8]
  :imani   => [6, 5, 7, 8, none, 8, 7]
  :lou     => [7, 7, 8, 8, 7, none, 7]
  :wendell => [6, 8, 6, 4, 9, 6, none]
}

fn costume_score(rival: Guest, judge: Guest) -> Score {
  require rival != judge
  claim never panics

  costume_scores(rival)[Int(judge)] else panic("no judge is a contestant")
}

fn rival_card(rival: Guest, judges: Jury) -> Card {
  require not judges.has(rival)
  claim never panics
  claim result.entrant == :rival(rival) and result.total() == total_for(rival, judges)

  Card { entrant: :rival(rival), scores: card_scores(judges, judge => costume_score(rival, judge)) }
}

fn rival_cards(judges: Jury) -> List<Card> {
  claim never panics
  claim every guest: Guest {
    result.count(card => card.entrant == :rival(guest)) == if judges.has(guest) { 0 } else { 1 }
  }

  claim every guest: Guest { judges.has(guest) or result.has(rival_card(guest, judges)) }
  claim every card in result {
    card.entrant is :rival(guest) and not judges.has(guest) and card == rival_card(guest, judges)
  }

  var cards = List<Card>()
  for at, rival in Guest.all {
    invariant every guest: Guest {
      cards.count(card => card.entrant == :rival(guest))
        == if Int(guest) < at and not judges.has(guest) { 1 } else { 0 }
    }

    invariant every guest: Guest {
      Int(guest) >= at or judges.has(guest) or cards.has(rival_card(guest, judges))
    }

    if not judges.has(rival) { cards.push(rival_card(rival, judges)) }
  }

  cards
}

// What these judges give a costume between them.
spec fn total_for(rival: Guest, judges: Jury) -> Int {
  judges.sum(judge => Int(costume_scores(rival)[Int(judge)] else 0))
}

pub fn score_to_beat(judges: Jury) -> Int {
  claim never panics

  // It's the best total of anyone who isn't judging.
  claim every guest: Guest { judges.has(guest) or total_for(guest, judges) <= result }
  claim any guest: Guest { not judges.has(guest) and total_for(guest, judges) == result }

  best = rival_cards(judges).max_by(card => card.total()) else panic("there are four rivals")
  best.total()
}

// The rivals who have that score.
pub fn front_runners(judges: Jury) -> List<Guest> {
  claim every guest: Guest {
    result.has(guest)
      == (not judges.has(guest) and total_for(guest, judges) == score_to_beat(judges))
  }

  best = score_to_beat(judges)
  Guest.all.filter(guest => not judges.has(guest) and rival_card(guest, judges).total() == best)
}

pub fn all_cards(party: Party) -> List<Card> {
  // The bear is entered once, on its own card, and so is every guest who isn't judging.
  claim result.filter(card => card.entrant == :bear) == [bear_card(party)]
  claim every guest: Guest {
    result.count(card => card.entrant == :rival(guest))
      == if party.plan.judges.has(guest) { 0 } else { 1 }
  }

  // A rival's scores are from the same judges as the bear's, in the same order.
  claim every card in result {
    if card.entrant is :rival(guest) {
      every seat in 0..3 {
        card.scores[seat] == costume_scores(guest)[Int(party.plan.judges[seat])]
      }
    }
  }

  [bear_card(party)] + rival_cards(party.plan.judges)
}

// The highest total wins, and a tie is shared.
pub fn winners(cards: [Card]) -> List<Card> {
  claim every card: Card {
    result.has(card)
      == (cards.has(card) and cards.all(other => other.scores.sum() <= card.scores.sum()))
  }

  // The prize is never withheld.
  claim result.is_empty() == cards.is_empty()

  best = cards.max_by(card => card.total()) else return []
  cards.filter(card => card.total() == best.total())
}

pub type Prize = won | shared | lost

pub fn prize(party: Party) -> Prize {
  spec total = party.plan.judges.sum(judge => Int(score(party.mind(judge))))
  claim (result == :won) == (total > score_to_beat(party.plan.judges))
  claim (result == :shared) == (total == score_to_beat(party.plan.judges))

  spec rivals = rival_cards(party.plan.judges)
  prove bear_card(party).total() == total
  prove every card in rivals {
    card.entrant != :bear and card.total() <= score_to_beat(party.plan.judges)
  }

  prove any card in rivals { card.total() == score_to_beat(party.plan.judges) }
  prove all_cards(party).has(bear_card(party))
  prove every card in rivals { all_cards(party).has(card) }
  prove every card in all_cards(party) { card == bear_card(party) or rivals.has(card) }
  top = winners(all_cards(party))
  prove top.has(bear_card(party)) == (total >= score_to_beat(party.plan.judges))
  if not top.any(card => card.entrant == :bear) { return :lost }
  if top.all(card => card.entrant == :bear) { :won } else { :shared }
}
