// The aims that an evening achieved, and the words that close it.
import ./guests { nickname }
import ./house { dish_count }
import ./judging { Entrant, all_cards, bear_card, front_runners, prize, score_to_beat, winners }
import ./party { Party }
import ./wording { joined, names }

pub fn entrant_name(entrant: Entrant) -> Text {
  match entrant {
    :bear => "Bear"
    :rival(guest) => guest.called
  }
}

pub fn announcement(party: Party) -> Text {
  "Best Costume goes to {joined(winners(all_cards(party)).map(card => entrant_name(card.entrant)))}"
}

pub table Aim | words: Str {
  prize       | "the prize"
  welcome     | "the welcome"
  supper      | "supper"
  friend      | "a friend"
}

pub fn achieves(party: Party, aim: Aim) -> Bool {
  // A shared prize counts.
  claim if aim == :prize {
    result == (bear_card(party).total() >= score_to_beat(party.plan.judges))
  }

  match aim {
    :prize => prize(party) != :lost
    :welcome => party.is_welcome()
    :supper => party.dishes_eaten() == dish_count
    :friend => party.friend() is not none
  }
}

pub data Outcome { is_achieved: Bool, words: Text }

pub fn prize_outcome(party: Party) -> Outcome {
  total = bear_card(party).total()
  rivals = front_runners(party.plan.judges).map(rival => Text(nickname(rival)))
  to_beat = "{joined(rivals.map(rival => "{rival}’s"))} {score_to_beat(party.plan.judges)}"
  lets = if rivals.size == 1 { "lets" } else { "let" }
  believers = party.plan.judges.filter(judge => party.is_frightened(judge))
  words = match prize(party) {
    :won if party.is_welcome() => "You win with {total} points, and without one word of a lie. You are asked for a speech, and eat the flowers."
    :won => "You win with {total} points, in your absence. Denise pins the ribbon on you with a very long pole."
    :shared =>
      "You tie on {total} points. There is one ribbon, and {joined(rivals)} {lets} you have it."
    :lost if not believers.is_empty() => "You score {total} to {to_beat}. {names(believers)} felt that a costume should involve a costume."
    :lost => "You score {total} to {to_beat}. The judges thought that the ears looked a bit fake."
  }

  Outcome { is_achieved: achieves(party, :prize), words }
}

pub fn welcome_outcome(party: Party) -> Outcome {
  frightened = party.frightened()
  words = if not party.is_welcome() {
    "{names(frightened)} compared notes, and called the ranger. Denise says, “Evening, 47,” and clears the passenger seat."
  } else if frightened.is_empty() {
    "Nobody goes home scared. You are invited back next year, and asked to come as something else."
  } else {
    "You’re invited back. {names(frightened)} will tell the true story for years, and nobody will believe it."
  }

  Outcome { is_achieved: achieves(party, :welcome), words }
}

pub fn supper_outcome(party: Party) -> Outcome {
  eaten = party.dishes_eaten()
  words = if eaten == dish_count {
    "Salmon, cake and trifle. That should see you through to March."
  } else if eaten == 0 {
    "You never got to the buffet, which was the whole idea."
  } else {
    "You had {eaten} of the {dish_count} dishes, and will dream of the rest all winter."
  }

  Outcome { is_achieved: achieves(party, :supper), words }
}

pub fn friend_outcome(party: Party) -> Outcome {
  name = party.plan.confidant.called
  words = if party.friend() is none {
    "One guest could have borne the truth. It was {name}."
  } else {
    "{name} knows what you are, and didn’t back away. In March, there is someone waiting outside the cave with a flask."
  }

  Outcome { is_achieved: achieves(party, :friend), words }
}
