// The claims are about a Party, and stop short of the page. These tests play the same moves on
// both, and compare them after every move and every round of gossip.
import test_tabs { BrowserTab, css }
import ./helpers {
  make_move, open_save, perfect_evening, random_evening, tied_evening, undone_by_gossip, walk_up,
  won_in_absence,
}
import ./rules/grapevine { Event }
import ./rules/guests { Guest, Theory }
import ./rules/house { Room }
import ./rules/judging { all_cards, score }
import ./rules/mind { Mind }
import ./rules/mood { mood_of }
import ./rules/party { Move, Party, replay }
import ./rules/party_number { PartyNumber }
import ./rules/story { Fact, in_full }
import ./rules/wording { gists, names }
import ./views/theories { theory_name }

with test_tabs

fn bubble_words(mind: Mind) -> Text {
  match mind.leading_theory() {
    :actor => "Actor?"
    :neighbor => "Neighbor?"
    :hunch => "{mind.guest.hunch}?"
    :bear => "A real bear!"
  }
}

fn expect_house(tab: BrowserTab, party: Party) {
  for room in Room.all {
    expect tab.texts(css(".guest.{room.name} .name"))
      == party.guests_in(room).map(guest => Text(guest.called))
  }

  for guest in Guest.all {
    bubble = css("#guest-{guest.name}.{mood_of(party, guest).name} .bubble")
    expect tab.texts(bubble) == [bubble_words(party.mind(guest))]
  }
}

fn expect_scores(tab: BrowserTab, party: Party) {
  scores = party.plan.judges.map(judge => Int(score(party.mind(judge))))
  judges = party.plan.judges.map(judge => Text(judge.called))
  expect tab.texts(css(".name.judge")) == judges and tab.texts(css(".paddles small")) == judges
  expect tab.texts(css(".paddle")) == scores.map(points => "{points}")
  expect tab.texts(css("#total strong")) == ["{scores.sum()}"]
  expect (tab.count(css("#total.ahead")) == 1)
    == all_cards(party)[1..].all(card => card.total() < scores.sum())
}

// Before an answer is given, the page says what it gives away, and to whom.
fn expect_question(tab: BrowserTab, party: Party, guest: Guest) {
  question = party.next_question(guest) else panic("the guest has run out of questions")
  expect tab.texts(css(".bars dd"))
    == Theory.all.map(theory => "{party.mind(guest).points(theory)}")
  expect tab.texts(css(".speech")) == [question.words]
  expect tab.texts(css(".choice .words")) == question.answers.map(answer => answer.words)
  for choice, answer in question.answers {
    shown = tab.texts(css(".choice:nth-child({choice + 1}) .fact"))
    expect shown.size == answer.facts.size
    for at, fact in answer.facts { expect shown[at].contains("You {fact.gist}") }
  }

  others = party.audience(:answer(guest, 0)).filter(other => other != guest)
  earshot = if others.is_empty() {
    "Nobody else will hear."
  } else {
    "{names(others)} will hear too."
  }

  expect tab.texts(css(".earshot")) == [earshot]
}

fn expect_rumors(tab: BrowserTab, party: Party, rumors: [Event]) {
  expect tab.texts(css(".rumor")) == rumors.map(rumor => {
    :gossip(teller) = rumor.source else panic("only rumors spread while guests mingle")
    "{teller.called} tells everyone {party.room_of(teller).where_in} that you {rumor.facts[0].gist}."
  })
}

// Each witness has one row, so a change of mood is shown beside all the points that caused it.
fn expect_reactions(tab: BrowserTab, before: Party, after: Party) {
  events = after.grapevine.events[before.grapevine.events.size..]
  rows = tab.texts(css(".witnesses li > div"))
  for guest in Guest.all {
    heard = events.filter(event => event.witnesses.has(guest)).flat_map(event => event.facts)
    own_rows = rows.filter(row => row.starts_with(guest.called))
    expect own_rows == if heard.is_empty() { [] } else { [reaction(before, after, guest, heard)] }
  }
}

fn reaction(before: Party, after: Party, guest: Guest, heard: [Fact]) -> Text {
  mood = mood_of(after, guest)
  var row = if mood == mood_of(before, guest) {
    "{guest.called} is still {mood.label.lower_ascii()}."
  } else {
    "{guest.called} {mood.sign}"
  }

  for theory in Theory.all {
    gain = after.mind(guest).points(theory) - before.mind(guest).points(theory)
    if gain != 0 { row.add(" {theory_name(guest, theory)} +{gain}") }
  }

  old_news = heard.filter(fact => before.mind(guest).knows(fact))
  if not old_news.is_empty() {
    row.add(" Already knew that you {gists(Set.of(old_news).keys())}.")
  }

  row
}

fn expect_life_story(tab: BrowserTab, party: Party) {
  tab.click("Life story")
  expect tab.texts(css(".story li")) == Fact.all.map(fact => {
    aware = Guest.all.filter(guest => party.mind(guest).knows(fact))
    if aware.is_empty() { Text(in_full(fact)) } else { "{in_full(fact)} Known to {names(aware)}" }
  })
}

// This stops short of the ending, which needs Chromium, and has its own tests.
fn expect_page_follows(number: PartyNumber, moves: [Move]) {
  tab = open_save("\{\"number\": {number}}")
  var party = Party(number)
  for move in moves.filter(move => move != :mingle) {
    walk_up(tab, move)
    if move is :answer(guest, _) { expect_question(tab, party, guest) }
    make_move(tab, move)
    expect tab.texts(css(".sign b")) == party.audience(move).map(guest => Text(guest.called))
    before = copy party
    expect party.play(move)
    expect_reactions(tab, before, party)
    expect_house(tab, party)
    expect_scores(tab, party)

    if replay(number, party.moves + [:mingle]).phase == :over { break }
    reacting = copy party
    expect party.play(:mingle)
    make_move(tab, :mingle)
    expect_rumors(tab, party, party.grapevine.events[reacting.grapevine.events.size..])
    expect_reactions(tab, reacting, party)
    expect_house(tab, party)
    expect_scores(tab, party)
  }

  expect_life_story(tab, party)
}

test "the page follows the party through random evenings" {
  number = each(1..=12)
  set_time_limit(120s)
  expect_page_follows(number, random_evening(number).moves)
}

test "the page follows the party to a win, and to a tie" {
  moves = each(perfect_evening, tied_evening)
  set_time_limit(120s)
  expect_page_follows(1, moves)
}

test "the page follows Imani to her own hunch" {
  expect_page_follows(1, [:answer(:bea, 2), :answer(:imani, 0), :antic(:salmon), :antic(:dance)])
}

// This goes by the guests' notes, and not by the events that the page draws its rumors from.
fn expect_changes_explained(tab: BrowserTab, before: Party, after: Party) {
  told = tab.texts(css(".panel .rumor"))
  for guest in Guest.all {
    for note in after.mind(guest).notes[before.mind(guest).notes.size..] {
      :gossip(teller) = note.source else panic("only rumors spread while guests mingle")
      place = after.room_of(guest).where_in
      expect told.has("{teller.called} tells everyone {place} that you {note.fact.gist}.")
    }
  }
}

// The rumors come first in the panel, and then who they scared. With no rumor, there's nothing.
fn expect_overheard(tab: BrowserTab, before: Party, after: Party) {
  rumors = after.grapevine.events[before.grapevine.events.size..]
  expect_rumors(tab, after, rumors)
  scared = Guest.all.filter(
    guest => mood_of(after, guest) == :frightened and mood_of(before, guest) != :frightened
  )
  fright = match scared.size {
    0 => List<Text>()
    1 => ["{names(scared)} is now scared."]
    else => ["{names(scared)} are now scared."]
  }

  expect tab.texts(css(".panel > .overheard:first-child p")) == tab.texts(css(".rumor")) + fright
  expect tab.count(css(".overheard")) == if rumors.is_empty() { 0 } else { 1 }
}

// Plays an evening without "Mingle on", by walking up to each move straight from the last.
fn expect_gossip_follows_the_bear(number: PartyNumber, evening: [Move]) {
  tab = open_save("\{\"number\": {number}}")
  moves = evening.filter(move => move != :mingle)
  var party = Party(number)
  walk_up(tab, moves[0])
  for at, move in moves {
    make_move(tab, move)
    expect party.play(move)
    reacting = copy party
    expect party.play(:mingle)
    walk_up(tab, moves[(at + 1) % moves.size])
    expect_changes_explained(tab, reacting, party)
    if party.phase != :over { expect_overheard(tab, reacting, party) }
  }
}

test "whenever gossip changes a guest's theories, the next panel tells of the rumor" {
  // Party 20 has two rumors and a fright in one turn, and party 31 has two frights.
  number = each(1, 2, 3, 4, 5, 6, 7, 8, 20, 31)
  set_time_limit(120s)
  expect_gossip_follows_the_bear(number, random_evening(number).moves)
}

test "gossip that ends the evening as the bear walks up is told at the ending" {
  moves = each(undone_by_gossip, won_in_absence)
  set_time_limit(120s)
  expect_gossip_follows_the_bear(1, moves)
}
