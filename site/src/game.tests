import json
import test_tabs { BrowserTab, css, open_tab, wait }
import ./helpers {
  act, dance_till_the_end, film, go_to_party, nearly_finished, open_save, play_through, say,
  undone_by_gossip,
}

with test_tabs

test "a reload comes back to the same moment, and counts nothing again" {
  tab = open_tab("/")
  say(tab, "Odile", film)
  tab.reload()
  expect tab.is_visible(film) and tab.texts(css(".paddle")) == ["5", "3", "3"]
  expect tab.count(css(".player.balcony")) == 1
  tab.click("Mingle on")
  tab.reload()
  expect tab.texts(css("#clock")) == ["9:15 pm 11 moves left"]
}

test "the moves of a first-version evening at party 1 still give the same scores" {
  moves = `{"antic":"trifle"},"mingle",{"answer":["lou",0]},"mingle",{"confess":"lou"},"mingle",`
    + `{"answer":["gary",0]},"mingle",{"antic":"salmon"},"mingle"`
  tab = open_save(`{"version":2,"number":1,"moves":[` + moves + `]}`)
  expect tab.texts(css(".paddle")) == ["7", "7", "7"]
  expect tab.texts(css("[data-aim] small")) == ["Nobody’s scared", "2 of 3 dishes", "Lou"]
  expect tab.texts(css("#clock")) == ["10:15 pm 7 moves left"]
}

test "a saved move that isn't allowed is skipped, and the later ones count" {
  moves = `{"antic":"cake"},"mingle",{"antic":"cake"},"mingle",{"antic":"dance"},"mingle"`
  tab = open_save(`{"version":2,"number":1,"moves":[` + moves + `]}`)
  expect tab.texts(css("#clock")) == ["9:30 pm 10 moves left"]
  expect tab.is_visible("1 of 3 dishes") and tab.texts(css(".paddle")) == ["5", "6", "3"]
  play_through(tab, [:antic(:roar)])
  expect tab.texts(css("#clock")) == ["9:45 pm 9 moves left"]
}

test "a double click makes one move" {
  tab = open_tab("/")
  tab.click("Talk to Odile")
  tab.double_click(css(".choice .words", text: film))
  expect tab.is_visible("Mingle on") and tab.texts(css("#clock")) == ["9:00 pm 11 moves left"]
}

test "starting over asks first" {
  tab = open_tab("/")
  expect tab.is_disabled("Start over")
  say(tab, "Odile", film)
  tab.click("Start over")
  tab.click("Keep playing")
  expect tab.is_visible(film)
  tab.click("Start over")
  tab.click("Start again")
  expect tab.is_visible("You are a bear.") and tab.texts(css(".paddle")) == ["3", "3", "3"]
}

test "a move in another tab closes a question that's out of date" {
  (first, second) = (open_tab("/"), open_tab("/"))
  second.click("Talk to Odile")
  expect second.count(css(".choice")) == 3
  say(first, "Odile", film)
  first.click("Mingle on")
  wait(1s)
  expect second.count(css(".choice")) == 0
  expect second.texts(css(".paddle")) == ["5", "3", "3"]
}

test "a tab that missed an answer doesn't give the next question's" {
  tab = open_tab("/")
  tab.click("Talk to Odile")
  elsewhere = `{"version":2,"number":1,"moves":[{"answer":["odile",0]},"mingle"]}`
  tab.store(:local, "party", elsewhere, is_heard: false)
  tab.click(css(".choice .words", text: film))
  expect tab.texts(css(".speech.yours")) == []
  expect tab.texts(css("#clock")) == ["9:15 pm 11 moves left"]
  say(tab, "Odile", "I don’t, really. I sit and look at the stars.")
  expect tab.texts(css(".paddle")) == ["6", "3", "3"]
}

test "a tab that missed the mingling still tells of its rumor" {
  tab = open_tab("/")
  act(tab, "Scratch", "Scratch your back on the bookcase")
  tab.store(
    :local,
    "party",
    `{"version":2,"number":1,"moves":[{"antic":"scratch"},"mingle"]}`,
    is_heard: false,
  )
  tab.click("Talk to Gary")
  expect tab.texts(css(".rumor"))
    == ["Imani tells everyone in the ballroom that you scratch your back on things."]
}

test "a tab that's left at an ending doesn't erase a later evening" {
  tab = open_tab("/")
  play_through(tab, undone_by_gossip)
  elsewhere = `{"version":2,"number":5,"moves":[{"antic":"dance"},"mingle"]}`
  tab.store(:local, "party", elsewhere, is_heard: false)
  tab.click("Go to another party")
  expect tab.stored(:local, "party") == elsewhere
  expect tab.texts(css("#clock")) == ["9:15 pm 11 moves left"]
}

// Each kind of panel that has a control which saves.
type Screen = question | antics | reaction | ending

fn open_at(screen: Screen) -> BrowserTab {
  tab = open_tab("/")
  play_through(tab, if screen == :ending { undone_by_gossip } else { undone_by_gossip[..1] })
  match screen {
    :question => tab.click("Talk to Odile")
    :antics => tab.click("Eat")
    :reaction => say(tab, "Odile", film)
    :ending => {}
  }

  tab
}

test "no control changes a save that its tab hasn't shown" {
  (screen, control) = each(
    (Screen.question, css(".choice:nth-child(2)")),
    (Screen.question, css(".confession")),
    (Screen.question, Text("Start over")),
    (Screen.antics, css(".choice:nth-child(1)")),
    (Screen.reaction, Text("Mingle on")),
    (Screen.reaction, Text("Talk to Gary")),
    (Screen.reaction, Text("Dance")),
    (Screen.ending, Text("Go to another party")),
    (Screen.ending, Text("Try this one again")),
    (Screen.ending, Text("Start over")),
  )

  // The other tab has made other moves, or the same moves at another party, or fewer.
  (elsewhere, clock) = each(
    (`{"version":2,"number":1,"moves":[{"antic":"roar"},"mingle"]}`, "9:15 pm 11 moves left"),
    (`{"version":2,"number":2,"moves":[{"antic":"cake"},"mingle"]}`, "9:15 pm 11 moves left"),
    (`{"version":2,"number":1,"moves":[{"antic":"roar"}]}`, "9:00 pm 11 moves left"),
  )
  set_time_limit(120s)
  tab = open_at(screen)
  tab.store(:local, "party", elsewhere, is_heard: false)
  tab.click(control)
  if tab.is_visible("Start again") { tab.click("Start again") }
  expect tab.stored(:local, "party") == elsewhere
  expect tab.texts(css("#clock")) == [clock]
}

// The two questions that come before an evening is erased.
table Question | agreement: Str    | party: Str {
  again        | "Start again"     | "Party 1"
  another      | "Start the party" | "Party 3"
}

fn ask(tab: BrowserTab, question: Question) {
  tab.click(if question == :again { "Start over" } else { "Scrapbook" })
  if question == :another { go_to_party(tab, "3") }
}

test "agreeing to a question about party 1 doesn't erase another tab's moves at party 2" {
  question = each(Question.again, Question.another)
  set_time_limit(120s)
  first = open_tab("/")
  act(first, "Dance", "Dance")
  ask(first, question)
  second = open_tab("/")
  second.click("Scrapbook")
  go_to_party(second, "2")
  second.click("Start the party")
  play_through(second, List.filled(5, Move.antic(:dance)))
  wait(1s)
  first.click(question.agreement)
  wait(1s)
  for tab in [first, second] {
    expect tab.texts(css("#party, #clock")) == ["Party 2", "10:15 pm 7 moves left"]
    expect tab.count(css("dialog")) == 0
  }
}

const one_dance = `{"version":2,"number":1,"moves":[{"antic":"dance"}]}`

test "agreeing starts a party just when nothing has changed the evening since the question" {
  question = each(Question.again, Question.another)
  (saves, is_heard): (List<Text>, Bool) = each(
    ([], true),
    ([one_dance.replace("}]", `},"mingle"]`)], true),
    ([one_dance.replace(":1", ":2")], true),
    ([one_dance.replace(":1", ":2")], false),
    ([one_dance.replace(":2", ":3")], true),
    ([nearly_finished(1, [])], true),
    // It's another evening, though it has the same moves.
    ([`{"version":2,"number":1,"moves":[]}`, one_dance], true),
  )
  is_stored = each(true, false)
  set_time_limit(120s)
  tab = open_tab("/")
  tab.set_storage_full(not is_stored)
  act(tab, "Dance", "Dance")
  tab.set_storage_full(false)
  ask(tab, question)
  for text in saves { tab.store(:local, "party", text, is_heard: is_heard) }
  tab.click(question.agreement)
  if saves.last() is some(newest) {
    expect tab.stored(:local, "party") == newest
  } else {
    expect tab.texts(css("#party, #clock")) == [question.party, "9:00 pm 12 moves left"]
  }

  shown = tab.screen()
  tab.reload()
  expect tab.screen() == shown
}

test "a damaged save starts the first party" {
  tab = open_save(`{"moves": [7`)
  expect tab.is_visible("You are a bear.")
  say(tab, "Odile", film)
  tab.reload()
  expect tab.is_visible(film)
}

// The party's number, as the page has saved it.
fn saved_number(tab: BrowserTab) -> Int {
  json.parse(tab.stored(:local, "party") else panic("nothing is saved")).at("number").int()
}

fn expect_fresh_party(tab: BrowserTab, party_number: PartyNumber) {
  expect tab.texts(css("#clock")) == ["9:00 pm 12 moves left"]
  for room in Room.all {
    expect tab.texts(css(".guest.{room.name} .name"))
      == Party(party_number).guests_in(room).map(guest => Text(guest.called))
  }
}

test "there's another party after the last one" {
  last = each(Int.max_value(), 10_000)
  tab = open_save(json.fill(`{"number":?}`, last))
  dance_till_the_end(tab)
  tab.click("Go to another party")

  // The largest Int is no party's number, so that evening was at party 1.
  next = if last == 10_000 { 1 } else { 2 }
  expect_fresh_party(tab, next)
  expect saved_number(tab) == next
}

test "an ending leads to the next party, or to the same one again" {
  current = each(7, 9_999)
  (control, step) = each(("Go to another party", 1), ("Try this one again", 0), ("Start over", 0))
  set_time_limit(120s)
  tab = open_save(json.fill(`{"number":?}`, current))
  dance_till_the_end(tab)
  tab.click(control)
  expect_fresh_party(tab, current + step)
  expect saved_number(tab) == current + step
}

test "starting over partway through stays at the same party" {
  current = each(7, 10_000)
  tab = open_save(json.fill(`{"number":?}`, current))
  play_through(tab, [:antic(:dance)])
  tab.click("Start over")
  tab.click("Start again")
  expect_fresh_party(tab, current)
  expect saved_number(tab) == current
}

test "a save at a party that doesn't exist starts the first party" {
  missing = each(0, -1, 10_001, Int.max_value())
  tab = open_save(
    json.fill(`{"version":2,"number":?,"moves":[{"antic":"dance"},"mingle"]}`, missing)
  )
  expect_fresh_party(tab, 1)
  play_through(tab, [:antic(:roar)])
  expect saved_number(tab) == 1 and tab.texts(css("#clock")) == ["9:15 pm 11 moves left"]
}

const notice = "The party has changed since your last visit, so the evening starts again."

// These are the moves that befriend Lou, kept as the text that browsers have saved.
const three_saved_turns =
  `[{"antic":"trifle"},"mingle",{"answer":["lou",0]},"mingle",{"confess":"lou"},"mingle"]`

test "a save of version 2 is replayed" {
  tab = open_save(`{"version":2,"number":1,"moves":` + three_saved_turns + `}`)
  expect tab.texts(css("#clock")) == ["9:45 pm 9 moves left"]
  expect tab.texts(css(".paddle")) == ["6", "6", "5"]
  expect tab.texts(css("[data-aim=Friend] small")) == ["Lou"] and not tab.is_visible(notice)
}

test "a save from other rules starts again with a notice, and is kept until the first move" {
  version = each(0, 1, 3)
  moves = each(three_saved_turns, `[{"antic":"juggle"}, {"wink":{"at":"denise"}}]`)
  saved = `{"version": ` + "{version}" + `, "hat": true, "number": 7, "moves": ` + moves + `}`
  tab = open_save(saved)
  expect_fresh_party(tab, 7)
  expect tab.texts(css(".paddle")) == ["3", "3", "3"] and tab.is_visible(notice)
  tab.reload()
  expect tab.is_visible(notice)
  for target in ["Talk to Gary", "Step away", "Dance"] {
    tab.click(target)
    expect tab.is_visible(notice) and tab.stored(:local, "party") == saved
  }

  tab.click(css(".choice"))
  expect not tab.is_visible(notice)
  expect tab.stored(:local, "party") == `{"version":2,"number":7,"moves":[{"antic":"dance"}]}`
  tab.reload()
  expect tab.texts(css("#clock")) == ["9:00 pm 11 moves left"] and not tab.is_visible(notice)
}

test "a finished evening of version 1, or with no version, starts again under the new judges" {
  version = each("", `"version":1,`)
  moves = List.filled(12, Text(`{"antic":"dance"},"mingle"`)).join(",")
  tab = open_save(`{` + version + `"number":2,"moves":[` + moves + `]}`)
  expect_fresh_party(tab, 2)
  expect tab.is_visible(notice) and tab.texts(css(".paddles small")) == ["Gary", "Imani", "Wendell"]
}

test "a save from other rules has no notice if it had no moves, or is damaged" {
  (saved, opened) = each(
    (`{"version":3,"number":7,"moves":[]}`, 7),
    (`{"version":3,"number":7}`, 7),
    (`{"version":3,"number":10001,"moves":[{"antic":"dance"}]}`, 1),
    (`{"version":"two","number":7,"moves":[{"antic":"dance"}]}`, 1),
  )
  tab = open_save(saved)
  expect_fresh_party(tab, opened)
  expect not tab.is_visible(notice)
}

test "a tab that missed a move under other rules leaves their save alone" {
  shown = each(`{"number":7}`, `{"version":3,"number":7,"moves":["wink"]}`)
  tab = open_save(shown)
  tab.click("Dance")
  elsewhere = `{"version": 3, "hat": true, "number": 7, "moves": ["wink", "bow"]}`
  tab.store(:local, "party", elsewhere, is_heard: false)
  tab.click(css(".choice"))
  expect tab.stored(:local, "party") == elsewhere and tab.is_visible(notice)
  expect_fresh_party(tab, 7)
}

test "random clicking breaks nothing" {
  set_time_limit(120s)
  tab = open_tab("/")
  tab.run_random_steps(60)
}
