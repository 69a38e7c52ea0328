// A move is made once, and only in the evening that its tab has shown.
import test_tabs { BrowserTab, css, open_tab, wait }
import ./helpers { act, film, play_through, say, undone_by_gossip }

with test_tabs

test "a double click makes one move" {
  tab = open_tab("/")
  tab.click("Talk to Odile")
  tab.double_click(css(".choice .words", text: film))
  expect tab.is_visible("Mingle on") and tab.texts(css("#clock")) == ["9:00 pm 11 moves left"]
}

test "a move in another tab closes a question that's out of date" {
  (first, second) = (open_tab("/"), open_tab("/"))
  second.click("Talk to Odile")
  expect second.count(css(".choice")) == 3
  say(first, "Odile", film)
  first.click("Mingle on")
  wait(1s)
  expect second.count(css(".choice")) == 0
  expect second.texts(css(".paddle")) == ["5", "3", "3"]
}

test "a tab that missed an answer doesn't give the next question's" {
  tab = open_tab("/")
  tab.click("Talk to Odile")
  elsewhere = `{"version":2,"number":1,"moves":[{"answer":["odile",0]},"mingle"]}`
  tab.store(:local, "party", elsewhere, is_heard: false)
  tab.click(css(".choice .words", text: film))
  expect tab.texts(css(".speech.yours")) == []
  expect tab.texts(css("#clock")) == ["9:15 pm 11 moves left"]
  say(tab, "Odile", "I don’t, really. I sit and look at the stars.")
  expect tab.texts(css(".paddle")) == ["6", "3", "3"]
}

test "a tab that missed the mingling still tells of its rumor" {
  tab = open_tab("/")
  act(tab, "Scratch", "Scratch your back on the bookcase")
  tab.store(
    :local,
    "party",
    `{"version":2,"number":1,"moves":[{"antic":"scratch"},"mingle"]}`,
    is_heard: false,
  )
  tab.click("Talk to Gary")
  expect tab.texts(css(".rumor"))
    == ["Imani tells everyone in the ballroom that you scratch your back on things."]
}

test "a tab that's left at an ending doesn't erase a later evening" {
  tab = open_tab("/")
  play_through(tab, undone_by_gossip)
  elsewhere = `{"version":2,"number":5,"moves":[{"antic":"dance"},"mingle"]}`
  tab.store(:local, "party", elsewhere, is_heard: false)
  tab.click("Go to another party")
  expect tab.stored(:local, "party") == elsewhere
  expect tab.texts(css("#clock")) == ["9:15 pm 11 moves left"]
}

// Each kind of panel that has a control which saves.
type Screen = question | antics | reaction | ending

fn open_at(screen: Screen) -> BrowserTab {
  tab = open_tab("/")
  play_through(tab, if screen == :ending { undone_by_gossip } else { undone_by_gossip[..1] })
  match screen {
    :question => tab.click("Talk to Odile")
    :antics => tab.click("Eat")
    :reaction => say(tab, "Odile", film)
    :ending => {}
  }

  tab
}

test "no control changes a save that its tab hasn't shown" {
  (screen, control) = each(
    (Screen.question, css(".choice:nth-child(2)")),
    (Screen.question, css(".confession")),
    (Screen.question, Text("Start over")),
    (Screen.antics, css(".choice:nth-child(1)")),
    (Screen.reaction, Text("Mingle on")),
    (Screen.reaction, Text("Talk to Gary")),
    (Screen.reaction, Text("Dance")),
    (Screen.ending, Text("Go to another party")),
    (Screen.ending, Text("Try this one again")),
    (Screen.ending, Text("Start over")),
  )

  // The other tab has made other moves, or the same moves at another party, or fewer.
  (elsewhere, clock) = each(
    (`{"version":2,"number":1,"moves":[{"antic":"roar"},"mingle"]}`, "9:15 pm 11 moves left"),
    (`{"version":2,"number":2,"moves":[{"antic":"cake"},"mingle"]}`, "9:15 pm 11 moves left"),
    (`{"version":2,"number":1,"moves":[{"antic":"roar"}]}`, "9:00 pm 11 moves left"),
  )
  set_time_limit(120s)
  tab = open_at(screen)
  tab.store(:local, "party", elsewhere, is_heard: false)
  tab.click(control)
  if tab.is_visible("Start again") { tab.click("Start again") }
  expect tab.stored(:local, "party") == elsewhere
  expect tab.texts(css("#clock")) == [clock]
}

test "random clicking breaks nothing" {
  set_time_limit(120s)
  tab = open_tab("/")
  tab.run_random_steps(60)
}
