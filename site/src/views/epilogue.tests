import json
import test_tabs { css }
import ../helpers {
  befriending_lou, dance_till_the_end, finish, finished, nearly_finished, open_ending, open_save,
  undone_by_gossip,
}
import ../rules/saves { Saved }

with test_tabs

test "the ending shows that party's best, which may be tonight" {
  tab = open_ending(1, undone_by_gossip)
  expect tab.texts(css(".best")) == ["Your best at party 1: 11 against 22, with no aims."]
  finish(tab, 1, befriending_lou)
  best = "Your best at party 1: 19 against 22, with the welcome and a friend."
  expect tab.texts(css(".best")) == [best]
  finish(tab, 3, [])
  expect tab.texts(css(".best")) == ["Your best at party 3: 17 against 24, with the welcome."]
  finish(tab, 1, [])
  expect tab.has_text(css(".outcomes"), "You score 16") and tab.texts(css(".best")) == [best]
}

test "an evening is entered when it ends as the bear walks up to a guest" {
  tab = open_save(nearly_finished(2, []))
  expect tab.stored(:local, "scrapbook") is none
  tab.click("Talk to Gary")
  entry = `{"judges":["gary","imani","wendell"],"total":12,"best_rival":22,"aims":["welcome"]}`
  expect tab.stored(:local, "scrapbook") == `{"entries":[[2,` + entry + `]],"friends":[]}`
}

test "a last move in a tab that has fallen behind shows no ending, and enters nothing" {
  tab = open_save(nearly_finished(1, befriending_lou))
  tab.store(:local, "party", `{"version":2,"number":5,"moves":[]}`, is_heard: false)
  tab.click("Hear the results")
  expect tab.is_visible("You are a bear.") and tab.stored(:local, "scrapbook") is none
}

test "a tab that missed another's entries keeps them, and their friends" {
  (number, best) = each(
    (1, "Your best at party 1: 19 against 22, with the welcome and a friend."),
    (2, "Your best at party 2: 12 against 22, with the welcome."),
  )
  entry =
    `[1,{"judges":["odile","pruitt","bea"],"total":19,"best_rival":22,"aims":["welcome","friend"]}]`
  tab = open_save(nearly_finished(number, []))
  tab.store(:local, "scrapbook", `{"entries":[` + entry + `],"friends":["lou"]}`, is_heard: false)
  tab.click("Hear the results")
  expect tab.texts(css(".best")) == [best]
  stored = tab.stored(:local, "scrapbook") else ""
  expect stored.contains(entry) and stored.contains(`"friends":["lou"]`)
}

test "an ending that the page opens at is entered, if it wasn't before" {
  tab = open_save(json.encode(Saved.of(2, finished(2, []).moves)))
  tab.click("Go to another party")
  expect (tab.stored(:local, "scrapbook") else "").contains(`"total":12`)
}

test "the best is kept while the storage is full, and saved once there's room" {
  tab = open_save(nearly_finished(1, befriending_lou))
  tab.set_storage_full(true)
  tab.click("Hear the results")
  expect tab.has_text(css(".best"), "19 against 22")
  tab.set_storage_full(false)
  tab.click("Go to another party")
  dance_till_the_end(tab)
  tab.reload()
  finish(tab, 1, [])
  expect tab.has_text(css(".best"), "19 against 22")
}
