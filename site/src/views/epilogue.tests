import json
import test_tabs { css, open_tab }
import ../helpers {
  befriending_lou, dance_till_the_end, finish, finished, nearly_finished, open_ending, open_save,
  play_through, say, undone_by_gossip,
}
import ../rules/saves { Saved }

with test_tabs

test "a third frightened guest has the bear face the music, and the ranger comes" {
  tab = open_tab("/")
  play_through(tab, [:answer(:bea, 1)])
  say(tab, "Odile", "There’s a poster of me. It has one word on it, in capitals.")
  tab.click("Face the music")
  expect tab.has_text(css(".outcomes"), "You score 3 ")
  expect tab.is_visible(
    "Odile, Bea and Imani compared notes, and called the ranger. Denise says, “Evening, 47,” and clears the passenger seat."
  )
}

test "the ending tells of one dish, and of a friend" {
  set_time_limit(120s)
  tab = open_tab("/")
  play_through(tab, befriending_lou)
  dance_till_the_end(tab)
  expect tab.texts(css("#clock")) == ["Midnight"]
  expect tab.texts(css(".outcomes p"))[2..] == [
    "You had 1 of the 3 dishes, and will dream of the rest all winter.",
    "Lou knows what you are, and didn’t back away. In March, there is someone waiting outside the cave with a flask.",
  ]
}

test "the ending shows that party's best, which may be tonight" {
  tab = open_ending(1, undone_by_gossip)
  expect tab.texts(css(".best")) == ["Your best at party 1: 11 against 22, with no aims."]
  finish(tab, 1, befriending_lou)
  best = "Your best at party 1: 19 against 22, with the welcome and a friend."
  expect tab.texts(css(".best")) == [best]
  finish(tab, 3, [])
  expect tab.texts(css(".best")) == ["Your best at party 3: 17 against 24, with the welcome."]
  finish(tab, 1, [])
  expect tab.has_text(css(".outcomes"), "You score 16") and tab.texts(css(".best")) == [best]
}

test "an evening is entered when it ends as the bear walks up to a guest" {
  tab = open_save(nearly_finished(2, []))
  expect tab.stored(:local, "scrapbook") is none
  tab.click("Talk to Gary")
  entry = `{"judges":["gary","imani","wendell"],"total":12,"best_rival":22,"aims":["welcome"]}`
  expect tab.stored(:local, "scrapbook") == `{"entries":[[2,` + entry + `]],"friends":[]}`
}

test "a last move in a tab that has fallen behind shows no ending, and enters nothing" {
  tab = open_save(nearly_finished(1, befriending_lou))
  tab.store(:local, "party", `{"version":2,"number":5,"moves":[]}`, is_heard: false)
  tab.click("Hear the results")
  expect tab.is_visible("You are a bear.") and tab.stored(:local, "scrapbook") is none
}

test "a tab that missed another's entries keeps them, and their friends" {
  (number, best) = each(
    (1, "Your best at party 1: 19 against 22, with the welcome and a friend."),
    (2, "Your best at party 2: 12 against 22, with the welcome."),
  )
  entry =
    `[1,{"judges":["odile","pruitt","bea"],"total":19,"best_rival":22,"aims":["welcome","friend"]}]`
  tab = open_save(nearly_finished(number, []))
  tab.store(:local, "scrapbook", `{"entries":[` + entry + `],"friends":["lou"]}`, is_heard: false)
  tab.click("Hear the results")
  expect tab.texts(css(".best")) == [best]
  stored = tab.stored(:local, "scrapbook") else ""
  expect stored.contains(entry) and stored.contains(`"friends":["lou"]`)
}

test "an ending that the page opens at is entered, if it wasn't before" {
  tab = open_save(json.encode(Saved.of(2, finished(2, []).moves)))
  tab.click("Go to another party")
  expect (tab.stored(:local, "scrapbook") else "").contains(`"total":12`)
}
