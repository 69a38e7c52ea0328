import json
import test_tabs { css, open_tab, wait }
import ../helpers {
  act, befriending_lou, dance_till_the_end, dancing_at_1, dancing_at_2, entries_for_all_but,
  expect_scrapbook, finish, finished, go_to_party, open_ending, open_save, play_through,
  shown_entries, tie_at_2, undone_by_gossip,
}
import ../rules/party { Move }
import ../rules/saves { Saved }

with test_tabs

test "a new browser shows party 1 and an empty scrapbook, which the first ending goes into" {
  tab = open_tab("/")
  expect tab.texts(css("#party")) == ["Party 1"]
  expect_scrapbook(tab, [], [])
  dance_till_the_end(tab)
  expect_scrapbook(tab, [dancing_at_1], [])
  expect tab.texts(css("#party")) == ["Party 1"]
  tab.click("Go to another party")
  expect tab.texts(css("#party")) == ["Party 2"]
  expect_scrapbook(tab, [dancing_at_1], [])
}

test "a shared prize is entered as the prize" {
  tab = open_ending(2, [:answer(:gary, 0), :antic(:scratch)])
  expect_scrapbook(tab, [tie_at_2], [])
}

test "five evenings at one party leave one entry, for the best, and a friend stays" {
  set_time_limit(120s)
  tab = open_tab("/")
  evenings: List<(List<Move>, Text, List<Text>)> = [
    (undone_by_gossip, "11 | 22 | no aims", []),
    (befriending_lou, "19 | 22 | the welcome and a friend", ["Lou"]),
    (
      [:antic(:salmon), :answer(:gary, 0), :antic(:scratch)],
      "23 | 22 | the prize and the welcome",
      ["Lou"],
    ),
    ([], "23 | 22 | the prize and the welcome", ["Lou"]),
    (
      befriending_lou + [:antic(:cake), :antic(:salmon)],
      "20 | 22 | the welcome, supper and a friend",
      ["Lou"],
    ),
  ]

  for (moves, entry, friends) in evenings {
    play_through(tab, moves)
    dance_till_the_end(tab)
    if moves.is_empty() {
      expect tab.has_text(css(".outcomes"), "You score 16 ")
      expect tab.has_text(css(".best"), "23 against 22")
    }

    expect_scrapbook(tab, ["Party 1 | Odile, Pruitt and Bea | {entry}"], friends)
    tab.click("Try this one again")
    expect tab.texts(css("[data-aim=Friend] small")) == ["Not yet"]
  }
}

test "an evening that's started over isn't entered, and nor is its friend" {
  tab = open_tab("/")
  play_through(tab, befriending_lou)
  expect_scrapbook(tab, [], [])
  tab.click("Start over")
  tab.click("Start again")
  expect_scrapbook(tab, [], [])
}

test "tabs share the scrapbook, and damage to it or to the evening spares the other" {
  set_time_limit(120s)
  (first, second) = (open_tab("/"), open_tab("/"))
  finish(first, 2, [])
  wait(1s)
  finish(second, 1, [])
  wait(1s)
  for tab in [first, second] {
    expect_scrapbook(tab, [dancing_at_1, dancing_at_2], [])
    tab.reload()
    expect_scrapbook(tab, [dancing_at_1, dancing_at_2], [])
  }

  first.store(:local, "party", `{"moves": [7`)
  first.reload()
  expect first.texts(css("#party, #clock")) == ["Party 1", "9:00 pm 12 moves left"]
  expect_scrapbook(first, [dancing_at_1, dancing_at_2], [])

  play_through(first, [:antic(:dance)])
  first.store(:local, "scrapbook", `{"entries": [[`)
  first.reload()
  expect first.texts(css("#clock")) == ["9:15 pm 11 moves left"]
  expect_scrapbook(first, [], [])
  dance_till_the_end(first)
  first.reload()
  expect_scrapbook(first, [dancing_at_1], [])
}

test "an evening that was finished under other rules isn't entered" {
  version = each("", `"version":1,`, `"version":3,`)
  set_time_limit(120s)
  saved = json.encode(Saved.of(2, finished(2, []).moves))
  tab = open_save(saved.replace(`"version":2,`, version))
  expect_scrapbook(tab, [], [])
}

test "an entry from other rules keeps its own judges and totals" {
  tab = open_save(`{"version":3,"number":2,"moves":["wink"]}`)
  entry =
    `[2,{"judges":["odile","bea","lou"],"total":27,"best_rival":19,"aims":["prize","supper"]}]`
  tab.store(:local, "scrapbook", `{"entries":[` + entry + `],"friends":["wendell","odile"]}`)
  dance_till_the_end(tab)
  expect_scrapbook(
    tab,
    ["Party 2 | Odile, Bea and Lou | 27 | 19 | the prize and supper"],
    ["Odile", "Wendell"],
  )
}

const refusal = "Parties are numbered 1 to 10,000."

test "a typed number starts that party, after asking if the evening has moves" {
  tab = open_tab("/")
  play_through(tab, [:antic(:dance)])
  saved = tab.stored(:local, "party")
  tab.click("Scrapbook")
  for typed in ["", "0", "10001", "2.5", "bear", ""] {
    go_to_party(tab, typed)
    expect tab.is_visible(refusal) and not tab.is_visible("Keep playing")
    expect tab.stored(:local, "party") == saved
  }

  go_to_party(tab, "4")
  tab.click("Keep playing")
  expect not tab.is_visible(refusal) and tab.stored(:local, "party") == saved
  expect tab.texts(css("#party, #clock")) == ["Party 1", "9:15 pm 11 moves left"]
  go_to_party(tab, "4")
  tab.click("Start the party")
  expect tab.texts(css("#party, #clock")) == ["Party 4", "9:00 pm 12 moves left"]
  expect tab.count(css(".drawer")) == 0

  tab.click("Scrapbook")
  tab.type("Party number", "10000")
  tab.press("enter")
  expect tab.texts(css("#party, #clock")) == ["Party 10,000", "9:00 pm 12 moves left"]
  expect_scrapbook(tab, [], [])
}

test "typing a party's number gives no answer to the guest behind the scrapbook" {
  tab = open_tab("/")
  tab.click("Talk to Bea")
  tab.click("Scrapbook")
  tab.press_in("Party number", "2")
  expect tab.value("Party number") == "2" and tab.stored(:local, "party") is none
}

test "an entry starts its party, and asks first only in the middle of an evening" {
  set_time_limit(120s)
  tab = open_ending(37, [])
  finish(tab, 2, [])
  tab.click("Scrapbook")
  tab.click("Play party 37")
  expect tab.texts(css("#party, #clock")) == ["Party 37", "9:00 pm 12 moves left"]

  // A move counts before its mingling, too.
  act(tab, "Dance", "Dance")
  tab.click("Scrapbook")
  tab.click("Play party 2")
  tab.click("Keep playing")
  expect tab.texts(css("#party, #clock")) == ["Party 37", "9:00 pm 11 moves left"]
  tab.click("Play party 2")
  tab.click("Start the party")
  expect tab.texts(css("#party, #clock")) == ["Party 2", "9:00 pm 12 moves left"]
}

test "a tab that has fallen behind doesn't start a party over an evening that it hasn't shown" {
  tab = open_tab("/")
  tab.click("Scrapbook")
  elsewhere = `{"version":2,"number":5,"moves":[{"antic":"dance"},"mingle"]}`
  tab.store(:local, "party", elsewhere, is_heard: false)
  go_to_party(tab, "4")
  expect tab.stored(:local, "party") == elsewhere and tab.texts(css("#party")) == ["Party 5"]
}

test "all 10,000 entries are saved, and only those in view are drawn, on a phone too" {
  width = each(1280, 720, 360)
  set_time_limit(120s)
  scrapbook = `{"entries":[` + entries_for_all_but(1) + `],"friends":["lou"]}`
  tab = open_save(`{"number":1}`, scrapbook: scrapbook)
  tab.resize(width, 740)
  finish(tab, 1, [])
  tab.click("Go to another party")
  tab.reload()
  tab.click("Scrapbook")
  expect shown_entries(tab)[0] == dancing_at_1 and shown_entries(tab).size < 60
  tab.scroll_by(css(".entries"), 0.0, 9_000_000.0)
  wait(1s)
  expect (shown_entries(tab).last() else "").starts_with("Party 10,000 | ")
  expect shown_entries(tab).size < 60
  expect not tab.overflows_horizontally(css("html, .drawer, .entries"))
  (button, list) = (tab.bounding_box("Play party 10,000"), tab.bounding_box(css(".entries")))
  expect button.x + button.width <= list.x + list.width
  tab.click("Play party 10,000")
  expect tab.texts(css("#party")) == ["Party 10,000"]
}
