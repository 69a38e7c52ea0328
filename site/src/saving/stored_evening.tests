// What a save opens, whether it's from these rules, from others or damaged.
import json
import test_tabs { css, open_tab }
import ../helpers { expect_fresh_party, film, open_save, play_through, saved_number, say }

with test_tabs

test "a reload comes back to the same moment, and counts nothing again" {
  tab = open_tab("/")
  say(tab, "Odile", film)
  tab.reload()
  expect tab.is_visible(film) and tab.texts(css(".paddle")) == ["5", "3", "3"]
  expect tab.count(css(".player.balcony")) == 1
  tab.click("Mingle on")
  tab.reload()
  expect tab.texts(css("#clock")) == ["9:15 pm 11 moves left"]
}

test "five turns that were saved under version 2 still give the same scores" {
  moves = `{"antic":"trifle"},"mingle",{"answer":["lou",0]},"mingle",{"confess":"lou"},"mingle",`
    + `{"answer":["gary",0]},"mingle",{"antic":"salmon"},"mingle"`
  tab = open_save(`{"version":2,"number":1,"moves":[` + moves + `]}`)
  expect tab.texts(css(".paddle")) == ["7", "7", "7"]
  expect tab.texts(css("[data-aim] small")) == ["Nobody’s scared", "2 of 3 dishes", "Lou"]
  expect tab.texts(css("#clock")) == ["10:15 pm 7 moves left"]
}

test "a saved move that isn't allowed is skipped, and the later ones count" {
  moves = `{"antic":"cake"},"mingle",{"antic":"cake"},"mingle",{"antic":"dance"},"mingle"`
  tab = open_save(`{"version":2,"number":1,"moves":[` + moves + `]}`)
  expect tab.texts(css("#clock")) == ["9:30 pm 10 moves left"]
  expect tab.is_visible("1 of 3 dishes") and tab.texts(css(".paddle")) == ["5", "6", "3"]
  play_through(tab, [:antic(:roar)])
  expect tab.texts(css("#clock")) == ["9:45 pm 9 moves left"]
}

test "a damaged save starts the first party" {
  tab = open_save(`{"moves": [7`)
  expect tab.is_visible("You are a bear.")
  say(tab, "Odile", film)
  tab.reload()
  expect tab.is_visible(film)
}

test "a save at a party that doesn't exist starts the first party" {
  missing = each(0, -1, 10_001, Int.max_value())
  tab = open_save(
    json.fill(`{"version":2,"number":?,"moves":[{"antic":"dance"},"mingle"]}`, missing)
  )
  expect_fresh_party(tab, 1)
  play_through(tab, [:antic(:roar)])
  expect saved_number(tab) == 1 and tab.texts(css("#clock")) == ["9:15 pm 11 moves left"]
}

const notice = "The party has changed since your last visit, so the evening starts again."

// These are the moves that befriend Lou, kept as the text that browsers have saved.
const three_saved_turns =
  `[{"antic":"trifle"},"mingle",{"answer":["lou",0]},"mingle",{"confess":"lou"},"mingle"]`

test "a save of version 2 is replayed" {
  tab = open_save(`{"version":2,"number":1,"moves":` + three_saved_turns + `}`)
  expect tab.texts(css("#clock")) == ["9:45 pm 9 moves left"]
  expect tab.texts(css(".paddle")) == ["6", "6", "5"]
  expect tab.texts(css("[data-aim=Friend] small")) == ["Lou"] and not tab.is_visible(notice)
}

test "a save from other rules starts again with a notice, and is kept until the first move" {
  version = each(0, 1, 3)
  moves = each(three_saved_turns, `[{"antic":"juggle"}, {"wink":{"at":"denise"}}]`)
  saved = `{"version": ` + "{version}" + `, "hat": true, "number": 7, "moves": ` + moves + `}`
  tab = open_save(saved)
  expect_fresh_party(tab, 7)
  expect tab.texts(css(".paddle")) == ["3", "3", "3"] and tab.is_visible(notice)
  tab.reload()
  expect tab.is_visible(notice)
  for target in ["Talk to Gary", "Step away", "Dance"] {
    tab.click(target)
    expect tab.is_visible(notice) and tab.stored(:local, "party") == saved
  }

  tab.click(css(".choice"))
  expect not tab.is_visible(notice)
  expect tab.stored(:local, "party") == `{"version":2,"number":7,"moves":[{"antic":"dance"}]}`
  tab.reload()
  expect tab.texts(css("#clock")) == ["9:00 pm 11 moves left"] and not tab.is_visible(notice)
}

test "a finished evening of version 1, or with no version, starts again under the new judges" {
  version = each("", `"version":1,`)
  moves = List.filled(12, Text(`{"antic":"dance"},"mingle"`)).join(",")
  tab = open_save(`{` + version + `"number":2,"moves":[` + moves + `]}`)
  expect_fresh_party(tab, 2)
  expect tab.is_visible(notice) and tab.texts(css(".paddles small")) == ["Gary", "Imani", "Wendell"]
}

test "a save from other rules has no notice if it had no moves, or is damaged" {
  (saved, opened) = each(
    (`{"version":3,"number":7,"moves":[]}`, 7),
    (`{"version":3,"number":7}`, 7),
    (`{"version":3,"number":10001,"moves":[{"antic":"dance"}]}`, 1),
    (`{"version":"two","number":7,"moves":[{"antic":"dance"}]}`, 1),
  )
  tab = open_save(saved)
  expect_fresh_party(tab, opened)
  expect not tab.is_visible(notice)
}

test "a tab that missed a move under other rules leaves their save alone" {
  shown = each(`{"number":7}`, `{"version":3,"number":7,"moves":["wink"]}`)
  tab = open_save(shown)
  tab.click("Dance")
  elsewhere = `{"version": 3, "hat": true, "number": 7, "moves": ["wink", "bow"]}`
  tab.store(:local, "party", elsewhere, is_heard: false)
  tab.click(css(".choice"))
  expect tab.stored(:local, "party") == elsewhere and tab.is_visible(notice)
  expect_fresh_party(tab, 7)
}
