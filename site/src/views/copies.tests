import test_tabs { BrowserTab, css, open_blank_tab, open_tab, wait }
import ../helpers {
  befriending_lou, choose_a_copy, dance_till_the_end, dancing_at_2, dancing_at_3,
  entries_for_all_but, expect_scrapbook, finish, go_to_party, load_a_copy, lou_at_1, open_ending,
  open_save, play_through, save_a_copy, shown_entries, tie_at_2, two_entries, two_entries_stored,
}

with test_tabs

test "a copy can be saved once there's an entry, and leaves the ending and the scrapbook alone" {
  set_time_limit(120s)
  tab = open_tab("/")
  tab.click("Scrapbook")
  expect tab.is_disabled("Save a copy")
  tab.click("Close")
  play_through(tab, befriending_lou)
  dance_till_the_end(tab)
  tab.click("Go to another party")
  play_through(tab, [:answer(:gary, 0), :antic(:scratch)])
  dance_till_the_end(tab)
  (ending, stored) = (tab.screen(), tab.stored(:local, "scrapbook"))
  expect save_a_copy(tab) == two_entries
  expect tab.texts(css("#party")) == ["Party 2"] and tab.has_text(css(".outcomes"), "You tie on 22")
  expect tab.screen() == ending and tab.stored(:local, "scrapbook") == stored
  expect_scrapbook(tab, [lou_at_1, tie_at_2], ["Lou"])
}

test "a tab that has fallen behind saves the newest scrapbook, and never an empty one" {
  tab = open_tab("/")
  tab.store(:local, "scrapbook", two_entries_stored.replace("19", "17"))
  tab.store(:local, "scrapbook", two_entries_stored, is_heard: false)
  expect save_a_copy(tab) == two_entries

  tab.store(:local, "scrapbook", none, is_heard: false)
  tab.click("Scrapbook")
  tab.click("Save a copy")
  expect tab.downloads().size == 1 and tab.is_disabled("Save a copy")
}

const loaded_two = "Loaded a copy with 2 entries and 1 friend."
const refusal = "That isn't a copy of a scrapbook."

test "a loaded copy shows in every tab, outlasts a reload, and can be loaded twice running" {
  set_time_limit(120s)
  (first, second) = (open_tab("/"), open_tab("/"))
  second.click("Scrapbook")
  first.click("Scrapbook")
  expect first.is_enabled("Load a copy")
  expect choose_a_copy(first, two_entries) == loaded_two
  for tab in [first, second] {
    expect shown_entries(tab) == [lou_at_1, tie_at_2]
    tab.reload()
    expect_scrapbook(tab, [lou_at_1, tie_at_2], ["Lou"])
  }

  first.click("Scrapbook")
  for _ in 0..2 {
    expect choose_a_copy(first, two_entries) == loaded_two
    expect first.stored(:local, "scrapbook") == two_entries_stored
  }

  // The very same choice is heard again.
  first.store(:local, "scrapbook", none)
  first.type("Load a copy", "bear-scrapbook.json")
  wait(1s)
  expect shown_entries(first) == [lou_at_1, tie_at_2]
  first.click("Play party 2")
  expect first.texts(css("#party, #clock")) == ["Party 2", "9:00 pm 12 moves left"]
  first.click("Scrapbook")
  expect not first.is_visible(loaded_two)
}

test "loading leaves the evening alone, and a later copy has the old entries and the new" {
  set_time_limit(120s)
  tab = open_save(`{"number":3}`)
  play_through(tab, [:antic(:dance)])
  evening = tab.screen()
  expect load_a_copy(tab, two_entries) == loaded_two
  expect tab.texts(css("#party, #clock")) == ["Party 3", "9:15 pm 11 moves left"]
  expect tab.screen() == evening
  tab.click("Start over")
  tab.click("Start again")
  expect_scrapbook(tab, [lou_at_1, tie_at_2], ["Lou"])
  dance_till_the_end(tab)
  phone = open_tab("/", browser: "phone")
  expect load_a_copy(phone, save_a_copy(tab)) == "Loaded a copy with 3 entries and 1 friend."
  expect_scrapbook(phone, [lou_at_1, tie_at_2, dancing_at_3], ["Lou"])
}

test "a copy has nothing from an unfinished evening" {
  set_time_limit(120s)
  tab = open_ending(2, [])
  tab.click("Scrapbook")
  go_to_party(tab, "1")
  play_through(tab, befriending_lou)
  expect tab.texts(css("[data-aim=Friend] small")) == ["Lou"]
  phone = open_tab("/", browser: "phone")
  expect load_a_copy(phone, save_a_copy(tab)) == "Loaded a copy with 1 entry and 0 friends."
  expect_scrapbook(phone, [dancing_at_2], [])
  expect phone.texts(css("#party, #clock")) == ["Party 1", "9:00 pm 12 moves left"]
}

test "a file that isn't a whole copy is refused, and changes nothing" {
  set_time_limit(120s)
  picture: List<u8> = [0x89, 'P', 'N', 'G', 0x0d, 0x0a, 0x1a, 0x0a, 0, 0, 0, 0x0d, 0xff]
  tab = open_tab("/")
  tab.click("Scrapbook")
  expect choose_a_copy(tab, picture) == refusal
  for text in ["", "bear", `{}`, two_entries[..two_entries.size / 2]] {
    expect choose_a_copy(tab, text) == refusal
    expect tab.stored_keys(:local).is_empty() and tab.is_disabled("Save a copy")
  }

  expect choose_a_copy(tab, two_entries) == loaded_two and not tab.is_visible(refusal)
  expect shown_entries(tab) == [lou_at_1, tie_at_2]
  expect choose_a_copy(tab, two_entries.replace("19", "29").replace("prize", "pudding")) == refusal
  expect tab.stored(:local, "scrapbook") == two_entries_stored
}

test "an old copy takes away no friend and no better entry, even those that a tab has missed" {
  set_time_limit(120s)
  tab = open_ending(2, [])
  newer = `{"entries":[`
    + `[1,{"judges":["odile","pruitt","bea"],"total":23,"best_rival":22,"aims":["prize","supper"]}],`
    + `[2,{"judges":["gary","imani","wendell"],"total":12,"best_rival":22,"aims":["welcome"]}],`
    + `[3,{"judges":["odile","pruitt","lou"],"total":17,"best_rival":24,"aims":["friend"]}]`
    + `],"friends":["bea"]}`
  tab.store(:local, "scrapbook", newer, is_heard: false)
  expect load_a_copy(tab, two_entries) == loaded_two
  expect_scrapbook(
    tab,
    [
      "Party 1 | Odile, Pruitt and Bea | 23 | 22 | the prize and supper",
      tie_at_2,
      "Party 3 | Odile, Pruitt and Lou | 17 | 24 | a friend",
    ],
    ["Bea", "Lou"],
  )
  expect tab.has_text(css(".outcomes"), "You score 12 ")
  expect tab.has_text(css(".best"), "22 against 22")
}

test "two tabs load copies while a third ends an evening, and all three keep everything" {
  set_time_limit(120s)
  tabs = [open_tab("/"), open_tab("/"), open_tab("/")]
  tabs[0].add_file("a.json", "application/json", two_entries)
  tabs[1].add_file(
    "b.json",
    "application/json",
    two_entries.replace("[1,", "[4,").replace("lou", "bea"),
  )
  for tab in tabs[..2] { tab.click("Scrapbook") }
  tabs[0].type("Load a copy", "a.json")
  finish(tabs[2], 3, [])
  tabs[1].type("Load a copy", "b.json")
  wait(1s)
  for tab in tabs[..2] { tab.click("Close") }
  for tab in tabs {
    expect_scrapbook(
      tab,
      [lou_at_1, tie_at_2, dancing_at_3, lou_at_1.replace("Party 1", "Party 4")],
      ["Bea", "Lou"],
    )
  }
}

test "both buttons work by keyboard, and leave the guest behind the scrapbook waiting" {
  key = each("enter", "space")
  tab = open_tab("/")
  tab.click("Talk to Bea")
  evening = tab.screen()
  tab.press_in("Scrapbook", key)
  expect choose_a_copy(tab, two_entries) == loaded_two
  tab.press_in("Go", "tab")
  expect tab.is_focused("Save a copy")
  tab.press(key)
  expect tab.downloads().map(file => file.text()) == [two_entries]
  tab.press("tab")
  expect tab.is_focused("Load a copy")

  // This opens the file chooser, where nothing is chosen.
  tab.press(key)
  wait(1s)
  expect tab.is_visible(loaded_two) and tab.stored(:local, "scrapbook") == two_entries_stored
  tab.press("1")
  tab.press("escape")
  expect tab.screen() == evening and tab.stored(:local, "party") is none
}

fn open_phone(browser: Str, scrapbook: Str?) -> BrowserTab {
  phone = open_blank_tab(browser: browser)
  phone.add_touch_screen()
  phone.resize(360, 740)
  phone.store(:local, "scrapbook", scrapbook)
  phone.visit("/")
  phone.tap("Scrapbook")
  wait(1s)
  phone
}

test "all 10,000 entries and seven friends go from one phone to another" {
  set_time_limit(120s)
  from_other_rules =
    `[2,{"judges":["odile","bea","lou"],"total":27,"best_rival":19,"aims":["prize"]}]`
  scrapbook = `{"entries":[`
    + from_other_rules
    + ","
    + entries_for_all_but(2)
    + `],"friends":["wendell","odile","pruitt","bea","gary","imani","lou"]}`
  old_phone = open_phone("old", scrapbook)
  old_phone.tap("Save a copy")
  [file] = old_phone.downloads() else panic("there should be one download")

  phone = open_phone("new", none)
  expect choose_a_copy(phone, file.body) == "Loaded a copy with 10,000 entries and 7 friends."
  expect phone.stored(:local, "scrapbook") == scrapbook
  expect phone.texts(css("#friend-count")) == ["7 of 7 friends"]
  expect shown_entries(phone)[1] == "Party 2 | Odile, Bea and Lou | 27 | 19 | the prize"
  phone.scroll_by(css(".entries"), 0.0, 9_000_000.0)
  wait(1s)
  expect (shown_entries(phone).last() else "").starts_with("Party 10,000 | ")
  expect not phone.overflows_horizontally(css("html, .drawer, .drawer .row, .entries"))
  for target in ["Save a copy", "Load a copy", css("#copy-report")] {
    box = phone.bounding_box(target)
    expect box.x >= 0.0 and box.x + box.width <= 360.0
  }
}

test "the help mentions both buttons" {
  tab = open_tab("/")
  tab.click("How to play")
  expect tab.has_text(css(".drawer"), "Save a copy downloads it as a file, and Load a copy brings")
}
