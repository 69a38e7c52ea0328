import test_tabs { BrowserTab, css, open_tab }
import ../helpers { befriending_lou, dance_till_the_end, expect_scrapbook, play_through }

with test_tabs

const lou_at_1 = "Party 1 | Odile, Pruitt and Bea | 19 | 22 | the welcome and a friend"
const tie_at_2 = "Party 2 | Gary, Imani and Wendell | 22 | 22 | the prize and the welcome"

// This is what the first test saves.
const two_entries = `{"kind":"bear_scrapbook","entries":[`
  + `[1,{"judges":["odile","pruitt","bea"],"total":19,"best_rival":22,"aims":["welcome","friend"]}],`
  + `[2,{"judges":["gary","imani","wendell"],"total":22,"best_rival":22,"aims":["prize","welcome"]}]`
  + `],"friends":["lou"]}`

// Saves a copy, and gives the text of the one file that that downloads.
fn save(tab: BrowserTab) -> Text {
  (earlier, evening) = (tab.downloads().size, tab.stored(:local, "party"))
  tab.click("Scrapbook")
  tab.click("Save a copy")
  tab.click("Close")
  files = tab.downloads()
  expect files[earlier..].map(file => file.name) == ["bear-scrapbook.json"]
  expect tab.stored(:local, "party") == evening
  files[earlier].text()
}

test "a copy can be saved once there's an entry, and leaves the ending and the scrapbook alone" {
  set_time_limit(120s)
  tab = open_tab("/")
  tab.click("Scrapbook")
  expect tab.is_disabled("Save a copy")
  tab.click("Close")
  play_through(tab, befriending_lou)
  dance_till_the_end(tab)
  tab.click("Go to another party")
  play_through(tab, [:answer(:gary, 0), :antic(:scratch)])
  dance_till_the_end(tab)
  (ending, stored) = (tab.screen(), tab.stored(:local, "scrapbook"))
  expect save(tab) == two_entries
  expect tab.texts(css("#party")) == ["Party 2"] and tab.has_text(css(".outcomes"), "You tie on 22")
  expect tab.screen() == ending and tab.stored(:local, "scrapbook") == stored
  expect_scrapbook(tab, [lou_at_1, tie_at_2], ["Lou"])
}

const two_entries_stored = two_entries.replace(`"kind":"bear_scrapbook",`, "")

test "a tab that has fallen behind saves the newest scrapbook, and never an empty one" {
  tab = open_tab("/")
  tab.store(:local, "scrapbook", two_entries_stored.replace("19", "17"))
  tab.store(:local, "scrapbook", two_entries_stored, is_heard: false)
  expect save(tab) == two_entries

  tab.store(:local, "scrapbook", none, is_heard: false)
  tab.click("Scrapbook")
  tab.click("Save a copy")
  expect tab.downloads().size == 1 and tab.is_disabled("Save a copy")
}

test "a copy has an entry that the browser had no room to store" {
  set_time_limit(120s)
  tab = open_tab("/")
  tab.store(:local, "scrapbook", two_entries_stored.replace("19", "17"))
  tab.set_storage_full(true)
  play_through(tab, befriending_lou)
  dance_till_the_end(tab)
  expect save(tab) == two_entries
}
