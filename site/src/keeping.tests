// What's kept when storage is full, is damaged or loses its last writes.
import test_tabs { BrowserTab, css, open_tab, wait }
import ./helpers {
  befriending_lou, dance_till_the_end, expect_scrapbook, load_into, play_through, save,
}

with test_tabs

const lou_at_1 = "Party 1 | Odile, Pruitt and Bea | 19 | 22 | the welcome and a friend"
const dancing_at_2 = "Party 2 | Gary, Imani and Wendell | 12 | 22 | the welcome"

const the_copy = `{"kind":"bear_scrapbook","entries":[`
  + `[2,{"judges":["gary","imani","wendell"],"total":12,"best_rival":22,"aims":["welcome"]}]`
  + `],"friends":[]}`

fn is_warned(tab: BrowserTab) -> Bool {
  tab.has_text(css("body"), "Your changes couldn't be saved on this device.")
}

fn befriend_lou(tab: BrowserTab) {
  play_through(tab, befriending_lou)
  dance_till_the_end(tab)
}

test "a tab that couldn't store a copy shows another tab's friend, and later stores both" {
  set_time_limit(120s)
  first = open_tab("/")
  first.set_storage_full(true)
  _ = load_into(first, the_copy)
  expect is_warned(first)
  first.set_storage_full(false)
  second = open_tab("/")
  befriend_lou(second)
  wait(1s)
  expect_scrapbook(first, [lou_at_1, dancing_at_2], ["Lou"])
  phone = open_tab("/", browser: "phone")
  expect load_into(phone, save(first)) == "Loaded a copy with 2 entries and 1 friend."
  expect is_warned(first)

  _ = load_into(first, the_copy)
  for tab in [first, second] {
    expect not is_warned(tab)
    expect_scrapbook(tab, [lou_at_1, dancing_at_2], ["Lou"])
    tab.reload()
    expect_scrapbook(tab, [lou_at_1, dancing_at_2], ["Lou"])
  }
}

test "a tab that couldn't save a move catches up with another tab's evening, and saves its end" {
  set_time_limit(120s)
  first = open_tab("/")
  first.set_storage_full(true)
  play_through(first, [:antic(:dance)])
  expect is_warned(first)
  first.set_storage_full(false)
  second = open_tab("/")
  play_through(second, [:antic(:cake)])
  wait(1s)
  expect first.texts(css("#clock")) == ["9:15 pm 11 moves left"]
  expect first.texts(css("[data-aim=Supper] small")) == ["1 of 3 dishes"]
  dance_till_the_end(first)
  expect not is_warned(first)
  ending = first.texts(css(".panel"))
  for tab in [first, second] {
    tab.reload()
    expect tab.texts(css(".panel")) == ending
    expect_scrapbook(tab, ["Party 1 | Odile, Pruitt and Bea | 18 | 22 | the welcome"], [])
  }
}
