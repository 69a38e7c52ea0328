import test_tabs { css, open_tab }
import ../helpers { dance_till_the_end, play_through }

with test_tabs

test "a guest who has run out of questions makes small talk, and can still be whispered to" {
  tab = open_tab("/")
  play_through(tab, [:answer(:gary, 2), :answer(:gary, 1), :answer(:gary, 1)])
  tab.click("Talk to Gary")
  expect tab.texts(css(".speech"))
    == ["We should get a picture later. People won’t know who’s who."]
  expect tab.count(css(".choice")) == 0 and tab.is_enabled(css(".confession"))
}

test "a frightened guest who has run out of questions pleads, and later tells the true story" {
  set_time_limit(120s)
  tab = open_tab("/")
  play_through(tab, [:answer(:gary, 2), :answer(:gary, 2), :answer(:gary, 2)])
  tab.click("Talk to Gary")
  expect tab.texts(css(".tag")) == ["Frightened"]
  expect tab.texts(css(".speech")) == ["Please don’t eat me."]
  dance_till_the_end(tab)
  expect tab.texts(css("#clock")) == ["Midnight"]
  expect tab.texts(css(".outcomes p"))[1..3] == [
    "You’re invited back. Gary will tell the true story for years, and nobody will believe it.",
    "You never got to the buffet, which was the whole idea.",
  ]
}

test "a frightened guest asks their next question in a very small voice" {
  tab = open_tab("/")
  small_voice = "Odile keeps talking, in a very small voice."
  tab.click("Talk to Odile")
  expect not tab.is_visible(small_voice)
  play_through(tab, [:answer(:odile, 0)])
  tab.click("Talk to Odile")
  expect tab.is_visible(small_voice)
  expect tab.texts(css(".speech")) == ["And how does one prepare for a role like this?"]
}
