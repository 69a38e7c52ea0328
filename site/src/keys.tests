import test_tabs { css, open_tab, role }
import ./helpers { go_to_party, play_through }

with test_tabs

test "a turn can be played from the keyboard" {
  tab = open_tab("/")
  tab.press_in("Talk to Odile", "enter")
  tab.press("2")
  expect tab.is_visible("A film, for eleven seconds. I did my own stunt.")
  tab.press("2")
  expect tab.is_focused("Mingle on") and tab.texts(css("#clock")) == ["9:00 pm 11 moves left"]
  tab.press("enter")
  expect tab.is_visible("9:15 pm. The party shuffles.")
}

test "each number gives the answer in that position" {
  position = each(0..3)
  tab = open_tab("/")
  tab.click("Talk to Gary")
  words = tab.texts(css(".choice .words"))[position]
  tab.press("{position + 1}")
  expect tab.texts(css(".speech.yours")) == [words]
}

test "the numbers follow the dishes that are left" {
  tab = open_tab("/")
  for _ in 0..2 {
    tab.click("Eat")
    tab.press("1")
  }

  expect tab.count(css("[data-dish]")) == 1 and tab.count(css("[data-dish=trifle]")) == 1
  tab.click("Eat")
  tab.press("2")
  expect tab.texts(css("#clock")) == ["9:30 pm 10 moves left"]
}

test "stepping away costs nothing, and gives the focus back" {
  tab = open_tab("/")
  tab.click("Talk to Bea")
  tab.press("escape")
  expect tab.is_focused("Talk to Bea") and tab.count(css(".choice")) == 0
  expect tab.texts(css("#clock")) == ["9:00 pm 12 moves left"]
}

test "no answer is given while a drawer is open" {
  tab = open_tab("/")
  tab.click("Talk to Bea")
  tab.press("?")
  expect tab.is_visible(role(:dialog, "How to play"))
  tab.press("1")
  tab.press("escape")
  expect not tab.is_visible(role(:dialog, "How to play")) and tab.count(css(".choice")) == 3
}

test "L opens the life story, and neither it nor a declined fresh start disturbs the evening" {
  tab = open_tab("/")
  play_through(tab, [:antic(:dance)])
  tab.click("Talk to Gary")
  tab.press("l")
  expect tab.is_visible(role(:dialog, "Your life story"))
  tab.press("1")
  tab.press("escape")
  expect not tab.is_visible(role(:dialog, "Your life story"))
  expect tab.texts(css(".panel h2"))[0].starts_with("Gary") and tab.count(css(".choice")) == 3

  tab.click("Start over")
  expect tab.is_visible("Everyone will forget you.")
  tab.click("Keep playing")
  tab.click("Scrapbook")
  go_to_party(tab, "3")
  expect tab.is_visible("This evening isn’t over, so it won’t go in your scrapbook.")
  tab.click("Keep playing")
  expect tab.texts(css("#party, #clock")) == ["Party 1", "9:15 pm 11 moves left"]
}
