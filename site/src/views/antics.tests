import test_tabs { css, open_tab }
import ../helpers { dance_till_the_end, play_through }

with test_tabs

test "an empty buffet offers no move, and the ending lists all three dishes" {
  set_time_limit(120s)
  tab = open_tab("/")
  play_through(tab, [:antic(:trifle), :antic(:salmon), :antic(:cake)])
  tab.click("Eat")
  tab.press("1")
  expect tab.texts(css(".narration"))
    == ["There’s nothing left but the garnish. You have been thorough."]
  expect tab.texts(css("#clock")) == ["9:45 pm 9 moves left"]
  dance_till_the_end(tab)
  expect tab.texts(css("#clock")) == ["Midnight"]
    and tab.has_text(css(".outcomes"), "You score 18 ")
  expect tab.is_visible("Salmon, cake and trifle. That should see you through to March.")
}
