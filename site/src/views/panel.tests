import test_tabs { BrowserTab, css, open_blank_tab }
import ../helpers { act }

with test_tabs

fn open_window(width: Int, height: Int) -> BrowserTab {
  tab = open_blank_tab()
  tab.resize(width, height)
  tab.visit("/")
  tab
}

// Whether all that lies between these heights is in the window. Scrolling is by whole pixels.
fn fits(top: F64, bottom: F64, height: Int) -> Bool { top > -1.0 and bottom < F64(height) + 1.0 }

// A wide window's panel scrolls by itself, so it can hide what's inside the window.
fn shows(tab: BrowserTab, height: Int, target: Str) -> Bool {
  (box, panel) = (tab.bounding_box(target), tab.bounding_box(css(".panel")))
  fits(box.y, box.y + box.height, height)
    and box.y >= panel.y
    and box.y + box.height < panel.y + panel.height + 1.0
}

const garys_question = "Oh no. Another bear. Where’d you get yours?"

test "Gary's question and the buffet's first dish open on the screen, and so does the way back" {
  (width, height) = each(
    (844, 390),
    (568, 320),
    (932, 430),
    (950, 700),
    (683, 650),
    (320, 568),
    (390, 664),
    (1280, 800),
  )
  set_time_limit(120s)
  tab = open_window(width, height)
  tab.tap("Talk to Gary")
  expect shows(tab, height, css(".panel h2", showing: "Gary"))
  expect shows(tab, height, css(".speech", text: garys_question))
  tab.tap("Step away")
  gary = tab.bounding_box("Talk to Gary")
  expect fits(gary.y, gary.y + gary.height, height)
  tab.tap("Eat")
  expect shows(tab, height, css(".panel h2", text: "Dining room"))
  expect shows(tab, height, css(".choice", showing: "Eat the salmon"))
}

test "on a phone held sideways, a rumor and its fright are on the screen with the question" {
  tab = open_window(844, 390)
  act(tab, "Scratch", "Scratch your back on the bookcase")
  tab.tap("Talk to Gary")
  for words in [
    "Imani tells everyone in the ballroom that you scratch your back on things.",
    "Wendell is now scared.",
    garys_question,
  ] {
    expect shows(tab, 390, css(".panel p", text: words))
  }
}

test "a long reaction opens at its first line, and Enter still mingles on" {
  tab = open_window(568, 320)
  act(tab, "Scratch", "Scratch your back on the bookcase")
  tab.tap("Mingle on")
  tab.tap("Talk to Gary")
  tab.click(css(".choice:nth-child(3)"))
  expect shows(tab, 320, css("#reaction > :first-child"))
  tab.press("enter")
  expect tab.is_visible("9:30 pm. The party shuffles.")
}
