// Where the page is scrolled to when an evening ends.
import test_tabs { BrowserTab, css, wait }
import ./helpers {
  dance_till_the_end, fits, make_move, open_window, play_through, shows, undone_by_gossip, walk_up,
}

with test_tabs

const lou_wins = "Best Costume goes to Lou"

fn is_on_screen(tab: BrowserTab, height: Int, target: Str) -> Bool {
  box = tab.bounding_box(target)
  fits(box.y, box.y + box.height, height)
}

test "after dancing all evening, the prize-giving and its winner are on the screen" {
  (width, height) = each(
    (390, 664),
    (375, 553),
    (360, 640),
    (320, 568),
    (320, 320),
    (568, 320),
    (683, 650),
    (950, 700),
    (1280, 480),
    (1280, 800),
  )
  set_time_limit(120s)
  tab = open_window(width, height)
  dance_till_the_end(tab)
  expect tab.texts(css(".placard")) == ["6", "5", "5"]
  expect is_on_screen(tab, height, css(".ceremony"))
  expect shows(tab, height, css("h2", text: lou_wins))
}

test "a window that's too short for the picture as well shows the winner, with the focus" {
  set_time_limit(120s)
  tab = open_window(844, 390)
  dance_till_the_end(tab)
  expect shows(tab, 390, css("h2", text: lou_wins)) and tab.is_focused(css("h2", text: lou_wins))
}

// Plays up to the reaction whose gossip will bring the ranger.
fn frighten_the_guests(tab: BrowserTab) {
  play_through(tab, undone_by_gossip[..2])
  walk_up(tab, undone_by_gossip[2])
  make_move(tab, undone_by_gossip[2])
  wait(1s)  // A press that came any sooner could be taken for half of a double press.
}

test "the ranger's truck and the winner are on the screen, after mingling or walking up to Gary" {
  (width, height) = each((390, 664), (950, 700))
  last_press = each("Mingle on", "Talk to Gary")
  set_time_limit(120s)
  tab = open_window(width, height)
  frighten_the_guests(tab)
  tab.tap(last_press)
  expect is_on_screen(tab, height, css(".ceremony:has(.beacon)"))
  expect shows(tab, height, css("h2", text: lou_wins))
}
