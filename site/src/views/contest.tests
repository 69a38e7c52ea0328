import json
import test_tabs { BrowserTab, css, open_tab }
import ../helpers { dance_till_the_end, finished, open_ending, open_save, play_through, scorecard }
import ../rules/guests { Guest }
import ../rules/saves { Saved }

with test_tabs

fn on_stage(tab: BrowserTab) -> List<Guest> {
  Guest.all.filter(guest => tab.count(css(".rival [data-guest={guest.name}]")) == 1)
}

test "Lou wins party 1, and the next party has other judges and other rivals" {
  tab = open_tab("/")
  expect tab.texts(css(".contest"))
    == ["Tonight’s judges are Odile, Pruitt and Bea. The one to beat is Lou, with 22."]
  dance_till_the_end(tab)
  expect tab.texts(css("h2")) == ["Best Costume goes to Lou"]
  expect tab.texts(css(".placard")) == ["6", "5", "5"]
  expect tab.texts(css("tbody td:last-child")) == ["22", "20", "18", "16", "8"]

  tab.click("Go to another party")
  expect tab.texts(css(".contest")) == [
    "Tonight’s judges are Gary, Imani and Wendell. The ones to beat are Odile and Lou, with 22.",
  ]
  expect tab.has_text(css(".aims"), "You need 23 from the three judges")
  expect tab.texts(css(".paddle")) == ["3", "3", "3"]
  expect tab.texts(css("#total")) == ["9 23 to win"]
  expect tab.texts(css(".name.judge")) == ["Gary", "Imani", "Wendell"]
  for guest in Guest.all {
    tab.click("Talk to {guest.called}")
    expect tab.texts(css(".tag")).has("Judge") == (guest is :gary | :imani | :wendell)
  }
}

test "the bear can share the prize with two rivals" {
  tab = open_save(`{"number":2}`)
  play_through(tab, [:answer(:gary, 0)])
  expect tab.texts(css(".paddle")) == ["7", "3", "6"]
  play_through(tab, [:antic(:scratch)])
  dance_till_the_end(tab)
  expect tab.texts(css("h2")) == ["Best Costume goes to Bear, Odile and Lou"]
  expect ["gary", "imani", "wendell"].flat_map(
    judge => tab.texts(css("[data-guest={judge}] ~ .placard"))
  ) == ["7", "7", "8"]
  expect tab.texts(css("th")) == ["Entrant", "Gary", "Imani", "Wendell", "Total"]
  expect scorecard(tab) == [
    "Bear, as is 7 7 8 22",
    "Odile, as a queen 8 7 7 22",
    "Lou, as a lobster 8 7 7 22",
    "Pruitt, as a vampire 7 8 6 21",
    "Bea, as a bee 7 4 6 17",
  ]
  expect tab.texts(css(".outcomes p"))[0]
    == "You tie on 22 points. There is one ribbon, and the queen and the lobster let you have it."
  expect on_stage(tab) == [:odile, :lou] and tab.count(css(".rosette")) == 1
}

test "two rivals share the prize, side by side on the stage" {
  tab = open_ending(2, [])
  expect tab.texts(css(".placard")) == ["3", "4", "5"]
  expect tab.texts(css("h2")) == ["Best Costume goes to Odile and Lou"]
  expect tab.has_text(css(".outcomes"), "You score 12 to the queen’s and the lobster’s 22.")
  expect on_stage(tab) == [:odile, :lou] and tab.count(css(".rival .rosette")) == 2
  figures = tab.bounding_boxes(css(".rival [data-guest]"))
  expect not figures[0].overlaps(figures[1])
}

test "a friend has room on the stage beside two winning rivals" {
  tab = open_ending(72, [:answer(:bea, 1), :confess(:bea)])
  expect on_stage(tab) == [:odile, :lou] and tab.count(css(".friend [data-guest=bea]")) == 1
  stage = tab.bounding_box(css(".ceremony"))
  figures = tab.bounding_boxes(css(".friend [data-guest], .rival [data-guest]"))
  for at, figure in figures {
    expect figure.x >= stage.x and not figures[..at].any(other => other.overlaps(figure))
  }
}

test "a tab that goes straight from one party's ending to another's changes its judges" {
  tab = open_ending(2, [])
  tab.store(:local, "party", json.encode(Saved.of(3, finished(3, []).moves)))
  expect tab.texts(css("th")) == ["Entrant", "Odile", "Pruitt", "Lou", "Total"]
  expect tab.texts(css(".placard")) == ["6", "5", "6"] and on_stage(tab) == [:bea]
  expect scorecard(tab).has("Bear, as is 6 5 6 17")
}

test "party 3 needs 25, and Bea wins it" {
  tab = open_save(`{"number":3}`)
  expect tab.texts(css("#total")) == ["9 25 to win"]
  expect tab.has_text(css(".aims"), "You need 25 from the three judges")
  dance_till_the_end(tab)
  expect tab.texts(css(".placard")) == ["6", "5", "6"]
  expect tab.texts(css("h2")) == ["Best Costume goes to Bea"] and on_stage(tab) == [:bea]
  expect scorecard(tab)[0] == "Bea, as a bee 9 8 7 24"
}

test "Gary wins party 4, where the lobster is a judge" {
  tab = open_ending(4, [])
  expect tab.texts(css(".placard")) == ["4", "6", "5"]
  expect tab.texts(css("h2")) == ["Best Costume goes to Gary"] and on_stage(tab) == [:gary]
  expect tab.has_text(css(".outcomes"), "You score 15 to the other bear’s 23.")
  tab.click("How to play")
  expect tab.texts(css(".drawer .contest"))
    == ["Tonight’s judges are Imani, Lou and Wendell. The one to beat is Gary, with 23."]
  expect not tab.has_text(css("body"), "lobster")
}

test "the judges with the longest names fit a phone, on the paddles and on the scorecard" {
  tab = open_save(`{"number":9}`)
  tab.resize(360, 740)
  expect tab.texts(css(".paddles small")) == ["Odile", "Pruitt", "Wendell"]
  expect not tab.overflows_horizontally(css("html"))
  dance_till_the_end(tab)
  expect not tab.overflows_horizontally(css("html, .scorecard, .scorecard *:has(table)"))
}
