import random
import test_tabs { css, open_tab }
import ../helpers {
  confess, open_save, perfect_evening, play_through, scorecard, tied_evening, undone_by_gossip,
  won_in_absence,
}
import ../rules/party { Move }
import ../rules/wording { joined }

with test_tabs

test "a perfect evening ends with the prize, a welcome, supper and a friend" {
  tab = open_tab("/")
  play_through(tab, perfect_evening)
  expect tab.texts(css("h2")) == ["Best Costume goes to Bear"]

  // The judges' shares are 64 of 75, 60 of 71 and 44 of 55.
  expect tab.texts(css(".placard")) == ["9", "8", "8"]
  expect scorecard(tab) == [
    "Bear, as is 9 8 8 25",
    "Lou, as a lobster 7 7 8 22",
    "Wendell, as a lighthouse 6 8 6 20",
    "Imani, as Goldilocks 6 5 7 18",
    "Gary, as a bear 2 5 1 8",
  ]
  expect tab.texts(css(".outcomes p"))[0].starts_with("You win with 25 points, and without")
  expect tab.count(css(".achieved")) == 4 and tab.count(css(".friend")) == 1
  expect tab.count(css(".rosette")) == 1 and tab.count(css(".rival")) == 0
  expect tab.texts(css("#clock")) == ["Midnight"]
}

test "each judge has the same score on their paddle, their placard and the scorecard" {
  tab = open_tab("/")

  // Bea hears of the film from Odile. Whispering to Lou, who never gossips, passes the time.
  play_through(tab, [:answer(:odile, 1), :answer(:pruitt, 0)])
  play_through(tab, List.filled(9, Move.confess(:lou)))
  confess(tab, "Odile")

  // The shares are 22 of 33, 5 of 21 and 11 of 22, so no two scores are alike.
  expect tab.texts(css(".paddles small")) == ["Odile", "Pruitt", "Bea"]
  expect tab.texts(css(".paddle")) == ["7", "2", "5"]
  tab.click("Hear the results")
  expect tab.texts(css(".placard")) == ["7", "2", "5"]
  expect ["odile", "pruitt", "bea"].flat_map(
    judge => tab.texts(css("[data-guest={judge}] ~ .placard"))
  ) == ["7", "2", "5"]
  expect tab.texts(css("th")) == ["Entrant", "Odile", "Pruitt", "Bea", "Total"]
  expect scorecard(tab).has("Bear, as is 7 2 5 14")

  // That loses, so the one rosette is Lou's.
  expect tab.count(css(".rosette")) == 1
  expect tab.count(css(".rival:has([data-guest=lou]) .rosette")) == 1
}

test "a tie on the displayed scores is shared" {
  tab = open_tab("/")
  play_through(tab, tied_evening)
  expect tab.texts(css("h2")) == ["Best Costume goes to Bear and Lou"]
  expect tab.texts(css("tbody td:last-child")) == ["22", "22", "20", "18", "8"]
  expect tab.texts(css(".achieved h3")) == ["The prize", "Your welcome"]
  expect tab.texts(css(".outcomes p"))[0].starts_with("You tie on 22 points.")
  expect tab.is_visible("You had 2 of the 3 dishes, and will dream of the rest all winter.")
  expect tab.is_visible("One guest could have borne the truth. It was Lou.")
  expect tab.count(css(".rosette")) == 1 and tab.count(css(".rival")) == 1
  tab.click("Try this one again")
  expect tab.texts(css(".guest.library .name")) == ["Bea", "Imani"]
}

test "the prize follows the scores even if the bear is thrown out" {
  tab = open_tab("/")
  play_through(tab, won_in_absence)
  expect tab.texts(css("h2")) == ["Best Costume goes to Bear"]
  expect scorecard(tab)[0] == "Bear, as is 8 8 7 23"
  expect tab.texts(css(".achieved h3")) == ["The prize"]
  expect tab.texts(css(".outcomes p"))[0].starts_with("You win with 23 points, in your absence.")
  expect tab.count(css(".beacon")) == 1
  expect tab.texts(css(".rumor")) == [
    "Gary tells everyone in the ballroom that you grow your own fur.",
    "Wendell tells everyone in the library that you grow your own fur.",
  ]
}

test "gossip that ends the evening is shown, and another party starts afresh" {
  tab = open_tab("/")
  play_through(tab, undone_by_gossip)
  expect tab.texts(css("h2")) == ["Best Costume goes to Lou"]
  expect tab.is_visible(
    "You score 11 to the lobster’s 22. Odile felt that a costume should involve a costume."
  )
  expect tab.count(css(".achieved")) == 0 and tab.is_visible("The last straw")
  tab.click("Go to another party")
  expect tab.texts(css("#clock")) == ["9:00 pm 12 moves left"]
  expect tab.texts(css(".guest.library .name")) == ["Pruitt", "Gary", "Wendell"]
  expect tab.count(css("[data-dish]")) == 3
}

test "at other parties, the prize goes to the highest total on the scorecard" {
  number = each(2..=9)
  var rng = random.new(number)
  set_time_limit(120s)
  tab = open_save("\{\"number\": {number}}")
  while tab.count(css(".house")) == 1 {
    tab.click("Talk to {Guest.all[rng.below(7)].called}")
    if tab.count(css(".choice")) == 0 { tab.click("Dance") }
    tab.click(css(".choice:nth-child({1 + rng.below(tab.count(css(".choice")))})"))
    tab.click(css(".panel .primary"))
  }

  var totals = List<(Text, Int)>()
  for row in tab.texts(css("tbody td")).chunks(5) {
    scores = row[1..].map(cell => cell.to_int() else panic("a score isn't a whole number"))
    expect scores[..3].sum() == scores[3]
    totals.push((row[0].cut(',').0, scores[3]))
  }

  best = totals.filter(entry => totals.all(other => other.1 <= entry.1)).map(entry => entry.0)
  expect totals.size == 5
  expect tab.texts(css("h2")) == ["Best Costume goes to {joined(best)}"]
}
