import random
import test_tabs { css, open_blank_tab, open_tab, wait }
import ./helpers {
  act, confess, perfect_evening, play_through, say, tied_evening, undone_by_gossip, won_in_absence,
}
import ./rules/guests { Guest }

test "the guests stand in their rooms, and take the bear for a neighbor" with test_tabs {
  tab = open_tab("/")
  expect tab.texts(css(".guest.library .name")) == ["Bea", "Imani"]
  expect tab.texts(css(".guest.balcony .name")) == ["Odile", "Lou"]
  expect tab.texts(css(".name.judge")) == ["Odile", "Pruitt", "Bea"]
  expect tab.count(css(".bubble", text: "Neighbor?")) == 7
}

test "a guest asks a question, and the lie is shown but can't be chosen" with test_tabs {
  tab = open_tab("/")
  tab.click("Talk to Bea")
  expect tab.texts(css(".speech")) == ["I can’t find a single seam. Who made this?"]
  expect tab.texts(css(".lie s")) == ["“It’s a rental.”"]
  expect tab.texts(css(".choice .words")) == [
    "My mother, originally. She looked just the same.",
    "I grew the fur myself.",
    "It’s been coming along for nine years now.",
  ]
  expect tab.texts(css(".leanings")) == ["Soft spot for homes, sharp eye for fur"]
  expect tab.is_visible("Imani will hear too.") and tab.count(css(".player.library")) == 1
  tab.click("Step away")
  tab.click("Talk to Gary")
  expect tab.is_visible("Nobody else will hear.")
}

test "an answer moves the theories of those who hear it" with test_tabs {
  tab = open_tab("/")
  say(tab, "Odile", "A film, for eleven seconds. I did my own stunt.")
  expect tab.is_visible("Eleven seconds, and I’m sure you stole the picture.")
  expect tab.texts(css(".gain")) == ["Actor +5", "Bear +2", "Actor +5", "Chef +4", "Bear +1"]
  expect tab.texts(css(".guest.balcony .bubble")) == ["Actor?", "Actor?"]
  expect tab.count(css(".bubble", text: "Neighbor?")) == 5
  tab.click("Mingle on")
  tab.click("Talk to Lou")
  expect tab.texts(css(".bars dt")) == ["Actor", "Neighbor", "Chef", "Bear"]
  expect tab.texts(css(".bars dd")) == ["10", "8", "7", "1"]
}

test "old news is marked beforehand, and gains nothing" with test_tabs {
  tab = open_tab("/")
  say(tab, "Bea", "My mother, originally. She looked just the same.")
  tab.click("Talk to Imani")
  expect tab.texts(css(".fact em")) == ["(old news to Gary, Imani and Wendell)"]
  tab.click(css(".choice .words", text: "I got them from my mother."))
  expect tab.count(css(".gain")) == 0
  expect tab.texts(css(".sign"))
    == ["Gary is still at ease.", "Imani is still at ease.", "Wendell is still at ease."]
  expect tab.count(css(".old-news", text: "Already knew that you got the look from your mother."))
    == 3
}

test "a dish is seen being eaten, and leaves the table" with test_tabs {
  tab = open_tab("/")
  tab.click("Eat")
  expect tab.is_visible("Pruitt and Wendell will see.")
  tab.click(css(".choice .words", text: "Eat the salmon"))
  expect tab.texts(css(".gain")) == ["Actor +4", "Bear +6", "Actor +4", "Bear +6"]
  expect tab.count(css("[data-dish]")) == 2 and tab.count(css("[data-dish=salmon]")) == 0
  expect tab.count(css(".player .eating")) == 1
  tab.click("Eat")
  expect tab.texts(css(".choice .words")) == ["Eat the honey cake", "Eat the berry trifle"]
}

test "an antic that nobody sees changes nothing" with test_tabs {
  tab = open_tab("/")
  for _ in 0..5 { act(tab, "Dance", "Dance") }
  tab.click("Scratch")
  expect tab.is_visible("Nobody is here to see.")
  bubbles = tab.texts(css(".bubble"))
  tab.click(css(".choice"))
  expect tab.is_visible("Nobody was there, so nobody thinks any differently.")
  expect tab.count(css(".gain")) == 0 and tab.texts(css(".bubble")) == bubbles
}

test "a confession does what its button says it will" with test_tabs {
  tab = open_tab("/")
  tab.click("Talk to Gary")
  expect tab.is_visible("Gary doesn’t suspect, and will take it for part of the act.")
  confess(tab, "Gary")
  expect tab.is_visible("Ha, same! Grr! Real bears, the two of us!")
  say(tab, "Lou", "None. I take my salmon whole, head first.")
  tab.click("Talk to Lou")
  expect tab.is_visible("Lou suspects, and will believe you for good.")
  confess(tab, "Lou")
  expect tab.is_visible("Lou puts an ear to your chest, and listens.")
  expect tab.texts(css(".sign")) == ["Lou knows, and is staying."]
  tab.click("Talk to Lou")
  expect tab.count(css(".confession")) == 0
}

test "the paddles follow the judges' theories" with test_tabs {
  tab = open_tab("/")
  expect tab.texts(css(".paddle")) == ["3", "3", "3"]
    and tab.texts(css("#total")) == ["9 23 to win"]
  say(tab, "Odile", "A film, for eleven seconds. I did my own stunt.")  // That's 12 of 23 points.
  say(tab, "Pruitt", "Just up the hill.")                               // That's 5 of 21.
  expect tab.texts(css(".paddle")) == ["5", "2", "3"]
    and tab.texts(css("#total")) == ["10 23 to win"]
  expect tab.texts(css(".change")) == ["−1"]
  expect tab.texts(css("#clock")) == ["9:15 pm 10 moves left"]
}

test "a frightened guest costs a heart and a score, until they're talked round" with test_tabs {
  tab = open_tab("/")
  expect tab.count(css("[data-aim=Welcome] .filled")) == 3
  say(tab, "Odile", "There’s a poster of me. It has one word on it, in capitals.")
  expect tab.is_visible("You’ve scared Odile") and tab.texts(css(".paddle")) == ["0", "3", "3"]
  expect tab.count(css("[data-aim=Welcome] .filled")) == 2
  expect tab.texts(css("#guest-odile .bubble")) == ["A real bear!"]
  say(tab, "Odile", "I don’t, really. I sit and look at the stars.")  // That's 20 of 35 points.
  expect tab.is_visible("Nobody’s scared") and tab.texts(css(".paddle")) == ["6", "3", "3"]
  expect tab.count(css("[data-aim=Welcome] .filled")) == 3
}

test "gossip is reported, with what it changed" with test_tabs {
  tab = open_tab("/")
  say(tab, "Bea", "It’s been coming along for nine years now.")
  tab.click("Mingle on")
  expect tab.texts(css(".rumor"))
    == ["Imani tells everyone in the ballroom that you have had that coat for nine years."]
  expect tab.texts(css(".sign b")) == ["Gary", "Wendell"]
  expect tab.texts(css(".gain")) == ["Actor +8", "Bear +1", "Actor +4", "Bear +1"]
  expect tab.count(css(".psst")) == 1 and tab.count(css("#guest-imani .psst")) == 1
}

test "a perfect evening ends with the prize, a welcome, supper and a friend" with test_tabs {
  tab = open_tab("/")
  play_through(tab, perfect_evening)
  expect tab.texts(css("h2")) == ["Best Costume goes to Bear"]

  // The judges' shares are 64 of 75, 60 of 71 and 44 of 55.
  expect tab.texts(css(".placard")) == ["9", "8", "8"]
  expect tab.texts(css("tbody td")).chunks(5).map(row => row.join(" ")) == [
    "Bear, as is 9 8 8 25",
    "Lou, as a lobster 7 7 8 22",
    "Wendell, as a lighthouse 6 8 6 20",
    "Imani, as Goldilocks 6 5 7 18",
    "Gary, as a bear 2 5 1 8",
  ]
  expect tab.count(css(".achieved")) == 4 and tab.count(css(".friend")) == 1
  expect tab.count(css(".rosette")) == 1 and tab.count(css(".rival")) == 0
  expect tab.texts(css("#clock")) == ["Midnight"]
}

test "a tie on the displayed scores is shared" with test_tabs {
  tab = open_tab("/")
  play_through(tab, tied_evening)
  expect tab.texts(css("h2")) == ["Best Costume goes to Bear and Lou"]
  expect tab.texts(css("tbody td:last-child")) == ["22", "22", "20", "18", "8"]
  expect tab.is_visible("You had 2 of the 3 dishes, and will dream of the rest all winter.")
  expect tab.is_visible("One guest could have borne the truth. It was Lou.")
}

test "the prize follows the scores even if the bear is thrown out" with test_tabs {
  tab = open_tab("/")
  play_through(tab, won_in_absence)
  expect tab.texts(css("h2")) == ["Best Costume goes to Bear"]
  expect tab.texts(css(".achieved h3")) == ["The prize"]
  expect tab.count(css(".beacon")) == 1
}

test "gossip that ends the evening is shown, and another party starts afresh" with test_tabs {
  tab = open_tab("/")
  play_through(tab, undone_by_gossip)
  expect tab.texts(css("h2")) == ["Best Costume goes to Lou"]
  expect tab.is_visible(
    "You score 11 to the lobster’s 22. Odile felt that a costume should involve a costume."
  )
  expect tab.count(css(".achieved")) == 0 and tab.is_visible("The last straw")
  tab.click("Go to another party")
  expect tab.texts(css("#clock")) == ["9:00 pm 12 moves left"]
  expect tab.texts(css(".guest.library .name")) == ["Pruitt", "Gary", "Wendell"]
  expect tab.count(css("[data-dish]")) == 3
}

test "a guest's notes give each fact's source, and add up to their bars" with test_tabs {
  tab = open_tab("/")
  tab.click("Talk to Wendell")
  expect tab.is_visible("Wendell knows nothing about you yet.")
  play_through(tab, [:antic(:salmon), :answer(:bea, 2), :answer(:wendell, 0)])
  tab.click("Talk to Bea")
  tab.click(css("summary", text: "Bea knows 2 things about you"))
  expect tab.texts(css(".notes p")) == [
    "You have had that coat for nine years (heard from you)",
    "You are followed by photographers (heard from Odile)",
  ]
  expect tab.texts(css(".notes .gain")) == ["Actor +4", "Bear +2", "Actor +4", "Bear +2"]
  expect tab.texts(css(".bars dd")) == ["13", "8", "3", "4"]
}

test "the life story marks who knows what" with test_tabs {
  tab = open_tab("/")
  act(tab, "Eat", "Eat the salmon")
  tab.click("Life story")
  expect tab.count(css(".story li")) == 38
  expect tab.texts(css(".story li:has(mark)"))
    == ["You eat salmon whole, head first, and raw if possible. Known to Pruitt and Wendell"]
  tab.click("Close")
  expect tab.count(css(".story li")) == 0
}

test "a phone shows the bear's room above the question, and nothing overflows" with test_tabs {
  tab = open_tab("/")
  tab.resize(360, 740)
  expect not tab.overflows_horizontally(css("html"))
  tab.click("Talk to Gary")
  wait(2s)
  gary = tab.bounding_box("Talk to Gary")
  expect gary.y >= 0.0 and gary.y + gary.height <= tab.bounding_box(css(".panel")).y
  expect tab.bounding_box(css(".speech")).y < 740.0
  expect not tab.overflows_horizontally(css("html"))
  tab.click("Step away")
  play_through(tab, undone_by_gossip)
  expect not tab.overflows_horizontally(css("html"))
}

test "a bubble's discs are sized by their theories' shares" with test_tabs {
  tab = open_tab("/")
  act(tab, "Eat", "Eat the salmon")

  // Pruitt now has 9, 8, 3 and 6 points of 26, and a width is 3.5 times the root of a share.
  for (theory, width) in [
    ("actor", "2.06"), ("neighbor", "1.94"), ("hunch", "1.19"), ("bear", "1.68"),
  ] {
    style = tab.attribute(css("#guest-pruitt .disc.{theory}"), "style") else ""
    expect style.contains("{width}em")
  }
}

test "at other parties, the prize goes to the highest total on the scorecard" with test_tabs {
  number = each(2..=9)
  var rng = random.new(number)
  set_time_limit(120s)
  tab = open_blank_tab()
  tab.store(:local, "party", "\{\"number\": {number}}")
  tab.visit("/")
  while tab.count(css(".house")) == 1 {
    tab.click("Talk to {Guest.all[rng.below(7)].called}")
    if tab.count(css(".choice")) == 0 { tab.click("Dance") }
    tab.click(css(".choice:nth-child({1 + rng.below(tab.count(css(".choice")))})"))
    tab.click(css(".panel .primary"))
  }

  var totals = List<(Text, Int)>()
  for row in tab.texts(css("tbody td")).chunks(5) {
    scores = row[1..].map(cell => cell.to_int() else panic("a score isn't a whole number"))
    expect scores[..3].sum() == scores[3]
    totals.push((row[0].cut(',').0, scores[3]))
  }

  best = totals.filter(entry => totals.all(other => other.1 <= entry.1)).map(entry => entry.0)
  expect totals.size == 5
  expect tab.texts(css("h2")) == ["Best Costume goes to {best.join(" and ")}"]
}
