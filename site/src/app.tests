import test_tabs { css, open_tab, wait }
import ./helpers { act, confess, open_save, perfect_evening, play_through, say, won_in_absence }
import ./script/script { part_of }

with test_tabs

test "the example in README.md goes just as it's shown" {
  tab = open_tab("/")
  expect tab.texts(css("#party, #total")) == ["Party 1", "9 23 to win"]
  expect tab.texts(css(".paddles small")) == ["Odile", "Pruitt", "Bea"]
  expect tab.texts(css(".paddle")) == ["3", "3", "3"]
  expect tab.texts(css("#guest-bea.library .bubble")) == ["Neighbor?"]
  tab.click("Talk to Bea")
  expect tab.is_visible("I can’t find a single seam. Who made this?")
  tab.click(css(".choice .words", text: "It’s been coming along for nine years now."))
  expect tab.is_visible("Nine years on one piece! I could cry.")
  expect tab.texts(css("#guest-bea .bubble, .paddle")) == ["Actor?", "3", "3", "5"]
  tab.click("Mingle on")
  expect tab.texts(css(".rumor"))
    == ["Imani tells everyone in the ballroom that you have had that coat for nine years."]
  act(tab, "Eat", "Eat the salmon")
  expect tab.texts(css(".paddle")) == ["3", "6", "5"]
  expect tab.texts(css("#clock, #total strong")) == ["9:15 pm 10 moves left", "14"]
  expect tab.is_visible("1 of 3 dishes") and tab.is_visible("Nobody’s scared")
}

test "the guests stand in their rooms, and take the bear for a neighbor" {
  tab = open_tab("/")
  expect tab.texts(css(".guest.library .name")) == ["Bea", "Imani"]
  expect tab.texts(css(".guest.balcony .name")) == ["Odile", "Lou"]
  expect tab.texts(css(".name.judge")) == ["Odile", "Pruitt", "Bea"]
  expect tab.count(css(".bubble", text: "Neighbor?")) == 7
}

test "a guest asks a question, and the lie is shown but can't be chosen" {
  tab = open_tab("/")
  tab.click("Talk to Bea")
  expect tab.texts(css(".speech")) == ["I can’t find a single seam. Who made this?"]
  expect tab.texts(css(".lie s")) == ["“It’s a rental.”"]
  expect tab.texts(css(".choice .words")) == [
    "My mother, originally. She looked just the same.",
    "I grew the fur myself.",
    "It’s been coming along for nine years now.",
  ]
  expect tab.texts(css(".leanings")) == ["Soft spot for homes, sharp eye for fur"]
  expect tab.is_visible("Imani will hear too.") and tab.count(css(".player.library")) == 1
  tab.click("Step away")
  tab.click("Talk to Gary")
  expect tab.is_visible("Nobody else will hear.")
}

test "an answer moves the theories of those who hear it" {
  tab = open_tab("/")
  say(tab, "Odile", "A film, for eleven seconds. I did my own stunt.")
  expect tab.is_visible("Eleven seconds, and I’m sure you stole the picture.")
  expect tab.texts(css(".gain")) == ["Actor +5", "Bear +2", "Actor +5", "Chef +4", "Bear +1"]
  expect tab.texts(css(".guest.balcony .bubble")) == ["Actor?", "Actor?"]
  expect tab.count(css(".bubble", text: "Neighbor?")) == 5
  tab.click("Mingle on")
  tab.click("Talk to Lou")
  expect tab.texts(css(".bars dt")) == ["Actor", "Neighbor", "Chef", "Bear"]
  expect tab.texts(css(".bars dd")) == ["10", "8", "7", "1"]

  // The longest is 88%.
  expect (tab.attribute(css(".bars .neighbor .bar"), "style") else "").contains("70%")
  expect tab.texts(css(".tag")) == ["Dazzled"]
}

test "old news is marked beforehand, and gains nothing" {
  tab = open_tab("/")
  say(tab, "Bea", "My mother, originally. She looked just the same.")
  tab.click("Talk to Imani")
  expect tab.texts(css(".fact em")) == ["(old news to Gary, Imani and Wendell)"]
  tab.click(css(".choice .words", text: "I got them from my mother."))
  expect tab.count(css(".gain")) == 0
  expect tab.texts(css(".sign"))
    == ["Gary is still at ease.", "Imani is still at ease.", "Wendell is still at ease."]
  expect tab.count(css(".old-news", text: "Already knew that you got the look from your mother."))
    == 3
}

test "a dish is seen being eaten, and leaves the table" {
  tab = open_tab("/")
  tab.click("Eat")
  expect tab.is_visible("Pruitt and Wendell will see.")
  tab.click(css(".choice .words", text: "Eat the salmon"))
  expect tab.texts(css(".gain")) == ["Actor +4", "Bear +6", "Actor +4", "Bear +6"]
  expect tab.count(css("[data-dish]")) == 2 and tab.count(css("[data-dish=salmon]")) == 0
  expect tab.count(css(".player .eating")) == 1
  tab.click("Eat")
  expect tab.texts(css(".choice .words")) == ["Eat the honey cake", "Eat the berry trifle"]
}

test "the roar stays on the balcony, and the narration says why" {
  tab = open_tab("/")
  act(tab, "Roar", "Say hello to the moon")
  expect tab.texts(css(".sign b")) == ["Odile", "Lou"]
  expect tab.texts(css(".paddle")) == ["6", "3", "3"]
  expect tab.has_text(css(".narration"), "Indoors, the band drowns it all out.")
}

test "an antic that nobody sees changes nothing" {
  tab = open_tab("/")
  for _ in 0..5 { act(tab, "Dance", "Dance") }
  tab.click("Scratch")
  expect tab.is_visible("Nobody is here to see.")
  bubbles = tab.texts(css(".bubble"))
  tab.click(css(".choice"))
  expect tab.is_visible("Nobody was there, so nobody thinks any differently.")
  expect tab.count(css(".gain")) == 0 and tab.texts(css(".bubble")) == bubbles
}

test "a confession does what its button says it will" {
  tab = open_tab("/")
  tab.click("Talk to Gary")
  expect tab.is_visible("Gary doesn’t suspect, and will take it for part of the act.")
  confess(tab, "Gary")
  expect tab.is_visible("Ha, same! Grr! Real bears, the two of us!")
  say(tab, "Lou", "None. I take my salmon whole, head first.")
  tab.click("Talk to Lou")
  expect tab.is_visible("Lou suspects, and will believe you for good.")
  expect tab.is_visible("Only Lou will hear it, but they may pass it on.")
  tab.click("Talk to Odile")
  expect tab.texts(css(".tag")) == ["Judge", "Uneasy"]
  expect tab.is_visible("Odile suspects, and will believe you for good.")
  confess(tab, "Lou")
  expect tab.is_visible("Lou puts an ear to your chest, and listens.")
  expect tab.texts(css(".sign")) == ["Lou knows, and is staying."]
  tab.click("Talk to Lou")
  expect tab.count(css(".confession")) == 0
}

test "every guest's whisper has the same warning, and Imani does pass it on" {
  tab = open_tab("/")
  for name in ["Odile", "Pruitt", "Bea", "Gary", "Imani", "Lou", "Wendell"] {
    tab.click("Talk to {name}")
    expect tab.texts(css(".confession .aside")) == [
      "{name} doesn’t suspect, and will take it for part of the act.",
      "Only {name} will hear it, but they may pass it on.",
    ]
  }

  confess(tab, "Imani")
  expect tab.texts(css(".sign b")) == ["Imani"]
  tab.click("Mingle on")
  expect tab.texts(css(".rumor"))
    == ["Imani tells everyone in the ballroom that you say that you’re a real bear."]
  expect tab.texts(css(".sign b")) == ["Gary", "Wendell"]
  tab.click("How to play")
  expect tab.has_text(css(".drawer"), "Only its listener hears it, but they may pass it on.")
}

test "the paddles follow the judges' theories" {
  tab = open_tab("/")
  expect tab.texts(css(".paddle")) == ["3", "3", "3"]
    and tab.texts(css("#total")) == ["9 23 to win"]
  say(tab, "Odile", "A film, for eleven seconds. I did my own stunt.")  // That's 12 of 23 points.
  say(tab, "Pruitt", "Just up the hill.")                               // That's 5 of 21.
  expect tab.texts(css(".paddle")) == ["5", "2", "3"]
    and tab.texts(css("#total")) == ["10 23 to win"]
  expect tab.texts(css(".change")) == ["−1"]
  expect tab.texts(css("#clock")) == ["9:15 pm 10 moves left"]
}

test "a frightened guest costs a heart and a score, until they're talked round" {
  tab = open_tab("/")
  expect tab.count(css("[data-aim=Welcome] .filled")) == 3
  say(tab, "Odile", "There’s a poster of me. It has one word on it, in capitals.")
  expect tab.is_visible("You’ve scared Odile") and tab.texts(css(".paddle")) == ["0", "3", "3"]
  expect tab.count(css("[data-aim=Welcome] .filled")) == 2
  expect tab.texts(css("#guest-odile .bubble")) == ["A real bear!"]
  say(tab, "Odile", "I don’t, really. I sit and look at the stars.")  // That's 20 of 35 points.
  expect tab.is_visible("Nobody’s scared") and tab.texts(css(".paddle")) == ["6", "3", "3"]
  expect tab.count(css("[data-aim=Welcome] .filled")) == 3
}

test "gossip is reported, with what it changed" {
  tab = open_tab("/")
  say(tab, "Bea", "It’s been coming along for nine years now.")
  tab.click("Mingle on")
  expect tab.texts(css(".rumor"))
    == ["Imani tells everyone in the ballroom that you have had that coat for nine years."]
  expect tab.texts(css(".sign b")) == ["Gary", "Wendell"]
  expect tab.texts(css(".gain")) == ["Actor +8", "Bear +1", "Actor +4", "Bear +1"]
  expect tab.count(css(".psst")) == 1 and tab.count(css("#guest-imani .psst")) == 1
}

test "walking up straight from a reaction tells of the rumor, and of who it scared" {
  (target, offer) = each(("Talk to Gary", "Gary"), ("Dance", "Ballroom"))
  tab = open_tab("/")
  act(tab, "Scratch", "Scratch your back on the bookcase")
  tab.click(target)
  expect tab.texts(css("#clock")) == ["9:15 pm 11 moves left"]
  expect tab.texts(css(".panel h2"))[0].starts_with(offer) and tab.count(css(".choice")) > 0
  expect tab.texts(css(".panel > :first-child p")) == [
    "Imani tells everyone in the ballroom that you scratch your back on things.",
    "Wendell is now scared.",
  ]
}

test "nothing is above the question after mingling, or if there was no rumor" {
  (antic, mingles) = each(("Scratch", true), ("Roar", false))
  tab = open_tab("/")
  tab.click(antic)
  tab.click(css(".choice"))
  if mingles { tab.click("Mingle on") }
  tab.click("Talk to Gary")
  expect tab.texts(css("#clock")) == ["9:15 pm 11 moves left"]
  expect tab.texts(css(".speech")) == [part_of(:gary).questions[0].words]
  expect tab.count(css(".panel > .introduction:first-child")) == 1 and tab.count(css(".rumor")) == 0
}

test "a rumor stays hearsay once the bear confirms it, as the help says" {
  tab = open_tab("/")
  say(tab, "Bea", "My mother, originally. She looked just the same.")
  tab.click("Mingle on")
  expect tab.texts(css(".rumor"))
    == ["Imani tells everyone in the ballroom that you got the look from your mother."]
  expect tab.texts(css(".sign b")) == ["Gary", "Wendell"]
  say(tab, "Gary", "From my mother.")
  expect tab.texts(css(".sign b")) == ["Gary", "Imani", "Wendell"]
  tab.click("Mingle on")
  expect tab.texts(css(".guest.balcony .name")) == ["Odile", "Wendell"]
  expect tab.is_visible("Drinks are refilled. Nobody passes on anything about you.")
  tab.click("How to play")
  expect tab.has_text(css(".drawer"), "A rumor stays hearsay, even once you confirm it")
}

test "a rumor is told above one panel, and again on stepping away" {
  tab = open_tab("/")
  act(tab, "Scratch", "Scratch your back on the bookcase")
  tab.click("Talk to Gary")
  expect tab.count(css(".rumor")) == 1
  tab.click("Dance")
  expect tab.count(css(".rumor")) == 0
  tab.click("Step away")
  expect tab.count(css(".rumor")) == 1
  tab.click("Talk to Gary")
  expect tab.count(css(".rumor")) == 0
}

test "a double click doesn't skip the rumor, wherever its second half lands" {
  (control, width) = each(("Talk to Gary", 1280), ("Talk to Imani", 360), ("Mingle on", 360))
  tab = open_tab("/")
  tab.resize(width, 740)
  act(tab, "Scratch", "Scratch your back on the bookcase")
  wait(2s)
  tab.double_click(control)
  expect tab.texts(css(".rumor"))
    == ["Imani tells everyone in the ballroom that you scratch your back on things."]
}

test "when two rumors reach a room, the old one isn't shown changing a guest's mood" {
  tab = open_save(`{"number": 2030}`)
  play_through(tab, [:answer(:odile, 0), :answer(:wendell, 1), :answer(:pruitt, 1)])
  expect tab.count(css(".rumor")) == 2

  // Bea knew about the poster, and it's the stars that put her at ease.
  expect tab.texts(css(".witnesses li")).filter(row => row.starts_with("Bea")) == [
    "Bea nods, the way one does to a neighbor. Actor +1 Neighbor +4 Already knew that you are on a poster.",
  ]
}

test "rumors in two rooms each have their own listeners under them" {
  tab = open_tab("/")
  play_through(tab, won_in_absence)

  // Gary joins Pruitt and Imani in the ballroom, and Wendell joins Lou in the library.
  expect tab.texts(css(".rumor b, .sign b")) == ["Gary", "Pruitt", "Imani", "Wendell", "Lou"]
}

test "a guest's notes give each fact's source, and add up to their bars" {
  tab = open_tab("/")
  tab.click("Talk to Wendell")
  expect tab.is_visible("Wendell knows nothing about you yet.")
  play_through(tab, [:antic(:salmon), :answer(:bea, 2), :answer(:wendell, 0)])
  tab.click("Talk to Bea")
  tab.click(css("summary", text: "Bea knows 2 things about you"))
  expect tab.texts(css(".notes p")) == [
    "You have had that coat for nine years (heard from you)",
    "You are followed by photographers (heard from Odile)",
  ]
  expect tab.texts(css(".notes .gain")) == ["Actor +4", "Bear +2", "Actor +4", "Bear +2"]
  expect tab.texts(css(".bars dd")) == ["13", "8", "3", "4"]
}

test "Lou notes that the bear will do anything for honey only on being told so" {
  tab = open_tab("/")
  play_through(tab, [:answer(:lou, 1)])
  tab.click("Talk to Lou")
  tab.press("1")
  said = tab.texts(css(".speech.yours"))[0]
  tab.click("Talk to Lou")
  tab.click(css("summary"))
  expect tab.is_visible("You will do anything for honey (heard from you)")
  expect said.contains("anything")
}

test "Lou doesn't bring up three miles that nobody has mentioned" {
  tab = open_tab("/")
  say(tab, "Lou", "None. I take my salmon whole, head first.")
  confess(tab, "Lou")
  expect tab.has_text(css(".reply"), "Come by the kitchen door")
  expect not tab.has_text(css(".reply"), "three miles")
}

test "the life story marks who knows what" {
  tab = open_tab("/")
  act(tab, "Eat", "Eat the salmon")
  tab.click("Life story")
  expect tab.count(css(".story li")) == 38
  expect tab.texts(css(".story li:has(mark)"))
    == ["You eat salmon whole, head first, and raw if possible. Known to Pruitt and Wendell"]
  tab.click("Close")
  expect tab.count(css(".story li")) == 0
}

test "a bubble's discs are sized by their theories' shares" {
  tab = open_tab("/")
  act(tab, "Eat", "Eat the salmon")

  // Pruitt now has 9, 8, 3 and 6 points of 26, and a width is 3.5 times the root of a share.
  for (theory, width) in [
    ("actor", "2.06"), ("neighbor", "1.94"), ("hunch", "1.19"), ("bear", "1.68"),
  ] {
    style = tab.attribute(css("#guest-pruitt .disc.{theory}"), "style") else ""
    expect style.contains("{width}em")
  }
}

test "the scoreboard and the candles keep up with a good evening" {
  tab = open_tab("/")
  expect tab.count(css("[data-aim=Friend] .filled")) == 0 and tab.count(css("#total.ahead")) == 0
  play_through(tab, perfect_evening[..5])
  expect tab.texts(css("[data-aim] small")) == ["Nobody’s scared", "2 of 3 dishes", "Lou"]
  expect tab.count(css("[data-aim=Supper] .filled")) == 2
  expect tab.count(css("[data-aim=Friend] .filled")) == 1 and tab.count(css(".lit")) == 7
  play_through(tab, perfect_evening[5..8])
  expect tab.texts(css("#total.ahead strong")) == ["24"]
  tab.click("Talk to Pruitt")
  tab.click(css("summary"))
  expect tab.is_visible("You eat salmon whole (saw it happen)")
}

test "the party's number and the Scrapbook button fit at any width" {
  tab = open_save(`{"number":10000}`)
  for width in [320, 360, 600, 760, 960, 1280] {
    tab.resize(width, 740)
    expect tab.is_visible("Party 10,000") and tab.is_visible("Scrapbook")
    expect not tab.overflows_horizontally(css("html, header, hgroup"))
  }
}
