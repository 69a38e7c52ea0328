import random
import test_tabs { BrowserTab, css, wait }
import ../helpers { act, fits, make_move, open_window, shows, walk_up, windows }
import ../rules/guests { Guest }
import ../rules/house { Antic, Room }
import ../rules/party { Move, Party }

with test_tabs

const garys_question = "Oh no. Another bear. Where’d you get yours?"

test "Gary's question and the buffet's first dish open on the screen, and so does the way back" {
  (width, height) = each(
    (844, 390),
    (568, 320),
    (932, 430),
    (950, 700),
    (683, 650),
    (320, 568),
    (390, 664),
    (1280, 800),
  )
  set_time_limit(120s)
  tab = open_window(width, height)
  tab.tap("Talk to Gary")
  expect shows(tab, height, css(".panel h2", showing: "Gary"))
  expect shows(tab, height, css(".speech", text: garys_question))
  tab.tap("Step away")
  gary = tab.bounding_box("Talk to Gary")
  expect fits(gary.y, gary.y + gary.height, height)
  tab.tap("Eat")
  expect shows(tab, height, css(".panel h2", text: "Dining room"))
  expect shows(tab, height, css(".choice", showing: "Eat the salmon"))
}

test "on a phone held sideways, a rumor and its fright are on the screen with the question" {
  tab = open_window(844, 390)
  act(tab, "Scratch", "Scratch your back on the bookcase")
  tab.tap("Talk to Gary")
  for words in [
    "Imani tells everyone in the ballroom that you scratch your back on things.",
    "Wendell is now scared.",
    garys_question,
  ] {
    expect shows(tab, 390, css(".panel p", text: words))
  }
}

test "a long reaction opens at its first line, and Enter still mingles on" {
  tab = open_window(568, 320)
  act(tab, "Scratch", "Scratch your back on the bookcase")
  tab.tap("Mingle on")
  tab.tap("Talk to Gary")
  tab.click(css(".choice:nth-child(3)"))
  expect shows(tab, 320, css("#reaction > :first-child"))
  tab.press("enter")
  expect tab.is_visible("9:30 pm. The party shuffles.")
}

test "a notice, two rumors and a question all show in a wide window that's just tall enough" {
  tab = open_window(960, 800)
  saved =
    `{"version":2,"number":20,"moves":[{"answer":["imani",2]},"mingle",{"answer":["odile",0]}]}`
  tab.store(:local, "party", saved)
  tab.store(:local, "scrapbook", "damaged")
  tab.reload()
  tab.click("Talk to Odile")
  question = tab.bounding_box(css(".speech"))
  needed = question.y + question.height - tab.bounding_box(css(".panel")).y
  height = needed.ceil().to_int() else panic("it's a height")
  tab.resize(960, height)
  tab.store(:local, "party", saved)
  tab.click("Talk to Odile")
  expect tab.count(css(".rumor")) == 2 and shows(tab, height, css(".panel > .alert"))
  expect shows(tab, height, css(".speech"))
}

fn expect_top_in_view(tab: BrowserTab, height: Int) {
  top = tab.bounding_box(css(".panel")).y
  expect fits(top, top + 40.0, height)

  // The panel hasn't scrolled its own contents, either.
  expect tab.bounding_box(css(".panel > :first-child")).y > top
}

fn expect_offer_in_view(tab: BrowserTab, height: Int) {
  expect_top_in_view(tab, height)
  offer = css(".panel > .speech, .panel h2 ~ .choices > :first-child")
  if tab.count(offer) == 0 { return }
  box = tab.bounding_box(offer)
  if box.y + box.height - tab.bounding_box(css(".panel")).y <= F64(height) {
    expect shows(tab, height, offer)
  }
}

fn room_for(party: Party, move: Move) -> Room {
  match move {
    :answer(guest, _) | :confess(guest) => party.room_of(guest)
    :antic(antic) => antic.room
    :mingle => party.bear_room
  }
}

test "in any window, each panel of six random moves opens with its top and its offer in view" {
  (width, height) = each(windows)
  set_time_limit(120s)
  var rng = random.new(width * height), party = Party(1)
  tab = open_window(width, height)
  for _ in 0..6 {
    reacting = copy party
    if party.phase == :reacting { expect party.play(:mingle) }
    if party.phase == :over { break }
    moves: List<Move> = Guest.all.map(guest => Move.answer(guest, rng.below(3)))
      + Antic.all.map(antic => Move.antic(antic))
      + [Move.confess(Guest.all[rng.below(Guest.all.size)])]
    allowed = moves.filter(move => party.allows(move))
    move = allowed[rng.below(allowed.size)]

    // Walking straight off puts any rumors above the next panel. A phone shows only one room.
    is_in_sight = width >= 600 or room_for(reacting, move) == reacting.bear_room
    if reacting.phase == :reacting and (not is_in_sight or rng.below(3) == 0) {
      make_move(tab, :mingle)
      expect_top_in_view(tab, height)
    }

    walk_up(tab, move)
    expect_offer_in_view(tab, height)
    wait(1s)
    match rng.below(3) {
      // The player scrolls back to the house, and chooses the same guest or room.
      0 => walk_up(tab, move)
      1 => {
        tab.click("Step away")
        opener = tab.bounding_box(css(".house button:focus"))
        excess = max(0.0, opener.height - F64(height))  // A guest can be taller than the window.
        expect fits(opener.y + excess, opener.y + opener.height - excess, height)
        wait(1s)
        walk_up(tab, move)
      }
      else => {}
    }

    expect_offer_in_view(tab, height)
    wait(1s)
    make_move(tab, move)
    expect party.play(move)
    expect_top_in_view(tab, height)
    if rng.below(4) == 0 {
      tab.reload()
      expect_top_in_view(tab, height)
    }

    wait(1s)
  }
}
