// What opens on the screen: first the panels, then the endings, and then new parties.
import json
import random
import test_tabs { BrowserTab, css, open_blank_tab, open_tab, wait }
import ./helpers {
  act, dance_till_the_end, go_to_party, make_move, open_save, play_through, random_evening,
  undone_by_gossip, walk_up,
}
import ./rules/house { Antic }
import ./rules/party { Move, Party, replay }
import ./rules/party_number { PartyNumber, party_count }
import ./rules/saves { Saved }

with test_tabs

// These are on both sides of each width at which the layout changes.
const windows: List<(Int, Int)> = [
  (320, 320), (320, 900), (599, 320), (599, 600), (600, 320), (600, 900), (759, 480), (760, 360),
  (959, 320), (959, 1000), (960, 320), (960, 400), (1280, 480), (1366, 640), (1700, 900),
]

fn open_window(width: Int, height: Int) -> BrowserTab {
  tab = open_blank_tab()
  tab.resize(width, height)
  tab.set_frame_rate(4)
  tab.visit("/")
  tab
}

// Whether all that lies between these heights is in the window. Scrolling is by whole pixels.
fn fits(top: F64, bottom: F64, height: Int) -> Bool { top > -1.0 and bottom < F64(height) + 1.0 }

// A wide window's panel scrolls by itself, so it can hide what's inside the window.
fn shows(tab: BrowserTab, height: Int, target: Str) -> Bool {
  (box, panel) = (tab.bounding_box(target), tab.bounding_box(css(".panel")))
  fits(box.y, box.y + box.height, height)
    and box.y >= panel.y
    and box.y + box.height < panel.y + panel.height + 1.0
}

fn is_on_screen(tab: BrowserTab, height: Int, target: Str) -> Bool {
  box = tab.bounding_box(target)
  fits(box.y, box.y + box.height, height)
}

const garys_question = "Oh no. Another bear. Where’d you get yours?"

test "Gary's question and the buffet's first dish open on the screen, and so does the way back" {
  (width, height) = each(
    (844, 390),
    (568, 320),
    (932, 430),
    (950, 700),
    (683, 650),
    (320, 568),
    (390, 664),
    (1280, 800),
  )
  set_time_limit(120s)
  tab = open_window(width, height)
  tab.tap("Talk to Gary")
  expect shows(tab, height, css(".panel h2", showing: "Gary"))
  expect shows(tab, height, css(".speech", text: garys_question))
  tab.tap("Step away")
  gary = tab.bounding_box("Talk to Gary")
  expect fits(gary.y, gary.y + gary.height, height)
  tab.tap("Eat")
  expect shows(tab, height, css(".panel h2", text: "Dining room"))
  expect shows(tab, height, css(".choice", showing: "Eat the salmon"))
}

test "a phone shows the bear's room above the question, and nothing overflows" {
  tab = open_tab("/")
  tab.resize(360, 740)
  expect not tab.overflows_horizontally(css("html"))
  tab.click("Talk to Gary")
  wait(2s)
  gary = tab.bounding_box("Talk to Gary")
  expect gary.y >= 0.0 and gary.y + gary.height <= tab.bounding_box(css(".panel")).y
  expect tab.bounding_box(css(".speech")).y < 740.0
  expect not tab.overflows_horizontally(css("html"))
  tab.click("Step away")
  play_through(tab, undone_by_gossip)
  expect not tab.overflows_horizontally(css("html"))
}

test "on a phone, two rumors and a fright are in view, and take under a fifth of the screen" {
  tab = open_save(`{"number":20}`)
  tab.resize(360, 740)
  play_through(tab, [:answer(:imani, 2)])
  tab.click("Talk to Odile")
  tab.press("1")
  tab.click("Talk to Odile")
  wait(2s)
  expect tab.count(css(".rumor")) == 2 and tab.count(css(".fright")) == 1
  news = tab.bounding_box(css(".overheard"))
  expect news.y >= 0.0 and news.y + news.height <= 740.0 and news.height < 740.0 / 5.0
  expect not tab.overflows_horizontally(css("html"))
}

test "on a phone held sideways, a rumor and its fright are on the screen with the question" {
  tab = open_window(844, 390)
  act(tab, "Scratch", "Scratch your back on the bookcase")
  tab.tap("Talk to Gary")
  for words in [
    "Imani tells everyone in the ballroom that you scratch your back on things.",
    "Wendell is now scared.",
    garys_question,
  ] {
    expect shows(tab, 390, css(".panel p", text: words))
  }
}

test "a long reaction opens at its first line, and Enter still mingles on" {
  tab = open_window(568, 320)
  act(tab, "Scratch", "Scratch your back on the bookcase")
  tab.tap("Mingle on")
  tab.tap("Talk to Gary")
  tab.click(css(".choice:nth-child(3)"))
  expect shows(tab, 320, css("#reaction > :first-child"))
  tab.press("enter")
  expect tab.is_visible("9:30 pm. The party shuffles.")
}

test "a notice, two rumors and a question all show in a wide window that's just tall enough" {
  tab = open_window(960, 800)
  saved =
    `{"version":2,"number":20,"moves":[{"answer":["imani",2]},"mingle",{"answer":["odile",0]}]}`
  tab.store(:local, "party", saved)
  tab.store(:local, "scrapbook", "damaged")
  tab.reload()
  tab.click("Talk to Odile")
  question = tab.bounding_box(css(".speech"))
  needed = question.y + question.height - tab.bounding_box(css(".panel")).y
  height = needed.ceil().to_int() else panic("it's a height")
  tab.resize(960, height)
  tab.store(:local, "party", saved)
  tab.click("Talk to Odile")
  expect tab.count(css(".rumor")) == 2 and shows(tab, height, css(".panel > .alert"))
  expect shows(tab, height, css(".speech"))
}

fn expect_top_in_view(tab: BrowserTab, height: Int) {
  top = tab.bounding_box(css(".panel")).y
  expect fits(top, top + 40.0, height)

  // The panel hasn't scrolled its own contents, either.
  expect tab.bounding_box(css(".panel > :first-child")).y > top
}

fn expect_offer_in_view(tab: BrowserTab, height: Int) {
  expect_top_in_view(tab, height)
  offer = css(".panel > .speech, .panel h2 ~ .choices > :first-child")
  if tab.count(offer) == 0 { return }
  box = tab.bounding_box(offer)
  if box.y + box.height - tab.bounding_box(css(".panel")).y <= F64(height) {
    expect shows(tab, height, offer)
  }
}

fn room_for(party: Party, move: Move) -> Room {
  match move {
    :answer(guest, _) | :confess(guest) => party.room_of(guest)
    :antic(antic) => antic.room
    :mingle => party.bear_room
  }
}

test "in any window, each panel of six random moves opens with its top and its offer in view" {
  (width, height) = each(windows)
  set_time_limit(120s)
  var rng = random.new(width * height), party = Party(1)
  tab = open_window(width, height)
  for _ in 0..6 {
    reacting = copy party
    if party.phase == :reacting { expect party.play(:mingle) }
    if party.phase == :over { break }
    moves: List<Move> = Guest.all.map(guest => Move.answer(guest, rng.below(3)))
      + Antic.all.map(antic => Move.antic(antic))
      + [Move.confess(Guest.all[rng.below(Guest.all.size)])]
    allowed = moves.filter(move => party.allows(move))
    move = allowed[rng.below(allowed.size)]

    // Walking straight off puts any rumors above the next panel. A phone shows only one room.
    is_in_sight = width >= 600 or room_for(reacting, move) == reacting.bear_room
    if reacting.phase == :reacting and (not is_in_sight or rng.below(3) == 0) {
      make_move(tab, :mingle)
      expect_top_in_view(tab, height)
    }

    walk_up(tab, move)
    expect_offer_in_view(tab, height)
    wait(1s)
    match rng.below(3) {
      // The player scrolls back to the house, and chooses the same guest or room.
      0 => walk_up(tab, move)
      1 => {
        tab.click("Step away")
        opener = tab.bounding_box(css(".house button:focus"))
        excess = max(0.0, opener.height - F64(height))  // A guest can be taller than the window.
        expect fits(opener.y + excess, opener.y + opener.height - excess, height)
        wait(1s)
        walk_up(tab, move)
      }
      else => {}
    }

    expect_offer_in_view(tab, height)
    wait(1s)
    make_move(tab, move)
    expect party.play(move)
    expect_top_in_view(tab, height)
    if rng.below(4) == 0 {
      tab.reload()
      expect_top_in_view(tab, height)
    }

    wait(1s)
  }
}

const lou_wins = "Best Costume goes to Lou"

test "after dancing all evening, the prize-giving and its winner are on the screen" {
  (width, height) = each(
    (390, 664),
    (375, 553),
    (360, 640),
    (320, 568),
    (320, 320),
    (568, 320),
    (683, 650),
    (950, 700),
    (1280, 480),
    (1280, 800),
  )
  set_time_limit(120s)
  tab = open_window(width, height)
  dance_till_the_end(tab)
  expect tab.texts(css(".placard")) == ["6", "5", "5"]
  expect is_on_screen(tab, height, css(".ceremony"))
  expect shows(tab, height, css("h2", text: lou_wins))
}

test "a window that's too short for the picture as well shows the winner, with the focus" {
  set_time_limit(120s)
  tab = open_window(844, 390)
  dance_till_the_end(tab)
  expect shows(tab, 390, css("h2", text: lou_wins)) and tab.is_focused(css("h2", text: lou_wins))
}

// Plays up to the reaction whose gossip will bring the ranger.
fn frighten_the_guests(tab: BrowserTab) {
  play_through(tab, undone_by_gossip[..2])
  walk_up(tab, undone_by_gossip[2])
  make_move(tab, undone_by_gossip[2])
  wait(1s)  // A press that came any sooner could be taken for half of a double press.
}

test "the ranger's truck and the winner are on the screen, after mingling or walking up to Gary" {
  (width, height) = each((390, 664), (950, 700))
  last_press = each("Mingle on", "Talk to Gary")
  set_time_limit(120s)
  tab = open_window(width, height)
  frighten_the_guests(tab)
  tab.tap(last_press)
  expect is_on_screen(tab, height, css(".ceremony:has(.beacon)"))
  expect shows(tab, height, css("h2", text: lou_wins))
}

fn any_party(edit rng: random.Rng) -> PartyNumber { PartyNumber(1 + rng.below(party_count)) }

// Opens the page afresh, with this much of the evening played.
fn resume(tab: BrowserTab, evening: Party, move_count: Int) {
  saved = Saved.of(evening.plan.number, evening.moves[..move_count])
  tab.store(:local, "party", json.encode(saved))
  tab.reload()
  wait(1s)
}

// The player can leave the page, or a wide window's panel, scrolled to anywhere.
fn scroll_at_random(tab: BrowserTab, edit rng: random.Rng) {
  for target in [css(".panel"), css("main")] {
    tab.scroll_by(target, 0.0, F64(rng.below(2000) - 1000))
    wait(1s)
  }
}

// How tall a window has to be to show both the picture and the heading.
fn height_of_ending(tab: BrowserTab) -> F64 {
  (picture, heading) = (tab.bounding_box(css(".ceremony")), tab.bounding_box(css(".panel h2")))
  max(picture.y + picture.height, heading.y + heading.height) - min(picture.y, heading.y)
}

fn expect_ending_in_view(tab: BrowserTab, height: Int) {
  heading = css(".panel h2", showing: "Best Costume goes to")
  expect shows(tab, height, heading) and tab.is_focused(heading)
  if height_of_ending(tab) <= F64(height) { expect is_on_screen(tab, height, css(".ceremony")) }
}

type LastPress = button | enter | guest | room

fn end_evening(tab: BrowserTab, evening: Party, press: LastPress, edit rng: random.Rng) {
  resume(tab, evening, evening.moves.size - 1)
  scroll_at_random(tab, edit rng)

  // A phone shows only the bear's room, where there may be nobody to walk up to.
  room = replay(evening.plan.number, evening.moves[..evening.moves.size - 1]).bear_room
  guests = tab.texts(css(".guest.{room.name} .name"))
  match press {
    :button => make_move(tab, :mingle)
    :enter => tab.press("enter")
    :guest if guests.first() is some(name) => tab.click("Talk to {name}")
    :guest | :room => tab.click(css(".room.{room.name} .antic"))
  }
}

test "in any window, however a random evening ends, its winner shows, and its picture if that fits" {
  (width, height) = each(windows)
  set_time_limit(120s)
  var rng = random.new(width * height)
  tab = open_window(width, height)
  for press in LastPress.all {
    // The notice of a damaged scrapbook pushes the heading down.
    if rng.below(3) == 0 { tab.store(:local, "scrapbook", "damaged") }
    end_evening(tab, random_evening(any_party(edit rng)), press, edit rng)
    expect_ending_in_view(tab, height)
    wait(2s)
    expect_ending_in_view(tab, height)
  }
}

test "the picture shows in a window that's only just tall enough for it and the heading" {
  width = each(683, 844, 959)
  press = each(LastPress.all)
  set_time_limit(120s)
  var rng = random.new(width)
  evening = random_evening(any_party(edit rng))
  tab = open_window(width, 800)
  resume(tab, evening, evening.moves.size)
  height = height_of_ending(tab).ceil().to_int() else panic("it's a height")
  tab.resize(width, height)
  end_evening(tab, evening, press, edit rng)
  expect is_on_screen(tab, height, css(".ceremony"))
  expect_ending_in_view(tab, height)
}

test "the warning that an ending couldn't be saved doesn't cover the winner" {
  (width, height) = each((320, 320), (568, 320), (844, 390), (960, 320))
  set_time_limit(120s)
  tab = open_window(width, height)
  frighten_the_guests(tab)
  tab.set_storage_full(true)
  tab.click("Mingle on")
  expect shows(tab, height, css("h2", text: lou_wins))
  heading = tab.bounding_box(css("h2", text: lou_wins))
  expect heading.y + heading.height < tab.bounding_box(css(".save-warning")).y + 1.0
}

fn expect_top_of_page(tab: BrowserTab) { expect tab.bounding_box(css("html")).y == 0.0 }

test "the next party opens with its number and its judges on the screen, and Gary's panel does too" {
  (width, height) = each((844, 390), (950, 700), (683, 650), (375, 553), (390, 664))
  set_time_limit(120s)
  tab = open_window(width, height)
  dance_till_the_end(tab)
  tab.click("Go to another party")
  expect is_on_screen(tab, height, css("h1"))
  expect is_on_screen(tab, height, css("#party", text: "Party 2"))
  judges =
    "Tonight’s judges are Gary, Imani and Wendell. The ones to beat are Odile and Lou, with 22."
  expect shows(tab, height, css(".contest", text: judges))
  wait(1s)
  tab.tap("Talk to Gary")
  expect shows(tab, height, css(".panel h2", showing: "Gary"))
  expect shows(tab, height, css(".speech"))
}

test "trying a party again opens it at the top of the page" {
  (width, height) = each((320, 320), (568, 320), (844, 390), (390, 664), (1280, 480))
  set_time_limit(120s)
  tab = open_window(width, height)
  play_through(tab, undone_by_gossip)
  tab.click("Try this one again")
  expect_top_of_page(tab)
  expect tab.is_visible("Party 1") and tab.texts(css("#clock")) == ["9:00 pm 12 moves left"]
  expect tab.is_visible("You are a bear.")
}

test "starting over, and starting a party by its number, open it at the top of the page" {
  set_time_limit(120s)
  tab = open_window(844, 390)
  play_through(tab, [:antic(:dance)])
  tab.click("Start over")
  tab.click("Start again")
  expect_top_of_page(tab)
  play_through(tab, [:antic(:dance)])
  tab.click("Scrapbook")
  go_to_party(tab, "3")
  tab.click("Start the party")
  expect_top_of_page(tab)
  judges = "Tonight’s judges are Odile, Pruitt and Lou. The one to beat is Bea, with 24."
  expect shows(tab, 390, css(".contest", text: judges)) and tab.is_focused("Scrapbook")
}

type Start = another_party | again | by_entry | start_over | by_number | before_any_move

// How much of an evening has been played when a party is started in this way.
fn moves_before(start: Start, evening: Party, edit rng: random.Rng) -> Int {
  match start {
    :another_party | :again => evening.moves.size
    :by_entry | :start_over | :by_number => 1 + rng.below(evening.moves.size)
    :before_any_move => 0
  }
}

fn start_party(tab: BrowserTab, start: Start) {
  match start {
    :another_party => tab.click("Go to another party")
    :again => tab.click("Try this one again")
    :start_over => tab.click("Start over")
    :by_entry => {
      tab.click("Scrapbook")
      tab.click("Play {tab.texts(css(".entries td b"))[0].lower_ascii()}")
    }
    :by_number | :before_any_move => {
      tab.click("Scrapbook")
      tab.type("Party number", "3")
      tab.press("enter")
    }
  }

  wait(1s)
  for agreement in ["Start again", "Start the party"] {
    if tab.is_visible(agreement) { tab.click(agreement) }
  }
}

test "in any window, however a party is started, neither the page nor its panel is left scrolled" {
  (width, height) = each(windows)
  set_time_limit(120s)
  var rng = random.new(width * height)
  tab = open_window(width, height)
  first_visit = tab.bounding_box(css(".panel > :first-child")).y
  for start in Start.all {
    evening = random_evening(any_party(edit rng))
    resume(tab, evening, moves_before(start, evening, edit rng))
    scroll_at_random(tab, edit rng)
    start_party(tab, start)
    for pause in [0s, 2s] {
      wait(pause)
      expect_top_of_page(tab)
      expect tab.is_visible("You are a bear.")
      expect tab.bounding_box(css(".panel > :first-child")).y == first_visit
    }
  }
}

test "a fresh start that only catches up with another tab shows the reaction that it finds" {
  tab = open_window(844, 390)
  play_through(tab, undone_by_gossip)
  tab.store(:local, "party", json.encode(Saved.of(2, [:antic(:dance)])), is_heard: false)
  tab.click("Go to another party")
  expect shows(tab, 390, css("#reaction > :first-child"))
}
