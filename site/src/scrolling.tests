// Where the page is scrolled to when an evening ends, and when a party starts.
import json
import random
import test_tabs { BrowserTab, css, wait }
import ./helpers {
  dance_till_the_end, fits, go_to_party, make_move, open_window, play_through, random_evening,
  shows, undone_by_gossip, walk_up, windows,
}
import ./rules/party { Party, replay }
import ./rules/party_number { PartyNumber, party_count }
import ./rules/saves { Saved }

with test_tabs

const lou_wins = "Best Costume goes to Lou"

fn is_on_screen(tab: BrowserTab, height: Int, target: Str) -> Bool {
  box = tab.bounding_box(target)
  fits(box.y, box.y + box.height, height)
}

test "after dancing all evening, the prize-giving and its winner are on the screen" {
  (width, height) = each(
    (390, 664),
    (375, 553),
    (360, 640),
    (320, 568),
    (320, 320),
    (568, 320),
    (683, 650),
    (950, 700),
    (1280, 480),
    (1280, 800),
  )
  set_time_limit(120s)
  tab = open_window(width, height)
  dance_till_the_end(tab)
  expect tab.texts(css(".placard")) == ["6", "5", "5"]
  expect is_on_screen(tab, height, css(".ceremony"))
  expect shows(tab, height, css("h2", text: lou_wins))
}

test "a window that's too short for the picture as well shows the winner, with the focus" {
  set_time_limit(120s)
  tab = open_window(844, 390)
  dance_till_the_end(tab)
  expect shows(tab, 390, css("h2", text: lou_wins)) and tab.is_focused(css("h2", text: lou_wins))
}

// Plays up to the reaction whose gossip will bring the ranger.
fn frighten_the_guests(tab: BrowserTab) {
  play_through(tab, undone_by_gossip[..2])
  walk_up(tab, undone_by_gossip[2])
  make_move(tab, undone_by_gossip[2])
  wait(1s)  // A press that came any sooner could be taken for half of a double press.
}

test "the ranger's truck and the winner are on the screen, after mingling or walking up to Gary" {
  (width, height) = each((390, 664), (950, 700))
  last_press = each("Mingle on", "Talk to Gary")
  set_time_limit(120s)
  tab = open_window(width, height)
  frighten_the_guests(tab)
  tab.tap(last_press)
  expect is_on_screen(tab, height, css(".ceremony:has(.beacon)"))
  expect shows(tab, height, css("h2", text: lou_wins))
}

fn any_party(edit rng: random.Rng) -> PartyNumber { PartyNumber(1 + rng.below(party_count)) }

// Opens the page afresh, with this much of the evening played.
fn resume(tab: BrowserTab, evening: Party, move_count: Int) {
  tab.store(
    :local,
    "party",
    json.encode(Saved.of(evening.plan.number, evening.moves[..move_count])),
  )
  tab.reload()
  wait(1s)
}

// The player can leave the page, or a wide window's panel, scrolled to anywhere.
fn scroll_at_random(tab: BrowserTab, edit rng: random.Rng) {
  for target in [css(".panel"), css("main")] {
    tab.scroll_by(target, 0.0, F64(rng.below(2000) - 1000))
    wait(1s)
  }
}

// How tall a window has to be to show both the picture and the heading.
fn height_of_ending(tab: BrowserTab) -> F64 {
  (picture, heading) = (tab.bounding_box(css(".ceremony")), tab.bounding_box(css(".panel h2")))
  max(picture.y + picture.height, heading.y + heading.height) - min(picture.y, heading.y)
}

fn expect_ending_in_view(tab: BrowserTab, height: Int) {
  heading = css(".panel h2", showing: "Best Costume goes to")
  expect shows(tab, height, heading) and tab.is_focused(heading)
  if height_of_ending(tab) <= F64(height) { expect is_on_screen(tab, height, css(".ceremony")) }
}

type LastPress = button | enter | guest | room

fn end_evening(tab: BrowserTab, evening: Party, press: LastPress, edit rng: random.Rng) {
  resume(tab, evening, evening.moves.size - 1)
  scroll_at_random(tab, edit rng)

  // A phone shows only the bear's room, where there may be nobody to walk up to.
  room = replay(evening.plan.number, evening.moves[..evening.moves.size - 1]).bear_room
  guests = tab.texts(css(".guest.{room.name} .name"))
  match press {
    :button => make_move(tab, :mingle)
    :enter => tab.press("enter")
    :guest if guests.first() is some(name) => tab.click("Talk to {name}")
    :guest | :room => tab.click(css(".room.{room.name} .antic"))
  }
}

test "in any window, however a random evening ends, its winner shows, and its picture if that fits" {
  (width, height) = each(windows)
  set_time_limit(120s)
  var rng = random.new(width * height)
  tab = open_window(width, height)
  for press in LastPress.all {
    // The notice of a damaged scrapbook pushes the heading down.
    if rng.below(3) == 0 { tab.store(:local, "scrapbook", "damaged") }
    end_evening(tab, random_evening(any_party(edit rng)), press, edit rng)
    expect_ending_in_view(tab, height)
    wait(2s)
    expect_ending_in_view(tab, height)
  }
}

test "the picture shows in a window that's only just tall enough for it and the heading" {
  width = each(683, 844, 959)
  press = each(LastPress.all)
  set_time_limit(120s)
  var rng = random.new(width)
  evening = random_evening(any_party(edit rng))
  tab = open_window(width, 800)
  resume(tab, evening, evening.moves.size)
  height = height_of_ending(tab).ceil().to_int() else panic("it's a height")
  tab.resize(width, height)
  end_evening(tab, evening, press, edit rng)
  expect is_on_screen(tab, height, css(".ceremony"))
  expect_ending_in_view(tab, height)
}

test "the warning that an ending couldn't be saved doesn't cover the winner" {
  (width, height) = each((320, 320), (568, 320), (844, 390), (960, 320))
  set_time_limit(120s)
  tab = open_window(width, height)
  frighten_the_guests(tab)
  tab.set_storage_full(true)
  tab.click("Mingle on")
  expect shows(tab, height, css("h2", text: lou_wins))
  heading = tab.bounding_box(css("h2", text: lou_wins))
  expect heading.y + heading.height < tab.bounding_box(css(".save-warning")).y + 1.0
}

fn expect_top_of_page(tab: BrowserTab) { expect tab.bounding_box(css("html")).y == 0.0 }

test "the next party opens with its number and its judges on the screen, and Gary's panel does too" {
  (width, height) = each((844, 390), (950, 700), (683, 650), (375, 553), (390, 664))
  set_time_limit(120s)
  tab = open_window(width, height)
  dance_till_the_end(tab)
  tab.click("Go to another party")
  expect is_on_screen(tab, height, css("h1"))
  expect is_on_screen(tab, height, css("#party", text: "Party 2"))
  judges =
    "Tonight’s judges are Gary, Imani and Wendell. The ones to beat are Odile and Lou, with 22."
  expect shows(tab, height, css(".contest", text: judges))
  wait(1s)
  tab.tap("Talk to Gary")
  expect shows(tab, height, css(".panel h2", showing: "Gary"))
  expect shows(tab, height, css(".speech"))
}

test "trying a party again opens it at the top of the page" {
  (width, height) = each((320, 320), (568, 320), (844, 390), (390, 664), (1280, 480))
  set_time_limit(120s)
  tab = open_window(width, height)
  play_through(tab, undone_by_gossip)
  tab.click("Try this one again")
  expect_top_of_page(tab)
  expect tab.is_visible("Party 1") and tab.texts(css("#clock")) == ["9:00 pm 12 moves left"]
  expect tab.is_visible("You are a bear.")
}

test "starting over, and starting a party by its number, open it at the top of the page" {
  set_time_limit(120s)
  tab = open_window(844, 390)
  play_through(tab, [:antic(:dance)])
  tab.click("Start over")
  tab.click("Start again")
  expect_top_of_page(tab)
  play_through(tab, [:antic(:dance)])
  tab.click("Scrapbook")
  go_to_party(tab, "3")
  tab.click("Start the party")
  expect_top_of_page(tab)
  judges = "Tonight’s judges are Odile, Pruitt and Lou. The one to beat is Bea, with 24."
  expect shows(tab, 390, css(".contest", text: judges)) and tab.is_focused("Scrapbook")
}

type Start = another_party | again | by_entry | start_over | by_number | before_any_move

// How much of an evening has been played when a party is started in this way.
fn moves_before(start: Start, evening: Party, edit rng: random.Rng) -> Int {
  match start {
    :another_party | :again => evening.moves.size
    :by_entry | :start_over | :by_number => 1 + rng.below(evening.moves.size)
    :before_any_move => 0
  }
}

fn start_party(tab: BrowserTab, start: Start) {
  match start {
    :another_party => tab.click("Go to another party")
    :again => tab.click("Try this one again")
    :start_over => tab.click("Start over")
    :by_entry => {
      tab.click("Scrapbook")
      tab.click("Play {tab.texts(css(".entries td b"))[0].lower_ascii()}")
    }
    :by_number | :before_any_move => {
      tab.click("Scrapbook")
      tab.type("Party number", "3")
      tab.press("enter")
    }
  }

  wait(1s)
  for agreement in ["Start again", "Start the party"] {
    if tab.is_visible(agreement) { tab.click(agreement) }
  }
}

test "in any window, however a party is started, neither the page nor its panel is left scrolled" {
  (width, height) = each(windows)
  set_time_limit(120s)
  var rng = random.new(width * height)
  tab = open_window(width, height)
  first_visit = tab.bounding_box(css(".panel > :first-child")).y
  for start in Start.all {
    evening = random_evening(any_party(edit rng))
    resume(tab, evening, moves_before(start, evening, edit rng))
    scroll_at_random(tab, edit rng)
    start_party(tab, start)
    for pause in [0s, 2s] {
      wait(pause)
      expect_top_of_page(tab)
      expect tab.is_visible("You are a bear.")
      expect tab.bounding_box(css(".panel > :first-child")).y == first_visit
    }
  }
}

test "a fresh start that only catches up with another tab shows the reaction that it finds" {
  tab = open_window(844, 390)
  play_through(tab, undone_by_gossip)
  tab.store(:local, "party", json.encode(Saved.of(2, [:antic(:dance)])), is_heard: false)
  tab.click("Go to another party")
  expect shows(tab, 390, css("#reaction > :first-child"))
}
