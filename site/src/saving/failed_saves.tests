// What happens when storage is full: first to the evening, then to the scrapbook, and then to both
// in two tabs. Two tests of other rules fill it too: spotlight.tests sees that the warning leaves
// the winner in view, and fresh_start.tests asks its questions about an unsaved evening.
import json
import random
import test_tabs { BrowserTab, css, open_tab, wait }
import ../helpers {
  act, any_ending, befriending_lou, choose_a_copy, dance_till_the_end, dancing_at_2,
  expect_scrapbook, film, finish, is_warned, kill_and_reopen, load_a_copy, lou_at_1, make_move,
  nearly_finished, on_disk, one_entry, open_save, play_through, save_a_copy, say, scrapbook_of,
  two_entries, two_entries_stored, walk_up,
}
import ../rules/party { Move, Party, replay }
import ../rules/saves { Saved, read_save }
import ../rules/scrapbook { Scrapbook, read_copy, write_copy }

with test_tabs

test "the game goes on when it can't be saved" {
  tab = open_tab("/")
  tab.set_storage_full(true)
  say(tab, "Odile", film)
  tab.click("Mingle on")
  expect tab.texts(css("#clock")) == ["9:15 pm 11 moves left"]
}

test "an evening that filled the storage can be started over, and is saved once there's room" {
  tab = open_tab("/")
  play_through(tab, [:antic(:dance)])
  tab.set_storage_full(true)
  play_through(tab, [:antic(:roar), :antic(:cake)])
  expect tab.texts(css("#clock")) == ["9:45 pm 9 moves left"]
  tab.click("Start over")
  tab.click("Start again")
  expect tab.is_visible("You are a bear.")
  tab.set_storage_full(false)
  say(tab, "Odile", film)
  tab.reload()
  expect tab.is_visible(film) and tab.texts(css("#clock")) == ["9:00 pm 11 moves left"]
}

test "a tab that couldn't save a move catches up with another tab's evening, and saves its end" {
  set_time_limit(120s)
  first = open_tab("/")
  first.set_storage_full(true)
  play_through(first, [:antic(:dance)])
  expect is_warned(first)
  first.set_storage_full(false)
  second = open_tab("/")
  play_through(second, [:antic(:cake)])
  wait(1s)
  expect first.texts(css("#clock")) == ["9:15 pm 11 moves left"]
  expect first.texts(css("[data-aim=Supper] small")) == ["1 of 3 dishes"]
  dance_till_the_end(first)
  expect not is_warned(first)
  ending = first.texts(css(".panel"))
  for tab in [first, second] {
    tab.reload()
    expect tab.texts(css(".panel")) == ending
    expect_scrapbook(tab, ["Party 1 | Odile, Pruitt and Bea | 18 | 22 | the welcome"], [])
  }
}

test "a frozen tab that couldn't save a move catches up at its next one, and erases nothing" {
  elsewhere = each(
    `{"version":2,"number":5,"moves":[{"antic":"cake"},"mingle"]}`,
    `{"version":3,"number":5,"moves":["wink"]}`,
  )
  is_still_full = each(false, true)
  tab = open_tab("/")
  tab.set_storage_full(true)
  play_through(tab, [:antic(:dance)])
  tab.set_storage_full(is_still_full)
  tab.store(:local, "party", elsewhere, is_heard: false)
  act(tab, "Dance", "Dance")
  expect tab.stored(:local, "party") == elsewhere and tab.texts(css("#party")) == ["Party 5"]
  expect not is_warned(tab)
}

test "an evening that couldn't be saved plays on when room is made by clearing the storage" {
  tab = open_tab("/")
  play_through(tab, [:antic(:dance)])
  tab.set_storage_full(true)
  play_through(tab, [:antic(:cake)])
  tab.click("Dismiss")
  expect not is_warned(tab)
  play_through(tab, [:antic(:dance)])
  expect is_warned(tab)
  tab.store(:local, "party", none)
  tab.set_storage_full(false)
  play_through(tab, [:antic(:dance)])
  expect not is_warned(tab)
  tab.reload()
  expect tab.texts(css("#clock")) == ["10:00 pm 8 moves left"]
}

test "the best is kept while the storage is full, and saved once there's room" {
  tab = open_save(nearly_finished(1, befriending_lou))
  tab.set_storage_full(true)
  tab.click("Hear the results")
  expect tab.has_text(css(".best"), "19 against 22")
  tab.set_storage_full(false)
  tab.click("Go to another party")
  dance_till_the_end(tab)
  tab.reload()
  finish(tab, 1, [])
  expect tab.has_text(css(".best"), "19 against 22")
}

test "a copy has an entry that the browser had no room to store" {
  set_time_limit(120s)
  tab = open_tab("/")
  tab.store(:local, "scrapbook", two_entries_stored.replace("19", "17"))
  tab.set_storage_full(true)
  play_through(tab, befriending_lou)
  dance_till_the_end(tab)
  expect save_a_copy(tab) == two_entries
}

test "the page says so if it has no room to store a loaded copy" {
  tab = open_tab("/")
  tab.set_storage_full(true)
  tab.click("Scrapbook")
  expect choose_a_copy(tab, two_entries) == "Loaded a copy with 2 entries and 1 friend."
  expect tab.has_text(css(".drawer"), "Your changes couldn't be saved on this device.")
}

test "a tab that couldn't store a copy shows another tab's friend, and later stores both" {
  set_time_limit(120s)
  first = open_tab("/")
  first.set_storage_full(true)
  _ = load_a_copy(first, one_entry)
  expect is_warned(first)
  first.set_storage_full(false)
  second = open_tab("/")
  play_through(second, befriending_lou)
  dance_till_the_end(second)
  wait(1s)
  expect_scrapbook(first, [lou_at_1, dancing_at_2], ["Lou"])
  phone = open_tab("/", browser: "phone")
  expect load_a_copy(phone, save_a_copy(first)) == "Loaded a copy with 2 entries and 1 friend."
  expect is_warned(first)

  _ = load_a_copy(first, one_entry)
  for tab in [first, second] {
    expect not is_warned(tab)
    expect_scrapbook(tab, [lou_at_1, dancing_at_2], ["Lou"])
    tab.reload()
    expect_scrapbook(tab, [lou_at_1, dancing_at_2], ["Lou"])
  }
}

test "a friend who couldn't be stored is stored by the next ending or load, and the warning goes" {
  by_loading = each(false, true)
  set_time_limit(120s)
  tab = open_save(nearly_finished(1, befriending_lou))
  tab.set_storage_full(true)
  make_move(tab, :mingle)
  expect is_warned(tab)
  tab.set_storage_full(false)
  if by_loading { _ = load_a_copy(tab, one_entry) } else { finish(tab, 2, []) }
  expect not is_warned(tab)
  tab.reload()
  expect_scrapbook(tab, [lou_at_1, dancing_at_2], ["Lou"])
}

test "the page says so if an entry is stored, but can't be made safe from a kill" {
  tab = open_tab("/")
  tab.store(:local, "scrapbook", one_entry.replace(`"kind":"bear_scrapbook",`, ""))
  tab.set_storage_full(true)
  _ = load_a_copy(tab, one_entry)
  expect is_warned(tab)
  tab.set_storage_full(false)
  _ = load_a_copy(tab, one_entry)
  expect not is_warned(tab)
}

test "what a kill took is kept through a visit that has no room for it" {
  set_time_limit(120s)
  tab = open_tab("/")
  disk = on_disk(tab)
  _ = load_a_copy(tab, one_entry)
  tab.set_storage_full(true)
  kill_and_reopen(tab, disk)
  expect is_warned(tab)
  expect_scrapbook(tab, [dancing_at_2], [])
  tab.set_storage_full(false)
  tab.reload()
  wait(1s)
  expect not is_warned(tab)
  expect_scrapbook(tab, [dancing_at_2], [])
}

// What a tab has that it couldn't store.
data Held { scrapbook: Scrapbook = Scrapbook(), evening: Party? = none }

// A browser with two tabs, as README.md describes it.
data Model {
  is_full: Bool = false,
  scrapbook: Scrapbook = Scrapbook(),
  evening: Party = Party(1),
  held: List<Held> = [Held {}, Held {}],
}

fn Model.evening_in(self, tab: Int) -> Party { @held[tab].evening else @evening }

fn Model.scrapbook_in(self, tab: Int) -> Scrapbook {
  var both = copy @scrapbook
  both.merge(@held[tab].scrapbook)
  both
}

fn Model.store_evening(edit self, evening: Party) {
  if evening == @evening { return }
  @evening = evening
  for edit held in @held { held.evening = none }
}

fn Model.play(edit self, tab: Int, evening: Party) {
  @held[tab].evening = if @is_full and evening != @evening { some(evening) } else { none }
  if not @is_full { @store_evening(evening) }
  if evening.phase == :over { @add(tab, scrapbook_of([evening])) }
}

fn Model.add(edit self, tab: Int, news: Scrapbook) {
  @held[tab].scrapbook.merge(news)
  if not @is_full { @scrapbook = @scrapbook_in(tab) }
  if @scrapbook == @scrapbook_in(tab) { @held[tab].scrapbook = Scrapbook() }
}

// Presses the next button in an evening of dancing, and gives the evening that it should lead to.
fn press_on(tab: BrowserTab, take evening: Party) -> Party {
  if evening.phase == :over {
    tab.click("Try this one again")
    return Party(evening.plan.number)
  }

  move = if evening.phase == :reacting { Move.mingle } else { :antic(:dance) }
  walk_up(tab, move)
  make_move(tab, move)
  expect evening.play(move)
  evening
}

fn expect_as_modeled(tab: BrowserTab, model: Model, position: Int) {
  (evening, held) = (model.evening_in(position), model.held[position])
  expect tab.texts(css("#party")) == ["Party {evening.plan.number}"]
  expect tab.count(css(".house")) == if evening.phase == :over { 0 } else { 1 }
  expect tab.count(css("#reaction")) == if evening.phase == :reacting { 1 } else { 0 }
  if not held.scrapbook.is_empty() { expect is_warned(tab) }
  if held == Held {} { expect not is_warned(tab) }
  if not model.scrapbook_in(position).is_empty() {
    expect read_copy(save_a_copy(tab)) == model.scrapbook_in(position)
  }
}

test "whenever storage fills, each tab's copy has what's stored and what it couldn't store" {
  seed = each(0..6)
  set_time_limit(120s)
  tabs = [open_tab("/"), open_tab("/")]
  for tab in tabs { tab.set_frame_rate(4) }
  var rng = random.new(seed), model = Model {}
  for _ in 0..12 {
    if rng.below(3) == 0 {
      model.is_full = not model.is_full
      for tab in tabs { tab.set_storage_full(model.is_full) }
    }

    position = rng.below(2)
    tab = tabs[position]
    ended = any_ending(edit rng)
    match rng.below(7) {
      0 | 1 => model.play(position, press_on(tab, model.evening_in(position)))
      2 | 3 => {
        _ = load_a_copy(tab, write_copy(scrapbook_of([ended])))
        model.add(position, scrapbook_of([ended]))
      }
      4 | 5 => {
        // A third tab plays all of that evening but its last click.
        nearly = replay(ended.plan.number, ended.moves[..ended.moves.size - 1])
        tab.store(:local, "party", json.encode(Saved.of(nearly.plan.number, nearly.moves)))
        model.store_evening(nearly)
        wait(1s)
        model.play(position, press_on(tab, model.evening_in(position)))
      }
      else => {
        tab.reload()
        model.held[position] = Held {}
      }
    }

    wait(1s)
    for i, each_tab in tabs { expect_as_modeled(each_tab, model, i) }
    stored =
      (read_save(tab.stored(:local, "party") else `{}`) else panic("it's readable")).evening()
    expect replay(stored.number, stored.moves) == model.evening
  }
}
