// What's kept when storage is full, is damaged or loses its last writes.
import json
import random
import test_tabs { BrowserTab, css, open_tab, wait }
import ./helpers {
  act, befriending_lou, dance_till_the_end, dancing_at_2, dancing_at_3, expect_scrapbook, finish,
  finished, go_to_party, load_a_copy, lou_at_1, make_move, nearly_finished, open_ending, open_save,
  play_through, save_a_copy, scrapbook_of, walk_up,
}
import ./rules/party { Move, Party, replay }
import ./rules/party_number { PartyNumber }
import ./rules/saves { Saved, read_save }
import ./rules/scrapbook { Scrapbook, read_copy, write_copy }

with test_tabs

const the_copy = `{"kind":"bear_scrapbook","entries":[`
  + `[2,{"judges":["gary","imani","wendell"],"total":12,"best_rival":22,"aims":["welcome"]}]`
  + `],"friends":[]}`

fn is_warned(tab: BrowserTab) -> Bool {
  tab.has_text(css("body"), "Your changes couldn't be saved on this device.")
}

fn befriend_lou(tab: BrowserTab) {
  play_through(tab, befriending_lou)
  dance_till_the_end(tab)
}

test "a tab that couldn't store a copy shows another tab's friend, and later stores both" {
  set_time_limit(120s)
  first = open_tab("/")
  first.set_storage_full(true)
  _ = load_a_copy(first, the_copy)
  expect is_warned(first)
  first.set_storage_full(false)
  second = open_tab("/")
  befriend_lou(second)
  wait(1s)
  expect_scrapbook(first, [lou_at_1, dancing_at_2], ["Lou"])
  phone = open_tab("/", browser: "phone")
  expect load_a_copy(phone, save_a_copy(first)) == "Loaded a copy with 2 entries and 1 friend."
  expect is_warned(first)

  _ = load_a_copy(first, the_copy)
  for tab in [first, second] {
    expect not is_warned(tab)
    expect_scrapbook(tab, [lou_at_1, dancing_at_2], ["Lou"])
    tab.reload()
    expect_scrapbook(tab, [lou_at_1, dancing_at_2], ["Lou"])
  }
}

test "a tab that couldn't save a move catches up with another tab's evening, and saves its end" {
  set_time_limit(120s)
  first = open_tab("/")
  first.set_storage_full(true)
  play_through(first, [:antic(:dance)])
  expect is_warned(first)
  first.set_storage_full(false)
  second = open_tab("/")
  play_through(second, [:antic(:cake)])
  wait(1s)
  expect first.texts(css("#clock")) == ["9:15 pm 11 moves left"]
  expect first.texts(css("[data-aim=Supper] small")) == ["1 of 3 dishes"]
  dance_till_the_end(first)
  expect not is_warned(first)
  ending = first.texts(css(".panel"))
  for tab in [first, second] {
    tab.reload()
    expect tab.texts(css(".panel")) == ending
    expect_scrapbook(tab, ["Party 1 | Odile, Pruitt and Bea | 18 | 22 | the welcome"], [])
  }
}

test "a frozen tab that couldn't save a move catches up at its next one, and erases nothing" {
  elsewhere = each(
    `{"version":2,"number":5,"moves":[{"antic":"cake"},"mingle"]}`,
    `{"version":3,"number":5,"moves":["wink"]}`,
  )
  is_still_full = each(false, true)
  tab = open_tab("/")
  tab.set_storage_full(true)
  play_through(tab, [:antic(:dance)])
  tab.set_storage_full(is_still_full)
  tab.store(:local, "party", elsewhere, is_heard: false)
  act(tab, "Dance", "Dance")
  expect tab.stored(:local, "party") == elsewhere and tab.texts(css("#party")) == ["Party 5"]
  expect not is_warned(tab)
}

test "an evening that couldn't be saved plays on when room is made by clearing the storage" {
  tab = open_tab("/")
  play_through(tab, [:antic(:dance)])
  tab.set_storage_full(true)
  play_through(tab, [:antic(:cake)])
  tab.click("Dismiss")
  expect not is_warned(tab)
  play_through(tab, [:antic(:dance)])
  expect is_warned(tab)
  tab.store(:local, "party", none)
  tab.set_storage_full(false)
  play_through(tab, [:antic(:dance)])
  expect not is_warned(tab)
  tab.reload()
  expect tab.texts(css("#clock")) == ["10:00 pm 8 moves left"]
}

test "a friend who couldn't be stored is stored by the next ending or load, and the warning goes" {
  by_loading = each(false, true)
  set_time_limit(120s)
  tab = open_save(nearly_finished(1, befriending_lou))
  tab.set_storage_full(true)
  make_move(tab, :mingle)
  expect is_warned(tab)
  tab.set_storage_full(false)
  if by_loading { _ = load_a_copy(tab, the_copy) } else { finish(tab, 2, []) }
  expect not is_warned(tab)
  tab.reload()
  expect_scrapbook(tab, [lou_at_1, dancing_at_2], ["Lou"])
}

// What a tab has that it couldn't store.
data Held { scrapbook: Scrapbook = Scrapbook(), evening: Party? = none }

// A browser with two tabs, as README.md describes it.
data Model {
  is_full: Bool = false,
  scrapbook: Scrapbook = Scrapbook(),
  evening: Party = Party(1),
  held: List<Held> = [Held {}, Held {}],
}

fn Model.evening_in(self, tab: Int) -> Party { @held[tab].evening else @evening }

fn Model.scrapbook_in(self, tab: Int) -> Scrapbook {
  var both = copy @scrapbook
  both.merge(@held[tab].scrapbook)
  both
}

fn Model.store_evening(edit self, evening: Party) {
  if evening == @evening { return }
  @evening = evening
  for edit held in @held { held.evening = none }
}

fn Model.play(edit self, tab: Int, evening: Party) {
  @held[tab].evening = if @is_full and evening != @evening { some(evening) } else { none }
  if not @is_full { @store_evening(evening) }
  if evening.phase == :over { @add(tab, scrapbook_of([evening])) }
}

fn Model.add(edit self, tab: Int, news: Scrapbook) {
  @held[tab].scrapbook.merge(news)
  if not @is_full { @scrapbook = @scrapbook_in(tab) }
  if @scrapbook == @scrapbook_in(tab) { @held[tab].scrapbook = Scrapbook() }
}

fn any_ending(edit rng: random.Rng) -> Party {
  if rng.below(4) == 0 { return finished(1, befriending_lou) }
  finished(PartyNumber(1 + rng.below(6)), [])
}

// Presses the next button in an evening of dancing, and gives the evening that it should lead to.
fn press_on(tab: BrowserTab, take evening: Party) -> Party {
  if evening.phase == :over {
    tab.click("Try this one again")
    return Party(evening.plan.number)
  }

  move = if evening.phase == :reacting { Move.mingle } else { :antic(:dance) }
  walk_up(tab, move)
  make_move(tab, move)
  expect evening.play(move)
  evening
}

fn expect_as_modeled(tab: BrowserTab, model: Model, position: Int) {
  (evening, held) = (model.evening_in(position), model.held[position])
  expect tab.texts(css("#party")) == ["Party {evening.plan.number}"]
  expect tab.count(css(".house")) == if evening.phase == :over { 0 } else { 1 }
  expect tab.count(css("#reaction")) == if evening.phase == :reacting { 1 } else { 0 }
  if not held.scrapbook.is_empty() { expect is_warned(tab) }
  if held == Held {} { expect not is_warned(tab) }
  if not model.scrapbook_in(position).is_empty() {
    expect read_copy(save_a_copy(tab)) == model.scrapbook_in(position)
  }
}

test "whenever storage fills, each tab's copy has what's stored and what it couldn't store" {
  seed = each(0..6)
  set_time_limit(120s)
  tabs = [open_tab("/"), open_tab("/")]
  for tab in tabs { tab.set_frame_rate(4) }
  var rng = random.new(seed), model = Model {}
  for _ in 0..12 {
    if rng.below(3) == 0 {
      model.is_full = not model.is_full
      for tab in tabs { tab.set_storage_full(model.is_full) }
    }

    position = rng.below(2)
    tab = tabs[position]
    ended = any_ending(edit rng)
    match rng.below(7) {
      0 | 1 => model.play(position, press_on(tab, model.evening_in(position)))
      2 | 3 => {
        _ = load_a_copy(tab, write_copy(scrapbook_of([ended])))
        model.add(position, scrapbook_of([ended]))
      }
      4 | 5 => {
        // A third tab plays all of that evening but its last click.
        nearly = replay(ended.plan.number, ended.moves[..ended.moves.size - 1])
        tab.store(:local, "party", json.encode(Saved.of(nearly.plan.number, nearly.moves)))
        model.store_evening(nearly)
        wait(1s)
        model.play(position, press_on(tab, model.evening_in(position)))
      }
      else => {
        tab.reload()
        model.held[position] = Held {}
      }
    }

    wait(1s)
    for i, each_tab in tabs { expect_as_modeled(each_tab, model, i) }
    stored =
      (read_save(tab.stored(:local, "party") else `{}`) else panic("it's readable")).evening()
    expect replay(stored.number, stored.moves) == model.evening
  }
}

// The browser's texts, as they'd be on its disk if it wrote them now.
fn on_disk(tab: BrowserTab) -> Map<Text, Text?> {
  Map.of(tab.stored_keys(:local), key => (copy key, tab.stored(:local, key)))
}

// A browser that's killed goes back to the texts that it last wrote. slow/kill.mjs kills a real
// one.
fn kill_and_reopen(tab: BrowserTab, disk: Map<Text, Text?>) {
  wait(5s)
  for key in tab.stored_keys(:local) { tab.store(:local, key, none, is_heard: false) }
  for key, text in disk { tab.store(:local, key, text, is_heard: false) }
  tab.reload()
  wait(1s)
}

test "a friend and a loaded copy survive a kill that loses the evening's last moves" {
  set_time_limit(120s)
  tab = open_tab("/")
  play_through(tab, befriending_lou)
  disk = on_disk(tab)
  dance_till_the_end(tab)
  kill_and_reopen(tab, disk)
  expect tab.texts(css("#clock")) == ["9:45 pm 9 moves left"]
  expect_scrapbook(tab, [lou_at_1], ["Lou"])
  _ = load_a_copy(tab, the_copy)
  kill_and_reopen(tab, disk)
  expect_scrapbook(tab, [lou_at_1, dancing_at_2], ["Lou"])
  expect not is_warned(tab)
}

test "the page says so if an entry is stored, but can't be made safe from a kill" {
  tab = open_tab("/")
  tab.store(:local, "scrapbook", the_copy.replace(`"kind":"bear_scrapbook",`, ""))
  tab.set_storage_full(true)
  _ = load_a_copy(tab, the_copy)
  expect is_warned(tab)
  tab.set_storage_full(false)
  _ = load_a_copy(tab, the_copy)
  expect not is_warned(tab)
}

test "what a kill took is kept through a visit that has no room for it" {
  set_time_limit(120s)
  tab = open_tab("/")
  disk = on_disk(tab)
  _ = load_a_copy(tab, the_copy)
  tab.set_storage_full(true)
  kill_and_reopen(tab, disk)
  expect is_warned(tab)
  expect_scrapbook(tab, [dancing_at_2], [])
  tab.set_storage_full(false)
  tab.reload()
  wait(1s)
  expect not is_warned(tab)
  expect_scrapbook(tab, [dancing_at_2], [])
}

test "however far back a kill goes, the scrapbook has every ending and copy since it began" {
  seed = each(0..5)
  set_time_limit(120s)
  tab = open_tab("/")
  tab.set_frame_rate(4)
  var rng = random.new(seed), kept = Scrapbook(), disks = [on_disk(tab)].list()
  for _ in 0..8 {
    ended = any_ending(edit rng)
    if rng.below(5) == 0 {
      // The scrapbook starts again, and a kill may bring the damage back.
      tab.store(:local, "party", `{"version":2}`)
      tab.store(:local, "scrapbook", "damaged")
      tab.reload()
      (kept, disks) = (Scrapbook(), [on_disk(tab)])
    }

    if rng.below(2) == 0 {
      finish(tab, ended.plan.number, ended.moves.filter(move => move != :mingle))
    } else {
      _ = load_a_copy(tab, write_copy(scrapbook_of([ended])))
    }

    kept.enter(ended)
    wait(1s)
    disks.push(on_disk(tab))
    if rng.below(3) == 0 { continue }
    disks.truncate(1 + rng.below(disks.size))
    kill_and_reopen(tab, disks[disks.size - 1])
    expect read_copy(save_a_copy(tab)) == kept and not is_warned(tab)
  }
}

const notice =
  "Your scrapbook couldn't be read, so it starts again. If you saved a copy, you can load it."

fn has_notice(tab: BrowserTab) -> Bool { tab.texts(css(".panel > :first-child")) == [notice] }

// Spoils one entry, and reloads.
fn damage(tab: BrowserTab) {
  wait(1s)
  text = tab.stored(:local, "scrapbook") else panic("there's no scrapbook to damage")
  tab.store(:local, "scrapbook", text.replace("welcome", "pudding"))
  tab.reload()
  wait(1s)
}

test "a scrapbook that can't be read starts again with a notice, until a copy is loaded" {
  set_time_limit(120s)
  tab = open_tab("/")
  expect not has_notice(tab)
  befriend_lou(tab)
  tab.click("Go to another party")
  act(tab, "Dance", "Dance")
  damage(tab)
  expect tab.texts(css("#party, #clock")) == ["Party 2", "9:00 pm 11 moves left"]
  expect_scrapbook(tab, [], [])
  expect has_notice(tab)
  _ = load_a_copy(tab, the_copy)
  expect not has_notice(tab)
  tab.reload()
  expect_scrapbook(tab, [dancing_at_2], [])
  expect not has_notice(tab)
}

test "the notice is there at an ending too, though that's entered again" {
  set_time_limit(120s)
  tab = open_ending(1, befriending_lou)
  damage(tab)
  expect_scrapbook(tab, [lou_at_1], ["Lou"])
  expect has_notice(tab)
}

test "any damage gets the notice on any panel, until a move, a fresh start or a loaded copy" {
  (damaged, evening) = each(
    ("", Text(`{"version":2,"moves":[{"antic":"dance"},"mingle"]}`)),
    ("null", Text(`{"version":2,"moves":[{"antic":"dance"}]}`)),
    (`{"entries":[[`, Text(`{"version":3,"moves":["wink"]}`)),
    (`{"friends":["denise"]}`, nearly_finished(1, [])),
    (`{"entries":[[1,{"total":19}]]}`, json.encode(Saved.of(1, finished(1, []).moves))),
  )
  next = each("move", "start", "load")
  set_time_limit(120s)
  tab = open_save(evening)
  expect not has_notice(tab)
  tab.store(:local, "scrapbook", damaged)
  for _ in 0..2 {
    tab.reload()
    expect has_notice(tab)
  }

  // Mingling, looking round and choosing a wrong file aren't moves.
  if tab.count(css("#reaction")) == 1 { make_move(tab, :mingle) }
  is_over = tab.count(css(".house")) == 0
  for target in if is_over { List<Text>() } else { ["Talk to Gary", "Step away", "Dance"] } {
    tab.click(target)
    expect has_notice(tab)
  }

  _ = load_a_copy(tab, "bear")
  expect has_notice(tab)
  match next {
    "move" => tab.click(if is_over { "Try this one again" } else { css(".choice") })
    "start" => {
      tab.click("Scrapbook")
      go_to_party(tab, "3")
      if tab.is_visible("Start the party") { tab.click("Start the party") }
    }
    else => _ = load_a_copy(tab, the_copy)
  }

  expect not tab.is_visible(notice)
}

test "what was stored before there was a backup opens whole, and outlasts another ending" {
  set_time_limit(120s)
  dances = List.filled(3, Text(`{"antic":"dance"},"mingle"`)).join(",")
  tab = open_save(
    `{"version":2,"number":3,"moves":[` + dances + `]}`,
    scrapbook: `{"entries":[`
      + `[1,{"judges":["odile","pruitt","bea"],"total":19,"best_rival":22,"aims":["welcome","friend"]}],`
      + `[2,{"judges":["gary","imani","wendell"],"total":12,"best_rival":22,"aims":["welcome"]}]`
      + `],"friends":["lou"]}`,
  )
  expect tab.texts(css("#party, #clock")) == ["Party 3", "9:45 pm 9 moves left"]
  expect_scrapbook(tab, [lou_at_1, dancing_at_2], ["Lou"])
  expect not has_notice(tab) and not is_warned(tab)
  dance_till_the_end(tab)
  tab.reload()
  expect_scrapbook(tab, [lou_at_1, dancing_at_2, dancing_at_3], ["Lou"])
  expect not has_notice(tab) and not is_warned(tab)
}
