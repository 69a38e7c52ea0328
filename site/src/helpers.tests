// The steps, evenings and stored texts that several files of tests share.
import json
import random
import test_tabs { BrowserTab, css, open_blank_tab, wait }
import ./rules/guests { Guest }
import ./rules/house { Antic, Room }
import ./rules/juries { jury_at }
import ./rules/party { Move, Party }
import ./rules/party_number { PartyNumber, party_count }
import ./rules/saves { Saved }
import ./rules/scrapbook { Scrapbook }

// Opens the page in a browser that has this save, and perhaps a scrapbook.
pub fn open_save(saved: Str, scrapbook: Str? = none) -> BrowserTab {
  tab = open_blank_tab()
  tab.store(:local, "party", saved)
  if scrapbook is not none { tab.store(:local, "scrapbook", scrapbook) }
  tab.visit("/")
  tab
}

// Makes these moves, and dances with every one that's left.
pub fn finished(number: PartyNumber, moves: [Move]) -> Party {
  var party = Party(number)
  for move in moves { expect party.play(move) and party.play(:mingle) }
  while party.phase != :over { expect party.play(:antic(:dance)) and party.play(:mingle) }
  party
}

pub fn legal_moves(party: Party) -> List<Move> {
  var moves = Antic.all.map(antic => Move.antic(antic))
  for guest in Guest.all {
    moves.extend([:answer(guest, 0), :answer(guest, 1), :answer(guest, 2), :confess(guest)])
  }

  moves.filter(move => party.allows(move))
}

// Plays a whole evening by moves that are picked at random from those allowed. A table in
// rules/judging.tests records what these evenings score, so the picks have to stay as they are.
pub fn random_evening(number: PartyNumber) -> Party {
  var party = Party(number), rng = random.new(number)
  while party.phase != :over {
    moves = legal_moves(party)
    expect party.play(moves[rng.below(moves.size)]) and party.play(:mingle)
  }

  party
}

pub fn scrapbook_of(evenings: [Party]) -> Scrapbook {
  var scrapbook = Scrapbook()
  for party in evenings { scrapbook.enter(party) }
  scrapbook
}

pub fn any_ending(edit rng: random.Rng) -> Party {
  if rng.below(4) == 0 { return finished(1, befriending_lou) }
  finished(PartyNumber(1 + rng.below(6)), [])
}

// The save of a `finished` evening, just before its last click.
pub fn nearly_finished(number: PartyNumber, moves: [Move]) -> Text {
  played = finished(number, moves).moves
  json.encode(Saved.of(number, played[..played.size - 1]))
}

// Makes the last click of that evening, as if the rest had been played in another tab.
pub fn finish(tab: BrowserTab, number: PartyNumber, moves: [Move]) {
  tab.store(:local, "party", nearly_finished(number, moves))
  make_move(tab, :mingle)
}

pub fn open_ending(number: PartyNumber, moves: [Move]) -> BrowserTab {
  tab = open_save(nearly_finished(number, moves))
  make_move(tab, :mingle)
  tab
}

// This is the second answer to Odile's first question.
pub const film = "A film, for eleven seconds. I did my own stunt."

// Gives the answer that has these words.
pub fn say(tab: BrowserTab, guest: Str, words: Str) {
  tab.click("Talk to {guest}")
  tab.click(css(".choice .words", text: words))
}

// Does the antic that has these words, which is reached by one of the rooms' buttons.
pub fn act(tab: BrowserTab, button: Str, words: Str) {
  tab.click(button)
  tab.click(css(".choice .words", text: words))
}

pub fn confess(tab: BrowserTab, guest: Str) {
  tab.click("Talk to {guest}")
  tab.click(css(".confession"))
}

table room_button(room: Room) -> Str {
  :library     => "Scratch"
  :balcony     => "Roar"
  :dining_room => "Eat"
  :ballroom    => "Dance"
}

// Opens the panel that offers this move.
pub fn walk_up(tab: BrowserTab, move: Move) {
  match move {
    :answer(guest, _) | :confess(guest) => tab.click("Talk to {guest.called}")
    :antic(antic) => tab.click(room_button(antic.room))
    :mingle => {}
  }
}

// Presses this move's button in the open panel.
pub fn make_move(tab: BrowserTab, move: Move) {
  match move {
    :answer(_, choice) => tab.click(css(".choice:nth-child({choice + 1})"))
    :confess(_) => tab.click(css(".confession"))
    :antic(antic) => tab.click(css(".choice .words", text: antic.label))
    :mingle => tab.click(css(".panel .primary"))
  }
}

// Makes each move by the page's own buttons, and mingles after it.
pub fn play_through(tab: BrowserTab, moves: [Move]) {
  for move in moves {
    if move == :mingle { continue }
    walk_up(tab, move)
    make_move(tab, move)
    make_move(tab, :mingle)
  }
}

pub fn dance_till_the_end(tab: BrowserTab) {
  while tab.count(css(".house")) == 1 { play_through(tab, [:antic(:dance)]) }
}

// The party's number, as the page has saved it.
pub fn saved_number(tab: BrowserTab) -> Int {
  json.parse(tab.stored(:local, "party") else panic("nothing is saved")).at("number").int()
}

pub fn expect_fresh_party(tab: BrowserTab, number: PartyNumber) {
  expect tab.texts(css("#clock")) == ["9:00 pm 12 moves left"]
  for room in Room.all {
    expect tab.texts(css(".guest.{room.name} .name"))
      == Party(number).guests_in(room).map(guest => Text(guest.called))
  }
}

pub fn scorecard(tab: BrowserTab) -> List<Text> {
  tab.texts(css(".scorecard tbody td")).chunks(5).map(row => row.join(" "))
}

// These are entries as the scrapbook shows them.
pub const dancing_at_1 = "Party 1 | Odile, Pruitt and Bea | 16 | 22 | the welcome"
pub const dancing_at_2 = "Party 2 | Gary, Imani and Wendell | 12 | 22 | the welcome"
pub const dancing_at_3 = "Party 3 | Odile, Pruitt and Lou | 17 | 24 | the welcome"
pub const lou_at_1 = "Party 1 | Odile, Pruitt and Bea | 19 | 22 | the welcome and a friend"
pub const tie_at_2 = "Party 2 | Gary, Imani and Wendell | 22 | 22 | the prize and the welcome"

// Reads the scrapbook's entries and its friends, and closes it again.
pub fn expect_scrapbook(tab: BrowserTab, entries: [Text], friends: [Text]) {
  tab.click("Scrapbook")
  expect shown_entries(tab) == entries
  expect tab.has_text(css(".drawer"), "Your scrapbook is empty.") == entries.is_empty()
  expect tab.texts(css("#friend-count")) == ["{friends.size} of 7 friends"]
  expect tab.texts(css(".friends span"))
    == ["Odile", "Pruitt", "Bea", "Gary", "Imani", "Lou", "Wendell"]
  expect tab.texts(css(".befriended span")) == friends
  expect tab.texts(css(".befriended b")) == List.filled(friends.size, Text("Friend"))
  tab.click("Close")
}

pub fn shown_entries(tab: BrowserTab) -> List<Text> {
  tab.texts(css(".entries tbody td:not(:empty)")).chunks(6).map(row => row[..5].join(" | "))
}

// Asks for a party in the open scrapbook.
pub fn go_to_party(tab: BrowserTab, typed: Str) {
  tab.type("Party number", typed)
  tab.click("Go")
}

// The longest entry for each party but that one, as they're stored, in reverse order.
pub fn entries_for_all_but(left_out: PartyNumber) -> Text {
  rest = `"total":25,"best_rival":22,"aims":["prize","welcome","supper","friend"]`
  var entries = List<Text>()
  for number in reverse 1..=party_count {
    if number == left_out { continue }
    judges = json.encode(jury_at(number).map(judge => Text(judge.name)))
    entries.push("[{number}," + `{"judges":` + judges + "," + rest + `}]`)
  }

  entries.join(",")
}

// Saves a copy, and gives the text of the one file that that downloads.
pub fn save_a_copy(tab: BrowserTab) -> Text {
  (earlier, evening) = (tab.downloads().size, tab.stored(:local, "party"))
  tab.click("Scrapbook")
  tab.click("Save a copy")
  tab.click("Close")
  files = tab.downloads()
  expect files[earlier..].map(file => file.name) == ["bear-scrapbook.json"]
  expect tab.stored(:local, "party") == evening
  files[earlier].text()
}

// Chooses a file in the open scrapbook, and gives what the page says of it.
pub fn choose_a_copy(tab: BrowserTab, contents: [u8]) -> Text {
  evening = tab.stored(:local, "party")
  tab.add_file("bear-scrapbook.json", "application/json", contents)
  tab.type("Load a copy", "bear-scrapbook.json")
  wait(1s)
  expect tab.stored(:local, "party") == evening
  tab.texts(css("#copy-report")).join("")
}

// Opens the scrapbook to do that, and closes it again.
pub fn load_a_copy(tab: BrowserTab, contents: [u8]) -> Text {
  tab.click("Scrapbook")
  said = choose_a_copy(tab, contents)
  tab.click("Close")
  said
}

// A copy that has `lou_at_1`, `tie_at_2` and Lou.
pub const two_entries = `{"kind":"bear_scrapbook","entries":[`
  + `[1,{"judges":["odile","pruitt","bea"],"total":19,"best_rival":22,"aims":["welcome","friend"]}],`
  + `[2,{"judges":["gary","imani","wendell"],"total":22,"best_rival":22,"aims":["prize","welcome"]}]`
  + `],"friends":["lou"]}`

pub const two_entries_stored = two_entries.replace(`"kind":"bear_scrapbook",`, "")

// A copy that has just `dancing_at_2`.
pub const one_entry = `{"kind":"bear_scrapbook","entries":[`
  + `[2,{"judges":["gary","imani","wendell"],"total":12,"best_rival":22,"aims":["welcome"]}]`
  + `],"friends":[]}`

pub fn is_warned(tab: BrowserTab) -> Bool {
  tab.has_text(css("body"), "Your changes couldn't be saved on this device.")
}

// The browser's texts, as they'd be on its disk if it wrote them now.
pub fn on_disk(tab: BrowserTab) -> Map<Text, Text?> {
  Map.of(tab.stored_keys(:local), key => (copy key, tab.stored(:local, key)))
}

// A browser that's killed goes back to the texts that it last wrote. slow/kill.mjs kills a real
// one.
pub fn kill_and_reopen(tab: BrowserTab, disk: Map<Text, Text?>) {
  wait(5s)
  for key in tab.stored_keys(:local) { tab.store(:local, key, none, is_heard: false) }
  for key, text in disk { tab.store(:local, key, text, is_heard: false) }
  tab.reload()
  wait(1s)
}

// These are whole evenings at the first party.
pub const perfect_evening: List<Move> = [
  :antic(:trifle), :answer(:lou, 0), :confess(:lou), :answer(:gary, 0), :antic(:salmon),
  :antic(:cake), :antic(:dance), :antic(:scratch), :answer(:imani, 2), :answer(:wendell, 0),
  :answer(:imani, 2), :answer(:odile, 1),
]

pub const tied_evening: List<Move> = [
  :answer(:gary, 2), :antic(:scratch), :antic(:cake), :antic(:trifle), :answer(:odile, 0),
  :answer(:lou, 2), :antic(:roar), :answer(:imani, 2), :answer(:odile, 1), :antic(:roar),
  :answer(:odile, 2), :antic(:dance),
]

pub const won_in_absence: List<Move> = [
  :antic(:roar), :antic(:cake), :antic(:trifle), :answer(:imani, 2), :antic(:scratch),
  :antic(:dance), :answer(:wendell, 0), :answer(:pruitt, 1), :answer(:wendell, 1),
  :answer(:odile, 1), :answer(:gary, 1),
]

pub const undone_by_gossip: List<Move> = [:antic(:cake), :answer(:gary, 1), :answer(:gary, 2)]

// This is only the start of one.
pub const befriending_lou: List<Move> = [:antic(:trifle), :answer(:lou, 0), :confess(:lou)]
