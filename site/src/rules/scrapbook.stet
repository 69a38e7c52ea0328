// The best evening at each party, and the friends from all of them.
import json { Json }
import ./ending { Aim, achieves }
import ./guests { Guest }
import ./judging { bear_card, score_to_beat }
import ./party { Party }
import ./party_number { PartyNumber }
import ./wording { joined }

// This is what an ending showed. None of it is worked out again from the party's number, so new
// rules can't change it.
pub data Entry { judges: List<Guest>, total: Int, best_rival: Int, aims: List<Aim> }

// Only `enter` and `merge` can change one.
pub type Scrapbook {
  pub readonly entries: Map<PartyNumber, Entry> = Map(),
  pub readonly friends: List<Guest> = [],
}

pub Scrapbook is Json

pub fn Scrapbook.new() -> Scrapbook { Scrapbook {} }

pub fn entry_for(party: Party) -> Entry {
  claim result.judges == party.plan.judges
  claim result.total == bear_card(party).total()
  claim result.best_rival == score_to_beat(party.plan.judges)
  claim every aim: Aim {
    result.aims.count(it => it == aim) == if achieves(party, aim) { 1 } else { 0 }
  }

  Entry {
    judges: party.plan.judges,
    total: bear_card(party).total(),
    best_rival: score_to_beat(party.plan.judges),
    aims: Aim.all.filter(aim => achieves(party, aim)),
  }
}

pub fn Entry.aims_in_words(self) -> Text {
  if @aims.is_empty() { "no aims" } else { joined(@aims.map(aim => Text(aim.words))) }
}

fn Entry.beats(self, other: Entry) -> Bool { (@aims.size, @total) > (other.aims.size, other.total) }

pub fn Scrapbook.enter(edit self, party: Party) {
  spec before = old self
  spec number = party.plan.number
  spec tonight = entry_for(party)

  // An unfinished evening is never entered.
  claim if party.phase != :over { identical(self, before) }

  // A party's entry is the evening with the most aims, then the highest total, then the earliest.
  claim if party.phase == :over {
    if before.entries.get(number) is some(best)
        and (best.aims.size > tonight.aims.size
          or (best.aims.size == tonight.aims.size and best.total >= tonight.total)) {
      @entries.get(number) == best
    } else {
      @entries.get(number) == tonight
    }
  }

  claim every other: PartyNumber {
    other == number or @entries.get(other) == before.entries.get(other)
  }

  // A friend counts from any finished evening, whether or not it's the best.
  claim every guest: Guest {
    @friends.has(guest)
      == (before.friends.has(guest) or (party.phase == :over and party.friend() == guest))
  }

  // No entry is ever lost, or traded for a worse one.
  claim keeps_up_with(self, before)

  if party.phase != :over { return }
  if party.friend() is some(friend) and not @friends.has(friend) { @friends.push(friend) }
  @keep_best(party.plan.number, entry_for(party))
}

// Adds what a copy held.
pub fn Scrapbook.merge(edit self, loaded: Scrapbook) {
  spec before = old self

  // A new browser gets exactly the scrapbook that was saved.
  claim if before == Scrapbook() { self == loaded }

  // A party's entry is the one with the most aims, then the highest total, then the one that was
  // here.
  claim every number: PartyNumber {
    @entries.get(number) == match (before.entries.get(number), loaded.entries.get(number)) {
      (some(ours), some(theirs)) => if ours.aims.size > theirs.aims.size
          or (ours.aims.size == theirs.aims.size and ours.total >= theirs.total) {
        some(ours)
      } else {
        some(theirs)
      }
      (ours, none) => ours
      (none, theirs) => theirs
    }
  }

  claim every guest: Guest {
    @friends.has(guest) == (before.friends.has(guest) or loaded.friends.has(guest))
  }

  // No entry of either is lost, or traded for a worse one.
  claim keeps_up_with(self, before) and keeps_up_with(self, loaded)

  @friends += loaded.friends.filter(friend => not @friends.has(friend))
  for number, entry in loaded.entries { @keep_best(number, entry) }
}

fn Scrapbook.keep_best(edit self, number: PartyNumber, entry: Entry) {
  if @entries.get(number) is some(best) and not entry.beats(best) { return }
  @entries[number] = entry
}

spec fn keeps_up_with(scrapbook: Scrapbook, other: Scrapbook) -> Bool {
  every number, earlier in other.entries {
    scrapbook.entries.get(number) is some(later)
      and later.aims.size >= earlier.aims.size
      and (later.aims.size > earlier.aims.size or later.total >= earlier.total)
  }
}

pub fn Scrapbook.in_order(self) -> List<(PartyNumber, Entry)> {
  claim is_permutation(result, @entries.map((number, entry) => (number, entry)))
  claim every i in 1..result.size { result[i - 1].0 <= result[i].0 }

  @entries.map((number, entry) => (number, entry)).sorted_by(listed => listed.0)
}

pub fn Scrapbook.is_empty(self) -> Bool { @entries.is_empty() and @friends.is_empty() }

// What's in a copy's file. Its fields have no defaults, so that other JSON isn't taken for an empty
// scrapbook. It has no version of the rules, since no entry depends on them.
data CopyFile { kind: CopyKind, entries: Map<PartyNumber, Entry>, friends: List<Guest> }
type CopyKind = bear_scrapbook

CopyFile is Json { is_saved = true }

pub fn write_copy(scrapbook: Scrapbook) -> Text {
  claim read_copy(result) == scrapbook

  json.encode(CopyFile {
    kind: :bear_scrapbook,
    entries: scrapbook.entries,
    friends: scrapbook.friends,
  })
}

// A file that has anything which this page doesn't know is refused, and not read in part.
pub fn read_copy(bytes: [u8]) -> Scrapbook? {
  file = json.decode_saved<CopyFile>(bytes) catch _ { return none }
  Scrapbook { entries: file.entries, friends: file.friends }
}

// Whether a file that starts with these bytes is worth reading. An editor may have put a byte-order
// mark before the brace.
pub fn could_start_copy(start: [u8]) -> Bool { start.has('{') }
