import json
import ../helpers {
  befriending_lou, finished, random_evening, scrapbook_of, undone_by_gossip, won_in_absence,
}
import ./party { replay }

test "an evening isn't entered until its last mingle" {
  moves = finished(1, befriending_lou).moves
  for count in 0..moves.size {
    expect scrapbook_of([replay(1, moves[..count])]) == Scrapbook()
  }

  expect scrapbook_of([replay(1, moves)]).friends == [:lou]
}

test "a shared prize counts, and so does one that's won in the bear's absence" {
  expect entry_for(finished(2, [:answer(:gary, 0), :antic(:scratch)])) == Entry {
    judges: [:gary, :imani, :wendell],
    total: 22,
    best_rival: 22,
    aims: [:prize, :welcome],
  }

  expect entry_for(finished(1, won_in_absence)).aims == [:prize]
  expect entry_for(finished(1, undone_by_gossip)).aims == []
}

test "of two evenings with as many aims and the same total, the earlier stays" {
  earlier = Entry { judges: [:odile, :pruitt, :bea], total: 16, best_rival: 22, aims: [:supper] }
  var scrapbook = Scrapbook { entries: Map.of([1], _ => (1, earlier)) }
  party = finished(1, [])
  expect entry_for(party) == Entry { ..earlier, aims: [:welcome] }
  scrapbook.enter(party)
  expect scrapbook.entries.values() == [earlier]
}

// With so few parties, most evenings meet an earlier one.
type FewParties = Int where 1 <= it <= 3
type Evenings = List<(FewParties, u8)> where it.size <= 10

// Each party is played with the moves of some other, as far as they go there.
fn evenings_from(picks: Evenings) -> List<Party> {
  picks.map(((number, seed)) => replay(number, random_evening(Int(seed) + 1).moves))
}

test "a scrapbook agrees with a list of every evening, and reads back" (picks: Evenings) {
  evenings = evenings_from(picks)
  ended = evenings.filter(party => party.phase == :over)
  scrapbook = scrapbook_of(evenings)
  for number in 1..=3 {
    results = ended.filter(party => party.plan.number == number).map(entry_for)
    ranked = results.sorted_by(entry => (-entry.aims.size, -entry.total))
    expect scrapbook.entries.get(number) == ranked.first()
  }

  expect scrapbook.friends == Set.of(ended.filter_map(party => party.friend())).keys()
  expect json.try_decode<Scrapbook>(json.encode(scrapbook)) == scrapbook
}

test "a copy's entry comes in only where it's better, and the friends of both stay" {
  entry = Entry { judges: [:odile, :pruitt, :bea], total: 16, best_rival: 22, aims: [:welcome] }
  (loaded_entry, is_better) = each(
    (Entry { ..entry, total: 9, aims: [:welcome, :supper] }, true),
    (Entry { ..entry, total: 17 }, true),
    (Entry { judges: [:odile, :bea, :lou], total: 16, best_rival: 12, aims: [:prize] }, false),
    (Entry { ..entry, total: 15 }, false),
    (Entry { ..entry, total: 30, aims: [] }, false),
  )

  var scrapbook = Scrapbook { entries: Map.of([1, 2], at => (at, entry)), friends: [:lou, :bea] }
  scrapbook.merge(Scrapbook {
    entries: Map.of([3, 2], at => (at, loaded_entry)),
    friends: [:gary, :lou],
  })

  expect scrapbook.in_order()
    == [(1, entry), (2, if is_better { loaded_entry } else { entry }), (3, loaded_entry)]
  expect scrapbook.friends == [:lou, :bea, :gary]
}

test "merging a copy is like playing its evenings next, even if it's done twice" (
  here: Evenings,
  elsewhere: Evenings,
) {
  (ours, theirs) = (evenings_from(here), evenings_from(elsewhere))
  var scrapbook = scrapbook_of(ours)
  for _ in 0..2 {
    scrapbook.merge(scrapbook_of(theirs))
    expect scrapbook == scrapbook_of(ours + theirs)
  }
}

// People keep their copies, so every later version of the page has to read this one.
const first_copy = `{"kind":"bear_scrapbook","entries":[`
  + `[2,{"judges":["odile","bea","lou"],"total":27,"best_rival":19,"aims":["prize","supper"]}],`
  + `[1,{"judges":["odile","pruitt","bea"],"total":11,"best_rival":22,"aims":[]}]`
  + `],"friends":["wendell","odile"]}`

test "a copy is read just as it was written, whatever today's rules would give" {
  scrapbook = read_copy(first_copy) else panic("the copy was refused")
  expect scrapbook.in_order() == [
    (1, Entry { judges: [:odile, :pruitt, :bea], total: 11, best_rival: 22, aims: [] }),
    (2, Entry { judges: [:odile, :bea, :lou], total: 27, best_rival: 19, aims: [:prize, :supper] }),
  ]
  expect scrapbook.friends == [:wendell, :odile]
  expect write_copy(scrapbook) == first_copy
}

test "a copy that's cut short anywhere is refused" {
  for size in 0..first_copy.size { expect read_copy(first_copy[..size]) is none }
}

test "a copy with one part that can't be read is refused whole" {
  (part, damaged) = each(
    (`"kind":"bear_scrapbook",`, ""),
    ("bear_scrapbook", "stamp_album"),
    (`,"friends":["wendell","odile"]`, ""),
    (`["wendell","odile"]`, "null"),
    (`"friends"`, `"hats":[],"friends"`),
    ("wendell", "denise"),
    ("supper", "pudding"),
    (`"total":11,`, ""),
    (`"total":11`, `"total":1.5`),
    ("[1,", "[0,"),
    ("[1,", "[10001,"),
    ("[1,", "[2,"),
    (`"odile"]}`, `"odile"]}bear`),
  )

  expect first_copy.contains(part)
  expect read_copy(first_copy.replace(part, damaged)) is none
}

test "a video is refused by its first bytes, and a copy isn't" {
  expect not could_start_copy(concat([[0, 0, 0, 0x20], "ftypisom"]))
  expect could_start_copy(first_copy[..16])
  expect could_start_copy(concat([[0xef, 0xbb, 0xbf], first_copy[..13]]))
}
