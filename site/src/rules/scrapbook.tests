import json
import ../helpers { befriending_lou, finished, undone_by_gossip, won_in_absence }
import ./judging { random_evening }
import ./party { replay }

fn scrapbook_of(evenings: [Party]) -> Scrapbook {
  var scrapbook = Scrapbook()
  for party in evenings { scrapbook.enter(party) }
  scrapbook
}

test "an evening isn't entered until its last mingle" {
  moves = finished(1, befriending_lou).moves
  for count in 0..moves.size {
    expect scrapbook_of([replay(1, moves[..count])]) == Scrapbook()
  }

  expect scrapbook_of([replay(1, moves)]).friends == [:lou]
}

test "a shared prize counts, and so does one that's won in the bear's absence" {
  expect entry_for(finished(2, [:answer(:gary, 0), :antic(:scratch)])) == Entry {
    judges: [:gary, :imani, :wendell],
    total: 22,
    best_rival: 22,
    aims: [:prize, :welcome],
  }

  expect entry_for(finished(1, won_in_absence)).aims == [:prize]
  expect entry_for(finished(1, undone_by_gossip)).aims == []
}

test "of two evenings with as many aims and the same total, the earlier stays" {
  earlier = Entry { judges: [:odile, :pruitt, :bea], total: 16, best_rival: 22, aims: [:supper] }
  var scrapbook = Scrapbook { entries: Map.of([1], _ => (1, earlier)) }
  party = finished(1, [])
  expect entry_for(party) == Entry { ..earlier, aims: [:welcome] }
  scrapbook.enter(party)
  expect scrapbook.entries.values() == [earlier]
}

// With so few parties, most evenings meet an earlier one.
type FewParties = Int where 1 <= it <= 3
type Evenings = List<(FewParties, u8)> where it.size <= 10

test "a scrapbook agrees with a list of every evening, and reads back" (picks: Evenings) {
  // Each party is played with the moves of some other, as far as they go there.
  evenings = picks.map(((number, seed)) => replay(number, random_evening(Int(seed) + 1).moves))
  ended = evenings.filter(party => party.phase == :over)
  scrapbook = scrapbook_of(evenings)
  for number in 1..=3 {
    results = ended.filter(party => party.plan.number == number).map(entry_for)
    ranked = results.sorted_by(entry => (-entry.aims.size, -entry.total))
    expect scrapbook.entries.get(number) == ranked.first()
  }

  expect scrapbook.friends == Set.of(ended.filter_map(party => party.friend())).keys()
  expect json.try_decode<Scrapbook>(json.encode(scrapbook)) == scrapbook
}
