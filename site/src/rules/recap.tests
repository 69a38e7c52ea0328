import ./party { party_after }
import ./party_number { PartyNumber }

fn last_exchange(moves: [Move]) -> Exchange {
  before = party_after(moves[..moves.size - 1])
  exchange(before, party_after(moves), moves[moves.size - 1]) else panic("nobody spoke")
}

test "a reply follows the script unless the guest is frightened, knows, or has heard it before" {
  expect last_exchange([:answer(:odile, 1)]).reply.starts_with("Eleven seconds")
  expect last_exchange([:answer(:odile, 0)]).reply == part_of(:odile).scream
  expect last_exchange([:answer(:odile, 0), :mingle, :answer(:odile, 2)]).reply
    .starts_with("So do I")
  expect last_exchange([:answer(:bea, 1), :mingle, :answer(:bea, 2)]).reply
    == "Good bear. Nice bear."
  expect last_exchange([:answer(:lou, 0)]).reply == "I believe you. I really do."
  expect last_exchange([:answer(:bea, 0), :mingle, :answer(:imani, 0)]).reply
    == "Yes, so I’d gathered."
}

test "a confession is laughed off, screamed at or accepted" {
  expect last_exchange([:confess(:lou)]).reply == part_of(:lou).laugh
  expect last_exchange([:answer(:lou, 0), :mingle, :confess(:odile)]).reply
    == part_of(:odile).scream
  expect last_exchange([:answer(:lou, 0), :mingle, :confess(:lou)]).reply
    == part_of(:lou).acceptance
}

test "the gains that are reported add up to the change in every mind" (
  number: PartyNumber,
  picks: [u8; 12],
) {
  var party = Party(number)
  for pick in picks {
    for move in [Move.answer(Guest.all[pick % 7], pick % 3), :mingle] {
      before = copy party
      _ = party.play(move)
      reported = takeaways(before, new_events(before, party))
      for guest in Guest.all {
        for theory in Theory.all {
          gain = reported.filter(it => it.guest == guest).sum(it => it.gain(theory))
          expect party.mind(guest).points(theory) - before.mind(guest).points(theory) == gain
        }
      }
    }
  }
}
