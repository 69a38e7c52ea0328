// All that's settled before the bear walks in: who is judging, where each guest will be through the
// evening, and which of them can bear the truth.
import random
import ./guests { Guest, Jury, rivals_under }
import ./house { Room }
import ./juries { jury_at }
import ./party_number { PartyNumber }

pub const turn_count = 12

pub type Turn = Int where 0 <= it < turn_count
pub data Spot { room: Room, place: Int }

pub type Plan {
  pub readonly number: PartyNumber,
  pub readonly judges: Jury,
  pub readonly confidant: Guest,
  // For each turn, each guest's spot, in the order of `Guest.all`.
  spots: List<List<Spot>>,
}
  // Every guest is somewhere in every turn.
  claim @spots.size == turn_count and @spots.all(row => row.size == Guest.all.size)
  // The judges are that party's own.
  claim @judges == jury_at(@number)
  // A friend needn't cost the prize.
  claim not @judges.has(@confidant)

const movers_each_turn = 2
const all_spots: List<Spot> = list_spots()

// The same number always gives the same evening.
pub fn Plan.new(number: PartyNumber) -> Plan {
  claim result.number == number

  var rng = random.new(number)
  judges = jury_at(number)
  rivals = rivals_under(judges)
  confidant = rivals[rng.below(rivals.size)]
  var spots: List<List<Spot>> = [rng.sample(all_spots, Guest.all.size)]
  for turn in 1..turn_count { spots.push(after_wandering(spots[turn - 1], edit rng)) }
  Plan { number, judges, confidant, spots }
}

fn list_spots() -> List<Spot> {
  var spots = List<Spot>()
  for room in Room.all {
    for place in 0..room.places { spots.push(Spot { room, place }) }
  }

  spots
}

fn after_wandering(before: [Spot], edit rng: random.Rng) -> List<Spot> {
  claim result.size == before.size

  var after: List<Spot> = before
  for mover in rng.sample(Guest.all, movers_each_turn) {
    free = all_spots.filter(spot => spot.room != before[Int(mover)].room and not after.has(spot))
    after[Int(mover)] =
      rng.choice(free) else panic("four spots are free, and a room has only three")
  }

  after
}

pub fn Plan.is_judge(self, guest: Guest) -> Bool { @judges.has(guest) }

pub fn Plan.spot_of(self, guest: Guest, turn: Turn) -> Spot { @spots[turn][Int(guest)] }

pub fn Plan.room_of(self, guest: Guest, turn: Turn) -> Room {
  claim never panics

  @spot_of(guest, turn).room
}
