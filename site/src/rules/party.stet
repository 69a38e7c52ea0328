// One evening, from the first question to midnight.
import ../script/lines { Answer, Question }
import ../script/script { part_of }
import ./gossip { is_all_news_told, is_fair_gossip, learned_only_from_company, trade_gossip }
import ./grapevine { Event, Grapevine }
import ./guests { Guest }
import ./house { Antic, Room }
import ./mind { Mind, Source }
import ./party_number { PartyNumber }
import ./plan { Plan, Turn, turn_count }
import ./story { Fact }

// An answer is named by its position among the ones on offer, so a move has no words of its own.
pub type Move = answer(guest: Guest, choice: Int) | confess(Guest) | antic(Antic) | mingle

// In each turn the bear makes a move, sees how it went down, and then mingles.
pub type Phase = choosing | reacting | over

// When this many guests are frightened at once, someone calls the ranger.
pub const fright_limit = 3

pub type Party {
  pub readonly plan: Plan,
  pub readonly grapevine: Grapevine,
  pub readonly moves: List<Move> = [],
  pub readonly turn: Turn = 0,
  pub readonly phase: Phase = :choosing,
  pub readonly bear_room: Room = :dining_room,
}
  // The bear never gets a second move in one turn.
  claim @moves.count(move => move != :mingle) <= @turn + if @phase == :choosing { 0 } else { 1 }

pub fn Party.new(number: PartyNumber) -> Party {
  claim result.plan.number == number

  // Nobody knows anything before the bear walks in.
  claim every guest: Guest { result.mind(guest).notes.is_empty() }

  // The bear has the whole evening ahead of it.
  claim result.turn == 0 and result.phase == :choosing and result.moves.is_empty()

  Party { plan: Plan(number), grapevine: Grapevine() }
}

// Moves that aren't allowed are skipped.
pub fn replay(number: PartyNumber, moves: [Move]) -> Party {
  var party = Party(number)
  for move in moves { _ = party.play(move) }
  party
}

pub fn Party.mind(self, guest: Guest) -> read Mind {
  claim result.guest == guest

  @grapevine.mind(guest)
}

pub fn Party.room_of(self, guest: Guest) -> Room {
  claim never panics

  @plan.room_of(guest, @turn)
}

pub fn Party.guests_in(self, room: Room) -> List<Guest> {
  claim every guest: Guest { result.has(guest) == (@room_of(guest) == room) }

  Guest.all.filter(guest => @room_of(guest) == room)
}

pub fn Party.next_question(self, guest: Guest) -> read Question? {
  answered = @moves.count(move => move is :answer(asker, _) and asker == guest)
  part_of(guest).questions.get(answered)
}

pub fn Party.offered(self, guest: Guest, choice: Int) -> read Answer? {
  claim if @next_question(guest) is some(question) and 0 <= choice < question.answers.size {
    result == question.answers[choice]
  } else {
    result is none
  }

  question = try @next_question(guest)
  question.answers.get(choice)
}

pub fn Party.has_eaten(self, dish: Antic) -> Bool { dish.is_dish and @moves.has(:antic(dish)) }

pub fn Party.antics_in(self, room: Room) -> List<Antic> {
  Antic.all.filter(antic => antic.room == room and not @has_eaten(antic))
}

pub fn Party.dishes_eaten(self) -> Int {
  claim result == Antic.all.count(antic => antic.is_dish and @moves.has(:antic(antic)))

  Antic.all.count(antic => @has_eaten(antic))
}

pub fn Party.is_frightened(self, guest: Guest) -> Bool {
  @mind(guest).believes_bear() and guest != @plan.confidant
}

pub fn Party.frightened(self) -> List<Guest> { Guest.all.filter(guest => @is_frightened(guest)) }

pub fn Party.is_welcome(self) -> Bool {
  // The help promises that it takes three believers, and that the confidant is never one of them.
  spec scared = Guest.all.count(guest => guest != @plan.confidant and @mind(guest).believes_bear())
  claim result == (scared < 3)

  @frightened().size < fright_limit
}

pub fn Party.friend(self) -> Guest? {
  // It takes the heartbeat, so a whisper that was laughed off makes no friend.
  claim every guest: Guest {
    (result == guest) == (guest == @plan.confidant and @mind(guest).knows(:heartbeat))
  }

  if @mind(@plan.confidant).knows(:heartbeat) { @plan.confidant } else { none }
}

pub fn Party.allows(self, move: Move) -> Bool {
  // The player is never stuck, and an answer that's on offer is never refused.
  claim if @phase == :reacting and move == :mingle { result }
  claim if @phase == :choosing and move is :antic(antic) and not antic.is_dish { result }
  claim if @phase == :choosing and move is :answer(guest, choice) {
    result == (@offered(guest, choice) is not none)
  }

  // Each dish can be eaten just once, and a guest can be told the truth until they're sure of it.
  claim if @phase == :choosing and move is :antic(antic) and antic.is_dish {
    result == not @moves.has(move)
  }

  claim if @phase == :choosing and move is :confess(guest) {
    result == not @mind(guest).knows(:heartbeat)
  }

  match move {
    :answer(guest, choice) => @phase == :choosing and @offered(guest, choice) is not none
    :confess(guest) => @phase == :choosing and not @mind(guest).knows(:heartbeat)
    :antic(antic) => @phase == :choosing and not @has_eaten(antic)
    :mingle => @phase == :reacting
  }
}

// Who would see or hear a move. A confession is whispered, and the rest reach the whole room.
pub fn Party.audience(self, move: Move) -> List<Guest> {
  claim never panics
  claim if move is :confess(listener) { result == [listener] }

  match move {
    :answer(guest, _) => @guests_in(@room_of(guest))
    :confess(guest) => [guest]
    :antic(antic) => @guests_in(antic.room)
    :mingle => []
  }
}

// The facts that a move would give away. A guest who already suspects listens for a heartbeat.
pub fn Party.reveals(self, move: Move) -> List<Fact> {
  claim if move is :answer(guest, choice) and @offered(guest, choice) is some(answer) {
    result == answer.facts
  }

  claim if move is :antic(antic) { result == [antic.shows()] }
  claim if move is :confess(guest) {
    every fact: Fact {
      result.has(fact)
        == (fact == :real_bear or (fact == :heartbeat and @mind(guest).suspects_bear()))
    }
  }

  match move {
    :answer(guest, choice) => if @offered(guest, choice) is some(answer) {
      answer.facts
    } else {
      []
    }
    :confess(guest) if @mind(guest).suspects_bear() => [:real_bear, :heartbeat]
    :confess(_) => [:real_bear]
    :antic(antic) => [antic.shows()]
    :mingle => []
  }
}

// Returns false, and changes nothing, if the move isn't allowed now.
pub fn Party.play(edit self, move: Move) -> Bool {
  spec before = old self
  claim never panics
  claim result == before.allows(move)
  claim if not result { identical(self, before) }
  claim if result { @moves == before.moves + [move] }
  claim identical(@plan, before.plan)

  // Moving and mingling alternate, so the bear never misses a turn.
  claim if result { (move == :mingle) == (before.phase == :reacting) }
  claim if result { (move == :mingle) == (@phase != :reacting) }

  // Only mingling moves the clock, and it does unless it's midnight or the bear is thrown out.
  spec goes_on = result and move == :mingle and before.turn < turn_count - 1 and before.is_welcome()
  claim @turn == before.turn + if goes_on { 1 } else { 0 }

  // The evening ends just when the clock stops, or when gossip gets the bear thrown out.
  claim if result and move == :mingle { (@phase == :over) == (not goes_on or not @is_welcome()) }

  // Once the prize has been given, nothing can change it.
  claim if before.phase == :over { identical(self, before) }

  // Whoever is in the audience learns what the move reveals, and nobody learns anything else.
  claim if result and move != :mingle {
    every guest: Guest {
      every fact: Fact {
        @mind(guest).knows(fact)
          == (before.mind(guest).knows(fact)
            or (before.audience(move).has(guest) and before.reveals(move).has(fact)))
      }
    }
  }

  // The move goes on the record once, as seen or as heard, so it can't be taken for gossip.
  claim if result and move != :mingle {
    @grapevine.events.last() is some(event)
      and @grapevine.events == before.grapevine.events + [event]
      and event.source == if move is :antic(_) { Source.saw } else { Source.heard }
      and event.facts == before.reveals(move)
      and event.witnesses == before.audience(move)
  }

  // The bear is where its move was made, and unless it whispers, the whole room is its audience.
  claim if result and move is :answer(guest, _) | :confess(guest) { @bear_room == @room_of(guest) }
  claim if result and move is :antic(antic) { @bear_room == antic.room }
  claim if result and move is :answer(_, _) | :antic(_) {
    every guest: Guest {
      before.audience(move).has(guest) == (@room_of(guest) == @bear_room)
    }
  }

  // Nothing carries through a wall, and a whisper reaches only the guest that it's for.
  claim if move != :mingle {
    every guest: Guest {
      if @room_of(guest) != @bear_room { identical(@mind(guest), before.mind(guest)) }
    }
  }

  claim if move is :confess(listener) {
    every guest: Guest {
      guest == listener or identical(@mind(guest), before.mind(guest))
    }
  }

  // While guests mingle, they learn only from fair rumors, and nobody who has one holds it back.
  claim if move == :mingle { is_fair_gossip(before.grapevine, @grapevine, @plan, @turn) }
  claim if @turn != before.turn { is_all_news_told(before.grapevine, @grapevine, @plan, @turn) }
  claim if move == :mingle {
    learned_only_from_company(before.grapevine, @grapevine, @plan, @turn)
  }

  if not @allows(move) { return false }
  if move == :mingle { @mingle() } else { @perform(move) }
  @moves.push(move)
  true
}

fn Party.perform(edit self, move: Move) {
  source: Source = if move is :antic(_) { :saw } else { :heard }
  @grapevine.spread(Event { facts: @reveals(move), source, witnesses: @audience(move) })
  @phase = :reacting
  match move {
    :answer(guest, _) | :confess(guest) => @bear_room = @room_of(guest)
    :antic(antic) => @bear_room = antic.room
    :mingle => {}
  }
}

fn Party.mingle(edit self) {
  if @turn == turn_count - 1 or not @is_welcome() {
    @phase = :over
    return
  }

  @turn += 1
  trade_gossip(edit @grapevine, @plan, @turn)
  @phase = if @is_welcome() { :choosing } else { :over }
}
