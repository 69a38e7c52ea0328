// The house in cutaway, with everyone where they're standing.
import icons { Icon }
import ../art/bear { Bear, Pose }
import ../art/costumes { Figure }
import ../art/rooms { Backdrop }
import ../attention
import ../game
import ../rules/guests { Guest }
import ../rules/house { Antic, Room }
import ../rules/mood { mood_of }
import ../rules/recap { new_events }
import ../spotlight
import ./theories { Bubble, theory_name }

pub view House() {
  live eaten = Antic.all.filter(antic => game.party.has_eaten(antic))
  live pose = if game.party.moves.last() is some(:antic(antic)) {
    pose_for(antic)
  } else {
    Pose.standing
  }

  <section class="house" class.close-up={game.is_engaged} aria-label="The party">
    <div class="floors {game.bear_room.name}">
      <div class="roof"></div>
      for room in Room.all {
        <div class="room {room.name}">
          <Backdrop room={room} eaten={@eaten}/>
          <div class="room-name">{room.title} <AnticButton room={room}/></div>
        </div>
      }
      <svg
        class="player {game.bear_room.name}"
        viewBox="0 0 130 190"
        role="img"
        aria-label="You, {game.bear_room.where_in}"
      >
        <Bear pose={@pose}/>
      </svg>
      for guest in Guest.all { <Partygoer guest={guest}/> }
    </div>
  </section>
}

table pose_for(antic: Antic) -> Pose {
  :salmon or :cake or :trifle => :eating
  :dance                      => :dancing
  :scratch                    => :scratching
  :roar                       => :roaring
}

table invitation(room: Room) -> (Str, icons.Drawing) {
  :library     => ("Scratch", icons.paw_print)
  :balcony     => ("Roar", icons.moon)
  :dining_room => ("Eat", icons.fish)
  :ballroom    => ("Dance", icons.music)
}

view AnticButton(room: Room) {
  (label, icon) = invitation(room)

  <button
    id={spotlight.room_button(room)}
    class="antic"
    aria-pressed={attention.target == :room(room)}
    on.click={game.approach(:room(room))}
  >
    <Icon name={icon}/>
    {label}
  </button>
}

view Partygoer(guest: Guest) {
  live spot = game.party.plan.spot_of(guest, game.party.turn)
  live mood = mood_of(game.party, guest)
  live theory = theory_name(guest, game.party.mind(guest).leading_theory())
  live is_gossiping =
    new_events(game.before, game.party).any(event => event.source == :gossip(guest))

  <button
    id={spotlight.guest_button(guest)}
    class="guest plain {@spot.room.name} place-{@spot.place} {@mood.name}"
    aria-label="Talk to {guest.called}"
    aria-description="{@mood.label}, {@spot.room.where_in}. Leading theory: {@theory}."
    aria-pressed={attention.target == :guest(guest)}
    on.click={game.approach(:guest(guest))}
  >
    <Bubble mind={game.party.mind(guest)}/>
    <svg viewBox="0 0 100 150" aria-hidden="true"><Figure guest={guest} mood={@mood}/></svg>
    if @is_gossiping { <span class="psst">"psst…"</span> }
    <span class="name" class.judge={game.party.plan.is_judge(guest)}>
      if game.party.plan.is_judge(guest) { <Icon name={icons.gavel}/> }
      {guest.called}
    </span>
  </button>
}
