// The house in cutaway, with everyone where they're standing.
import icons { Icon }
import ../art/bear { Bear }
import ../art/costumes { Figure }
import ../art/rooms { Backdrop }
import ../rules/guests { Guest }
import ../rules/house { Antic, Room }
import ../rules/mood { mood_of }
import ../rules/party { Party }
import ./theories { Bubble }

pub view House(party: Party) {
  live eaten = Antic.all.filter(antic => party.has_eaten(antic))

  <section class="house" aria-label="The party">
    <div class="floors">
      <div class="roof"></div>
      for room in Room.all {
        <div class="room {room.name}">
          <Backdrop room={room} eaten={@eaten}/>
          <span class="room-name">{room.title}</span>
        </div>
      }
      <svg class="player dining_room" viewBox="0 0 130 190" role="img" aria-label="You">
        <Bear/>
      </svg>
      for guest in Guest.all { <Partygoer party={party} guest={guest}/> }
    </div>
  </section>
}

view Partygoer(party: Party, guest: Guest) {
  live spot = party.plan.spot_of(guest, party.turn)
  live mood = mood_of(party, guest)

  <div id="guest-{guest.name}" class="guest {@spot.room.name} place-{@spot.place} {@mood.name}">
    <Bubble mind={party.mind(guest)}/>
    <svg viewBox="0 0 100 150" aria-hidden="true"><Figure guest={guest} mood={@mood}/></svg>
    <span class="name" class.judge={guest.is_judge()}>
      if guest.is_judge() { <Icon name={icons.gavel}/> }
      {guest.called}
    </span>
  </div>
}
