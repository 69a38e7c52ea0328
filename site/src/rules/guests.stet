// Who is at the party, and what each of them makes of each fact.
import ./story { Fact, Topic }

// The hunch is a pet theory, and every guest has a different one.
pub type Theory = actor | neighbor | hunch | bear

pub table Guest | called: Str | costume: Str   | hunch: Str | job: Str {
  odile         | "Odile"     | "a queen"      | "Critic"   | "Retired stage director"
  pruitt        | "Pruitt"    | "a vampire"    | "Burglar"  | "Block captain"
  bea           | "Bea"       | "a bee"        | "Robot"    | "Costume maker"
  gary          | "Gary"      | "a bear"       | "Dave"     | "Accountant"
  imani         | "Imani"     | "Goldilocks"   | "Two kids" | "Veterinarian"
  lou           | "Lou"       | "a lobster"    | "Chef"     | "Caterer"
  wendell       | "Wendell"   | "a lighthouse" | "Bigfoot"  | "Paranormal podcaster"
}

// What the bear calls a rival, going by their costume.
pub table nickname(guest: Guest) -> Str {
  :odile   => "the queen"
  :pruitt  => "the vampire"
  :bea     => "the bee"
  :gary    => "the other bear"
  :imani   => "Goldilocks"
  :lou     => "the lobster"
  :wendell => "the lighthouse"
}

// A panel of three different judges, in the order of the guest list.
pub type Jury = [Guest; 3] where Int(it[0]) < Int(it[1]) < Int(it[2])

// Everyone who isn't judging is in the contest.
pub fn rivals_under(judges: Jury) -> List<Guest> {
  claim every guest: Guest { result.has(guest) == not judges.has(guest) }

  Guest.all.filter(guest => not judges.has(guest))
}

// Facts on this topic count double toward Actor.
pub table soft_spot(guest: Guest) -> Topic {
  :odile or :lou      => :heart
  :pruitt or :wendell => :food
  :bea or :imani      => :home
  :gary               => :suit
}

// Facts on this topic count double toward Bear.
pub table sharp_eye(guest: Guest) -> Topic {
  :odile or :gary     => :work
  :pruitt or :wendell => :home
  :bea or :imani      => :suit
  :lou                => :food
}

pub type Points = Int where 0 <= it <= 200

// What everyone thinks of a stranger in a very good bear suit, before it has said a word.
pub table first_impression(theory: Theory) -> Points {
  :actor    => 5
  :neighbor => 8
  :hunch    => 3
  :bear     => 0
}

// The points that a fact adds to one of a guest's theories.
pub fn evidence(guest: Guest, fact: Fact, theory: Theory) -> Points {
  (actor, neighbor, bear) = plain_reading(fact)
  match theory {
    :actor => if fact.topic == soft_spot(guest) { 2 * actor } else { actor }
    :neighbor => neighbor
    :hunch => if feeds_hunch(guest, fact) { 4 } else { 0 }
    :bear => if fact.topic == sharp_eye(guest) { 2 * bear } else { bear }
  }
}

type Hint = Int where 0 <= it <= 99

// How much a fact suggests an actor, a neighbor and a bear, to someone with no leanings.
table plain_reading(fact: Fact) -> (Hint, Hint, Hint) {
  :film                              => (5, 0, 1)
  :nine_years or :no_pretending      => (4, 0, 1)
  :bulking_up or :photographers or :agent or :helicopter => (4, 0, 2)
  :fasting or :swaying or :real_bear => (4, 0, 2)
  :woods                             => (4, 1, 2)
  :never_off                         => (4, 0, 3)
  :left_in_tree                      => (3, 1, 2)
  :unpaid                            => (2, 2, 0)
  :no_fork                           => (2, 2, 2)
  :up_the_hill                       => (0, 5, 0)
  :buffet                            => (0, 4, 0)
  :mothers_looks or :stars           => (1, 4, 0)
  :fishing or :trash or :hot_tubs    => (0, 4, 1)
  :river_bath                        => (1, 3, 1)
  :lonely                            => (1, 2, 3)
  :berries                           => (3, 0, 4)
  :poster or :hibernation            => (3, 0, 5)
  :roar                              => (4, 0, 6)
  :claws or :honey or :scratching    => (2, 0, 5)
  :own_fur or :raw_salmon            => (2, 0, 6)
  :ear_tag or :beehives or :nose     => (1, 0, 5)
  :cave                              => (1, 0, 6)
  :heartbeat                         => (0, 0, 99)
}

table feeds_hunch(guest: Guest, fact: Fact) -> Bool {
  :odile   | :unpaid or :lonely or :buffet or :claws => true
  :pruitt  | :trash or :hot_tubs or :poster or :claws or :beehives => true
  :bea     | :fasting or :ear_tag or :hibernation or :helicopter => true
  :gary    | :fishing or :buffet or :hot_tubs or :lonely => true
  :imani   | :nine_years or :mothers_looks or :swaying or :no_fork => true
  :lou     | :nose or :fishing or :berries or :film  => true
  :wendell | :woods or :photographers or :film or :river_bath => true
  _        | _                                       => false
}
