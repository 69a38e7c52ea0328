// What each fact adds to each guest's Actor, Neighbor, hunch and Bear. It's a record of the game as
// it was first built, so don't work it out from the code's tables. A save is a list of moves, and
// changing a figure changes the scores of saved evenings, so it needs a new `rules_version`.
table recorded_points(fact: Fact) -> Str {
  //                 Odile     Pruitt    Bea       Gary      Imani     Lou       Wendell
  :own_fur       => "2,0,0,6   2,0,0,6   2,0,0,12  4,0,0,6   2,0,0,12  2,0,0,6   2,0,0,6"
  :nine_years    => "4,0,0,1   4,0,0,1   4,0,0,2   8,0,0,1   4,0,4,2   4,0,0,1   4,0,0,1"
  :never_off     => "4,0,0,3   4,0,0,3   4,0,0,6   8,0,0,3   4,0,0,6   4,0,0,3   4,0,0,3"
  :mothers_looks => "1,4,0,0   1,4,0,0   1,4,0,0   2,4,0,0   1,4,4,0   1,4,0,0   1,4,0,0"
  :river_bath    => "1,3,0,1   1,3,0,1   1,3,0,2   2,3,0,1   1,3,0,2   1,3,0,1   1,3,4,1"
  :claws         => "2,0,4,5   2,0,4,5   2,0,0,10  4,0,0,5   2,0,0,10  2,0,0,5   2,0,0,5"
  :bulking_up    => "4,0,0,2   4,0,0,2   4,0,0,4   8,0,0,2   4,0,0,4   4,0,0,2   4,0,0,2"
  :ear_tag       => "1,0,0,5   1,0,0,5   1,0,4,10  2,0,0,5   1,0,0,10  1,0,0,5   1,0,0,5"
  :film          => "5,0,0,2   5,0,0,1   5,0,0,1   5,0,0,2   5,0,0,1   5,0,4,1   5,0,4,1"
  :photographers => "4,0,0,4   4,0,0,2   4,0,0,2   4,0,0,4   4,0,0,2   4,0,0,2   4,0,4,2"
  :agent         => "4,0,0,4   4,0,0,2   4,0,0,2   4,0,0,4   4,0,0,2   4,0,0,2   4,0,0,2"
  :poster        => "3,0,0,10  3,0,4,5   3,0,0,5   3,0,0,10  3,0,0,5   3,0,0,5   3,0,0,5"
  :fishing       => "0,4,0,2   0,4,0,1   0,4,0,1   0,4,4,2   0,4,0,1   0,4,4,1   0,4,0,1"
  :trash         => "0,4,0,2   0,4,4,1   0,4,0,1   0,4,0,2   0,4,0,1   0,4,0,1   0,4,0,1"
  :unpaid        => "2,2,4,0   2,2,0,0   2,2,0,0   2,2,0,0   2,2,0,0   2,2,0,0   2,2,0,0"
  :beehives      => "1,0,0,10  1,0,4,5   1,0,0,5   1,0,0,10  1,0,0,5   1,0,0,5   1,0,0,5"
  :cave          => "1,0,0,6   1,0,0,12  2,0,0,6   1,0,0,6   2,0,0,6   1,0,0,6   1,0,0,12"
  :up_the_hill   => "0,5,0,0   0,5,0,0   0,5,0,0   0,5,0,0   0,5,0,0   0,5,0,0   0,5,0,0"
  :hibernation   => "3,0,0,5   3,0,0,10  6,0,4,5   3,0,0,5   6,0,0,5   3,0,0,5   3,0,0,10"
  :helicopter    => "4,0,0,2   4,0,0,4   8,0,4,2   4,0,0,2   8,0,0,2   4,0,0,2   4,0,0,4"
  :woods         => "4,1,0,2   4,1,0,4   8,1,0,2   4,1,0,2   8,1,0,2   4,1,0,2   4,1,4,4"
  :hot_tubs      => "0,4,0,1   0,4,4,2   0,4,0,1   0,4,4,1   0,4,0,1   0,4,0,1   0,4,0,2"
  :scratching    => "2,0,0,5   2,0,0,10  4,0,0,5   2,0,0,5   4,0,0,5   2,0,0,5   2,0,0,10"
  :buffet        => "0,4,4,0   0,4,0,0   0,4,0,0   0,4,4,0   0,4,0,0   0,4,0,0   0,4,0,0"
  :raw_salmon    => "2,0,0,6   4,0,0,6   2,0,0,6   2,0,0,6   2,0,0,6   2,0,0,12  4,0,0,6"
  :honey         => "2,0,0,5   4,0,0,5   2,0,0,5   2,0,0,5   2,0,0,5   2,0,0,10  4,0,0,5"
  :berries       => "3,0,0,4   6,0,0,4   3,0,0,4   3,0,0,4   3,0,0,4   3,0,4,8   6,0,0,4"
  :nose          => "1,0,0,5   2,0,0,5   1,0,0,5   1,0,0,5   1,0,0,5   1,0,4,10  2,0,0,5"
  :fasting       => "4,0,0,2   8,0,0,2   4,0,4,2   4,0,0,2   4,0,0,2   4,0,0,4   8,0,0,2"
  :no_fork       => "2,2,0,2   4,2,0,2   2,2,0,2   2,2,0,2   2,2,4,2   2,2,0,4   4,2,0,2"
  :lonely        => "2,2,4,3   1,2,0,3   1,2,0,3   1,2,4,3   1,2,0,3   2,2,0,3   1,2,0,3"
  :left_in_tree  => "6,1,0,2   3,1,0,2   3,1,0,2   3,1,0,2   3,1,0,2   6,1,0,2   3,1,0,2"
  :no_pretending => "8,0,0,1   4,0,0,1   4,0,0,1   4,0,0,1   4,0,0,1   8,0,0,1   4,0,0,1"
  :stars         => "2,4,0,0   1,4,0,0   1,4,0,0   1,4,0,0   1,4,0,0   2,4,0,0   1,4,0,0"
  :swaying       => "8,0,0,2   4,0,0,2   4,0,0,2   4,0,0,2   4,0,4,2   8,0,0,2   4,0,0,2"
  :roar          => "8,0,0,6   4,0,0,6   4,0,0,6   4,0,0,6   4,0,0,6   8,0,0,6   4,0,0,6"
  :real_bear     => "8,0,0,2   4,0,0,2   4,0,0,2   4,0,0,2   4,0,0,2   8,0,0,2   4,0,0,2"
  :heartbeat     => "0,0,0,99  0,0,0,99  0,0,0,99  0,0,0,99  0,0,0,99  0,0,0,99  0,0,0,99"
}

test "every fact is worth its recorded points to every guest" {
  for fact in Fact.all {
    recorded = recorded_points(fact).words().list()
    for column, guest in Guest.all {
      points = Theory.all.map(theory => "{evidence(guest, fact, theory)}").join(",")
      expect (fact, guest, points) == (fact, guest, Text(recorded[column]))
    }
  }
}
