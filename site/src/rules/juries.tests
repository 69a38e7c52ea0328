import ./guests { Guest }
import ./party_number { party_count, party_following }

test jury_at {
  1  => [:odile, :pruitt, :bea]
  2  => [:gary, :imani, :wendell]
  3  => [:odile, :pruitt, :lou]
  4  => [:imani, :lou, :wendell]
  37 => [:gary, :imani, :wendell]
}

test "any three guests judge one of the first 35 parties" {
  for at, first in Guest.all {
    for gap, second in Guest.all[at + 1..] {
      for third in Guest.all[at + gap + 2..] {
        var times = 0
        for number in 1..=35 {
          if jury_at(number) == [first, second, third] { times += 1 }
        }

        expect times == 1
      }
    }
  }
}

test "the panels repeat after 35 parties" {
  for number in 36..=party_count { expect jury_at(number) == jury_at(number - 35) }
  expect jury_at(10_000) == jury_at(25)
}

test "every party shares at most one judge with the next, and so does the last with the first" {
  for number in 1..=party_count {
    expect jury_at(number).count(judge => jury_at(party_following(number)).has(judge)) <= 1
  }
}

// A save has only its party's number, so a change here needs a new `rules_version`.
test "the panels come in the order that they were recorded in" {
  initials = List.filled_by(35, i => jury_at(i + 1).map(judge => Text(judge.called[..1])).join(""))
  expect initials.chunks(7).map(row => row.join(" ")) == [
    "OPB GIW OPL ILW OBL PLW OGI",
    "PGL OPW OBG PBW OIW BLW OGW",
    "PIL PGW BIW OPG OBI GIL PBG",
    "OGL PGI OIL PIW GLW BGI OPI",
    "PBL BGW OLW PBI BGL OBW BIL",
  ]
}
