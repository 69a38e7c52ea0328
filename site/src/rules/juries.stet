// Who judges each party.
import ./guests { Jury }
import ./party_number { PartyNumber }

// These are all the ways to choose three guests. Each shares at most one judge with the next, and
// both the 25th, which judges the last party, and the 35th share at most one with the first.
const juries: List<Jury> = [
  [:odile, :pruitt, :bea],
  [:gary, :imani, :wendell],
  [:odile, :pruitt, :lou],
  [:imani, :lou, :wendell],
  [:odile, :bea, :lou],
  [:pruitt, :lou, :wendell],
  [:odile, :gary, :imani],
  [:pruitt, :gary, :lou],
  [:odile, :pruitt, :wendell],
  [:odile, :bea, :gary],
  [:pruitt, :bea, :wendell],
  [:odile, :imani, :wendell],
  [:bea, :lou, :wendell],
  [:odile, :gary, :wendell],
  [:pruitt, :imani, :lou],
  [:pruitt, :gary, :wendell],
  [:bea, :imani, :wendell],
  [:odile, :pruitt, :gary],
  [:odile, :bea, :imani],
  [:gary, :imani, :lou],
  [:pruitt, :bea, :gary],
  [:odile, :gary, :lou],
  [:pruitt, :gary, :imani],
  [:odile, :imani, :lou],
  [:pruitt, :imani, :wendell],
  [:gary, :lou, :wendell],
  [:bea, :gary, :imani],
  [:odile, :pruitt, :imani],
  [:pruitt, :bea, :lou],
  [:bea, :gary, :wendell],
  [:odile, :lou, :wendell],
  [:pruitt, :bea, :imani],
  [:bea, :gary, :lou],
  [:odile, :bea, :wendell],
  [:bea, :imani, :lou],
]

pub fn jury_at(number: PartyNumber) -> Jury {
  claim never panics

  juries[(number - 1) % juries.size]
}
