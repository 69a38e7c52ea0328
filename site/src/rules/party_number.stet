// How the parties are numbered.
import unicode

pub const party_count = 10_000

// A party's number chooses its judges, and is the seed for the rest of its plan.
pub type PartyNumber = Int where 1 <= it <= party_count

pub fn party_following(number: PartyNumber) -> PartyNumber {
  claim never panics

  // The parties come in order, and after the last comes the first.
  claim result == number % 10_000 + 1

  if number == party_count { 1 } else { number + 1 }
}

// The page writes 10,000 with a comma, so it may be typed with one, though only in that place.
pub fn read_party_number(typed: Str) -> PartyNumber? {
  text = unicode.trim(typed)
  number = try PartyNumber.of(try text.replace(",", "").to_int())
  if text.has(',') and text != number.with_commas() { none } else { number }
}
