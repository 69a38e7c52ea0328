// Puts lists into sentences.
import ./guests { Guest }
import ./story { Fact }

pub fn joined(parts: [Text]) -> Text {
  last = parts.last() else return ""
  if parts.size == 1 { last } else { "{parts[..parts.size - 1].join(", ")} and {last}" }
}

pub fn names(guests: [Guest]) -> Text { joined(guests.map(guest => Text(guest.called))) }

// This finishes a sentence that begins with "You".
pub fn gists(facts: [Fact]) -> Text { joined(facts.map(fact => Text(fact.gist))) }

expect names([]) == "" and names([:bea]) == "Bea"
expect names([:bea, :lou, :gary]) == "Bea, Lou and Gary"
