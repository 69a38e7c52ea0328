// What's kept in the browser, and the evening that it opens.
import json { Json }
import ./party { Move }
import ./party_number { PartyNumber }

// Raise this whenever the same moves at the same party could go differently. README.md has a list.
pub const rules_version = 2

// This is whatever was found there, so its number may be no party's.
pub data Saved {
  // A save that has no version was played under the first rules, whatever today's are.
  version: Int = 1,
  number: Int = 1,
  moves: List<Move> = [],
  // Other rules may have moves that these don't, so theirs are kept as they were written.
  foreign_moves: List<json.RawJson> = [],
}

pub Saved is Json { skip foreign_moves }

// The shape that a save has under any rules.
data Outline { version: Int = 1, number: Int = 1, moves: List<json.RawJson> = [] }
Outline is Json

pub fn read_save(text: Str) -> Saved? {
  outline = try json.try_decode<Outline>(text)
  if outline.version == rules_version { return json.try_decode<Saved>(text) }
  Saved { version: outline.version, number: outline.number, foreign_moves: outline.moves }
}

pub data Evening { number: PartyNumber, moves: List<Move> = [], has_lost_moves: Bool = false }

pub fn Saved.of(number: PartyNumber, moves: [Move]) -> Saved {
  // What's saved under these rules opens just as it was.
  claim result.evening() == Evening { number, moves }

  Saved { version: rules_version, number, moves }
}

pub fn Saved.evening(self) -> Evening {
  spec is_damaged = @number < 1 or @number > 10_000
  spec is_foreign = @version != rules_version
  claim never panics
  claim result.number == if is_damaged { 1 } else { @number }

  // An evening is never replayed at another party, or under rules other than its own.
  claim if is_damaged or is_foreign { result.moves.is_empty() } else { result.moves == @moves }

  // The player is told just when a change of rules has cost them moves.
  claim result.has_lost_moves == (is_foreign and not is_damaged and not @foreign_moves.is_empty())

  number = PartyNumber.of(@number) else return Evening { number: 1 }
  if @version == rules_version { return Evening { number, moves: @moves } }
  Evening { number, has_lost_moves: not @foreign_moves.is_empty() }
}
