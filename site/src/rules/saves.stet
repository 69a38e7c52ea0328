// What's kept in the browser, and the evening that it opens.
import json { Json }
import ./party { Move }
import ./plan { PartyNumber }

// This is whatever was found there, so its number may be no party's.
pub data Saved { number: Int = 1, moves: List<Move> = [] }
pub Saved is Json

pub data Evening { number: PartyNumber, moves: List<Move> = [] }

pub fn Saved.evening(self) -> Evening {
  claim never panics
  claim if 1 <= @number <= 10_000 { result.number == @number and result.moves == @moves }

  // A damaged save starts the first party.
  claim if @number < 1 or @number > 10_000 { result.number == 1 and result.moves.is_empty() }

  number = PartyNumber.of(@number) else return Evening { number: 1 }
  Evening { number, moves: @moves }
}
