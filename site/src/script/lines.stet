// The shape of a guest's part in the script.
import ../rules/story { Fact }

// An answer can only state lines of the life story, and it has to state at least one.
pub data Answer { words: Text, facts: List<Fact>, reply: Text } where not facts.is_empty()

// What anyone else would say. It's shown crossed out, and no move can carry one.
pub data Lie { words: Text, contradicts: Fact }

pub data Question { words: Text, lie: Lie, answers: List<Answer> }

pub data Part {
  questions: List<Question>,
  // What the guest says once they've run out of questions.
  small_talk: Text,
  // What they say if they take a confession for part of the act.
  laugh: Text,
  // What they say on deciding that it's a bear, if they can't bear it, and if they can.
  scream: Text,
  acceptance: Text,
}

pub fn answer(words: Str, facts: List<Fact>, reply: Str) -> Answer {
  require not facts.is_empty()

  Answer { words, facts, reply }
}
