// The types keep an answer's facts true, but they can't read English. These tests tie the words to
// the facts.
import ../rules/house { Antic }
import ../rules/recap { confession, narration }
import ../rules/story { Fact, in_full }
import ./lines { Answer, Question }

fn all_questions() -> List<Question> { Guest.all.flat_map(guest => part_of(guest).questions) }

fn all_answers() -> List<Answer> { all_questions().flat_map(question => question.answers) }

// An answer that gives a fact away has to use one of these phrases, which a bar separates.
table cues(fact: Fact) -> Str {
  :own_fur       => "fur"
  :nine_years    => "nine"
  :never_off     => "never take"
  :mothers_looks => "from my mother|like my mother|mother, originally"
  :river_bath    => "river"
  :claws         => "claws"
  :bulking_up    => "pounds"
  :ear_tag       => "tag"
  :film          => "film"
  :photographers => "photographers"
  :agent         => "agent"
  :poster        => "poster"
  :fishing       => "fish"
  :trash         => "trash"
  :unpaid        => "paid"
  :beehives      => "hive"
  :cave          => "cave"
  :up_the_hill   => "up the hill"
  :hibernation   => "march"
  :helicopter    => "helicopter"
  :woods         => "woods"
  :hot_tubs      => "hot tub"
  :scratching    => "scratch"
  :buffet        => "buffet"
  :raw_salmon    => "whole"
  :honey         => "honey"
  :berries       => "berries"
  :nose          => "smelled"
  :fasting       => "fast"
  :no_fork       => "fork"
  :lonely        => "back away|backs away"
  :left_in_tree  => "up a tree"
  :no_pretending => "pretend"
  :stars         => "stars"
  :swaying       => "sway"
  :roar          => "roar"
  :real_bear     => "real bear"
  :heartbeat     => "heartbeat"
}

fn mentions(words: Str, fact: Fact) -> Bool {
  cues(fact).split('|').any(cue => words.lower_ascii().contains(cue))
}

fn bare_words(text: Str) -> List<Text> {
  bare = text.lower_ascii().replace(",", "").replace(".", "").replace("!", "").replace("?", "")
  bare.replace("-", " ").words().list().map(word => Text(word))
}

const number_words: List<Text> = bare_words("""
  zero one two three four five six seven eight nine ten eleven twelve thirteen fourteen fifteen
  sixteen seventeen eighteen nineteen twenty thirty forty fifty sixty seventy eighty ninety
  hundred thousand million half dozen once twice
  """)

const calendar_words: List<Text> = bare_words("""
  january february march april may june july august september october november december
  monday tuesday wednesday thursday friday saturday sunday spring summer fall autumn winter
  """)

const unit_words: List<Text> = bare_words("""
  second minute hour day week month year decade inch inches foot feet yard mile meter kilometer
  ounce pound kilo ton room
  """)

fn is_among(word: Str, singulars: [Text]) -> Bool {
  singulars.any(singular => word == singular or word == "{singular}s")
}

// The numbers in a text, each with any unit that follows it, and its months, days and seasons.
fn figures_in(text: Str) -> List<Text> {
  words = bare_words(text)
  var figures = List<Text>()
  for at, word in words {
    is_number = word.to_int() is not none or is_among(word, number_words)
    if is_number and words.get(at + 1) is some(unit) and is_among(unit, unit_words) {
      figures.push("{word} {unit}")
    } else if is_number or is_among(word, calendar_words) {
      figures.push(word)
    }
  }

  figures
}

expect figures_in("Nine years, 30,000 berries.") == ["nine years", "30000"]
expect figures_in("Twice on Tuesdays, until May!") == ["twice", "tuesdays", "may"]

// Whether each figure is in one of these lines of the story, and any dates are in the same order.
fn has_true_figures(words: Str, facts: [Fact]) -> Bool {
  said = figures_in(words)
  dates = said.filter(figure => is_among(figure, calendar_words))
  lines = facts.map(fact => figures_in(in_full(fact)))
  said.all(figure => lines.any(line => line.has(figure)))
    and lines.all(line => line.filter(it => dates.has(it)) == dates.filter(it => line.has(it)))
}

test has_true_figures {
  "I do fast for five months a year.", [:fasting]                              => true
  "I do fast for seven months a year.", [:fasting]                             => false
  "I do fast for five weeks a year.", [:fasting]                               => false
  "I fast for three months, and smelled it five miles off.", [:fasting, :nose] => false
  "I lose August to March every year.", [:hibernation]                         => false
  "I lose March to November every year.", [:hibernation]                       => false
}

const denying_words: List<Text> = bare_words("no not never none nothing nobody neither nor cannot")

// The sentences that say that something isn't so.
fn denials_in(text: Str) -> List<Text> {
  sentences = text.split('.').list().map(sentence => Text(sentence.trim()))
  sentences.filter(
    sentence => bare_words(sentence.replace("’", "'"))
      .any(word => denying_words.has(word) or word.ends_with("n't"))
  )
}

expect denials_in("There was a film. I was not in it. I don’t act.")
  == ["I was not in it", "I don’t act"]

test "an answer gives away exactly the facts that its words mention" {
  for answer in all_answers() {
    for fact in Fact.all {
      expect (answer.words, fact, mentions(answer.words, fact))
        == (answer.words, fact, answer.facts.has(fact))
    }
  }
}

test "every figure in an answer is the one in the life story" {
  unmatched = all_answers().filter(answer => not has_true_figures(answer.words, answer.facts))

  // The story gives the poster's one word, CAUTION, without counting it.
  expect unmatched.map(answer => answer.words)
    == ["There’s a poster of me. It has one word on it, in capitals."]
}

// A gist may put these in its own way. Its other words are details, which a guest has to be told.
const loose_words: List<Text> = bare_words("""
  a an the your you’re it that own coat people people’s dinner things
  at by for from in into just off on to up
  are been had have were will can do
  back bathe borrow break came eat followed gain got grow live look make say sleep smell spent
  travel used wear
  """)

// The details that a guest would note, and pass on, without their having come up.
fn unheard_details(question: Question, answer: Answer) -> List<Text> {
  said = "{question.words} {answer.words}".replace(",000", " thousand").replace(" hive", " beehive")
  heard = bare_words(said)
  details =
    answer.facts.flat_map(fact => bare_words(fact.gist)).filter(it => not loose_words.has(it))
  details.filter(
    detail => not heard.any(word => word.starts_with(detail.strip_suffix("s") else detail))
  )
}

test "a guest notes no detail that wasn't in the question or the answer" {
  for question in all_questions() {
    for answer in question.answers {
      expect (answer.words, unheard_details(question, answer)) == (answer.words, [])
    }
  }
}

// The story's measurements, such as "three miles", that a guest's line has.
fn measurements_in(line: Str) -> List<Text> {
  true_figures = Fact.all.flat_map(fact => figures_in(in_full(fact)))
  figures_in(line).filter(figure => figure.has(' ') and true_figures.has(figure))
}

test "a guest quotes a measurement of the bear's only in reply to it" {
  part = part_of(each(Guest.all))
  for line in [part.small_talk, part.laugh, part.scream, part.acceptance] {
    expect measurements_in(line) == []
  }

  for question in part.questions {
    expect measurements_in(question.words) == []
    for answer in question.answers {
      expect measurements_in(answer.reply).all(figure => figures_in(answer.words).has(figure))
    }
  }
}

// A denial keeps a fact's key phrase and its figures, so each one has to be read against the story.
test "an answer denies nothing but these, which are true" {
  expect all_answers().flat_map(answer => denials_in(answer.words)) == [
    "I spent years in the woods, and I never take this off",
    "I don’t, really",
    "I never pretend",
    "I never take it off",
    "It’s taken nine years, and I never take it off",
    "I’ve never been paid for it",
    "There’s no such time",
    "I don’t think it’s the ears",
    "Don’t pretend",
    "I never do",
    "None",
    "None",
    "None, but I do fast for five months a year",
    "Not berries",
    "I’m no expert",
    "I’ve never even used a fork",
    "I live up the hill, and it has never bothered me",
  ]
}

test "the bear invents no alibi, no second home and no film of its own" {
  // It's at the trash cans on Tuesdays, it lives in a cave, and it was in a film for eleven
  // seconds.
  false_words = each("It takes most of the day", "It depends where", "made a film about it")
  expect all_answers().map(answer => answer.words).filter(it => it.contains(false_words)) == []
}

test "every question has three answers, and the lie isn't one of them" {
  expect all_questions().size == 24
  for question in all_questions() {
    expect question.answers.size == 3
    expect not all_answers().any(answer => answer.words == question.lie.words)
  }
}

// A line of the story, followed by everything that gives it away, and the lies that it rules out.
// The answers that dodge such a lie's question are there too, since they have to agree with it.
fn passage(fact: Fact) -> List<Text> {
  var lines: List<Text> = [in_full(fact), "  In short: You {fact.gist}."]
  for guest in Guest.all {
    for asked, question in part_of(guest).questions {
      for choice, answer in question.answers {
        if not answer.facts.has(fact) { continue }
        lines.push("  {guest.called} {asked + 1}: {question.words}")
        lines.push("    {choice + 1}. {answer.words}")
      }

      if question.lie.contradicts == fact {
        lines.push("  A lie to {guest.called} {asked + 1}: {question.lie.words}")
        for answer in question.answers {
          if not answer.facts.has(fact) { lines.push("    Instead: {answer.words}") }
        }
      }
    }
  }

  for antic in Antic.all {
    if antic.shows() == fact { lines.push("  {antic.label}: {narration(antic)}") }
  }

  if fact == :real_bear { lines.push("  Whispered: {confession}") }
  lines
}

const proofread: [u8] = embed "proofread.txt"

// Only a reader can tell whether a sentence is true. If this fails, read the new words against the
// story before you put them in proofread.txt. Its numbers are the positions that saves rely on.
test "the bear says nothing that hasn't been read against the story" {
  approved =
    proofread.utf8_lossy().lines().filter(line => not line.is_blank()).map(line => Text(line))
  script = Fact.all.flat_map(passage)
  for at in 0..min(script.size, approved.size) { expect script[at] == approved[at] }
  expect script.size == approved.size
}
