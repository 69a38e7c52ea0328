// The types keep an answer's facts true, but they can't read English. These tests tie the words to
// the facts.
import ../rules/story { Fact, in_full }
import ./lines { Answer, Question }

fn all_questions() -> List<Question> { Guest.all.flat_map(guest => part_of(guest).questions) }

fn all_answers() -> List<Answer> { all_questions().flat_map(question => question.answers) }

// An answer that gives a fact away has to use one of these phrases, which a bar separates.
table cues(fact: Fact) -> Str {
  :own_fur       => "fur"
  :nine_years    => "nine"
  :never_off     => "never take"
  :mothers_looks => "from my mother|like my mother|mother, originally"
  :river_bath    => "river"
  :claws         => "claws"
  :bulking_up    => "pounds"
  :ear_tag       => "tag"
  :film          => "film"
  :photographers => "photographers"
  :agent         => "agent"
  :poster        => "poster"
  :fishing       => "fish"
  :trash         => "trash"
  :unpaid        => "paid"
  :beehives      => "hive"
  :cave          => "cave"
  :up_the_hill   => "up the hill"
  :hibernation   => "march"
  :helicopter    => "helicopter"
  :woods         => "woods"
  :hot_tubs      => "hot tub"
  :scratching    => "scratch"
  :buffet        => "buffet"
  :raw_salmon    => "whole"
  :honey         => "honey"
  :berries       => "berries"
  :nose          => "smelled"
  :fasting       => "fast"
  :no_fork       => "fork"
  :lonely        => "back away|backs away"
  :left_in_tree  => "up a tree"
  :no_pretending => "pretend"
  :stars         => "stars"
  :swaying       => "sway"
  :roar          => "roar"
  :real_bear     => "real bear"
  :heartbeat     => "heartbeat"
}

fn mentions(words: Str, fact: Fact) -> Bool {
  cues(fact).split('|').any(cue => words.lower_ascii().contains(cue))
}

const number_words: List<Text> = ["two", "three", "four", "five", "six", "eight", "nine", "eleven"]

fn numbers_in(text: Str) -> List<Text> {
  bare = text.lower_ascii().replace(",", "").replace(".", "")
  words = bare.words().list().map(word => Text(word))
  words.filter(word => word.to_int() is not none or number_words.has(word))
}

test "an answer gives away exactly the facts that its words mention" {
  for answer in all_answers() {
    for fact in Fact.all {
      expect (answer.words, fact, mentions(answer.words, fact))
        == (answer.words, fact, answer.facts.has(fact))
    }
  }
}

test "every number in an answer is the one in the life story" {
  expect numbers_in("Nine years, 30,000 berries.") == ["nine", "30000"]
  for answer in all_answers() {
    in_story = answer.facts.flat_map(fact => numbers_in(in_full(fact)))
    expect numbers_in(answer.words).filter(number => not in_story.has(number)) == []
  }
}

test "every question has three answers, and the lie isn't one of them" {
  expect all_questions().size == 24
  for question in all_questions() {
    expect question.answers.size == 3
    expect not all_answers().any(answer => answer.words == question.lie.words)
  }
}
