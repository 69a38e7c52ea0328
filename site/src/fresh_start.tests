// Which party each button starts, and the question that comes first.
import json
import test_tabs { BrowserTab, css, open_tab, wait }
import ./helpers {
  act, dance_till_the_end, expect_fresh_party, film, go_to_party, nearly_finished, open_save,
  play_through, saved_number, say,
}
import ./rules/party { Move }

with test_tabs

test "starting over asks first" {
  tab = open_tab("/")
  expect tab.is_disabled("Start over")
  say(tab, "Odile", film)
  tab.click("Start over")
  tab.click("Keep playing")
  expect tab.is_visible(film)
  tab.click("Start over")
  tab.click("Start again")
  expect tab.is_visible("You are a bear.") and tab.texts(css(".paddle")) == ["3", "3", "3"]
}

// The two questions that come before an evening is erased.
table Question | agreement: Str    | party: Str {
  again        | "Start again"     | "Party 1"
  another      | "Start the party" | "Party 3"
}

fn ask(tab: BrowserTab, question: Question) {
  tab.click(if question == :again { "Start over" } else { "Scrapbook" })
  if question == :another { go_to_party(tab, "3") }
}

test "agreeing to a question about party 1 doesn't erase another tab's moves at party 2" {
  question = each(Question.again, Question.another)
  set_time_limit(120s)
  first = open_tab("/")
  act(first, "Dance", "Dance")
  ask(first, question)
  second = open_tab("/")
  second.click("Scrapbook")
  go_to_party(second, "2")
  second.click("Start the party")
  play_through(second, List.filled(5, Move.antic(:dance)))
  wait(1s)
  first.click(question.agreement)
  wait(1s)
  for tab in [first, second] {
    expect tab.texts(css("#party, #clock")) == ["Party 2", "10:15 pm 7 moves left"]
    expect tab.count(css("dialog")) == 0
  }
}

const one_dance = `{"version":2,"number":1,"moves":[{"antic":"dance"}]}`

test "agreeing starts a party just when nothing has changed the evening since the question" {
  question = each(Question.again, Question.another)
  (saves, is_heard): (List<Text>, Bool) = each(
    ([], true),
    ([one_dance.replace("}]", `},"mingle"]`)], true),
    ([one_dance.replace(":1", ":2")], true),
    ([one_dance.replace(":1", ":2")], false),
    ([one_dance.replace(":2", ":3")], true),
    ([nearly_finished(1, [])], true),
    // It's another evening, though it has the same moves.
    ([`{"version":2,"number":1,"moves":[]}`, one_dance], true),
  )
  is_stored = each(true, false)
  set_time_limit(120s)
  tab = open_tab("/")
  tab.set_storage_full(not is_stored)
  act(tab, "Dance", "Dance")
  tab.set_storage_full(false)
  ask(tab, question)
  for text in saves { tab.store(:local, "party", text, is_heard: is_heard) }
  tab.click(question.agreement)
  if saves.last() is some(newest) {
    expect tab.stored(:local, "party") == newest
  } else {
    expect tab.texts(css("#party, #clock")) == [question.party, "9:00 pm 12 moves left"]
  }

  shown = tab.screen()
  tab.reload()
  expect tab.screen() == shown
}

test "there's another party after the last one" {
  last = each(Int.max_value(), 10_000)
  tab = open_save(json.fill(`{"number":?}`, last))
  dance_till_the_end(tab)
  tab.click("Go to another party")

  // The largest Int is no party's number, so that evening was at party 1.
  next = if last == 10_000 { 1 } else { 2 }
  expect_fresh_party(tab, next)
  expect saved_number(tab) == next
}

test "an ending leads to the next party, or to the same one again" {
  current = each(7, 9_999)
  (control, step) = each(("Go to another party", 1), ("Try this one again", 0), ("Start over", 0))
  set_time_limit(120s)
  tab = open_save(json.fill(`{"number":?}`, current))
  dance_till_the_end(tab)
  tab.click(control)
  expect_fresh_party(tab, current + step)
  expect saved_number(tab) == current + step
}

test "starting over partway through stays at the same party" {
  current = each(7, 10_000)
  tab = open_save(json.fill(`{"number":?}`, current))
  play_through(tab, [:antic(:dance)])
  tab.click("Start over")
  tab.click("Start again")
  expect_fresh_party(tab, current)
  expect saved_number(tab) == current
}
