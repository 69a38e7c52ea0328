// What's kept when the browser is killed, or the stored scrapbook is damaged.
import json
import random
import test_tabs { BrowserTab, css, open_tab, wait }
import ../helpers {
  act, any_ending, befriending_lou, dance_till_the_end, dancing_at_2, dancing_at_3,
  expect_scrapbook, finish, finished, go_to_party, is_warned, kill_and_reopen, load_a_copy,
  lou_at_1, make_move, nearly_finished, on_disk, one_entry, open_ending, open_save, play_through,
  save_a_copy, scrapbook_of,
}
import ../rules/saves { Saved }

with test_tabs

test "a friend and a loaded copy survive a kill that loses the evening's last moves" {
  set_time_limit(120s)
  tab = open_tab("/")
  play_through(tab, befriending_lou)
  disk = on_disk(tab)
  dance_till_the_end(tab)
  kill_and_reopen(tab, disk)
  expect tab.texts(css("#clock")) == ["9:45 pm 9 moves left"]
  expect_scrapbook(tab, [lou_at_1], ["Lou"])
  _ = load_a_copy(tab, one_entry)
  kill_and_reopen(tab, disk)
  expect_scrapbook(tab, [lou_at_1, dancing_at_2], ["Lou"])
  expect not is_warned(tab)
}

test "however far back a kill goes, the scrapbook has every ending and copy since it began" {
  seed = each(0..5)
  set_time_limit(120s)
  tab = open_tab("/")
  tab.set_frame_rate(4)
  var rng = random.new(seed), kept = Scrapbook(), disks = [on_disk(tab)].list()
  for _ in 0..8 {
    ended = any_ending(edit rng)
    if rng.below(5) == 0 {
      // The scrapbook starts again, and a kill may bring the damage back.
      tab.store(:local, "party", `{"version":2}`)
      tab.store(:local, "scrapbook", "damaged")
      tab.reload()
      (kept, disks) = (Scrapbook(), [on_disk(tab)])
    }

    if rng.below(2) == 0 {
      finish(tab, ended.plan.number, ended.moves.filter(move => move != :mingle))
    } else {
      _ = load_a_copy(tab, write_copy(scrapbook_of([ended])))
    }

    kept.enter(ended)
    wait(1s)
    disks.push(on_disk(tab))
    if rng.below(3) == 0 { continue }
    disks.truncate(1 + rng.below(disks.size))
    kill_and_reopen(tab, disks[disks.size - 1])
    expect read_copy(save_a_copy(tab)) == kept and not is_warned(tab)
  }
}

const notice =
  "Your scrapbook couldn't be read, so it starts again. If you saved a copy, you can load it."

fn has_notice(tab: BrowserTab) -> Bool { tab.texts(css(".panel > :first-child")) == [notice] }

// Spoils one entry, and reloads.
fn damage(tab: BrowserTab) {
  wait(1s)
  text = tab.stored(:local, "scrapbook") else panic("there's no scrapbook to damage")
  tab.store(:local, "scrapbook", text.replace("welcome", "pudding"))
  tab.reload()
  wait(1s)
}

test "a scrapbook that can't be read starts again with a notice, until a copy is loaded" {
  set_time_limit(120s)
  tab = open_tab("/")
  expect not has_notice(tab)
  play_through(tab, befriending_lou)
  dance_till_the_end(tab)
  tab.click("Go to another party")
  act(tab, "Dance", "Dance")
  damage(tab)
  expect tab.texts(css("#party, #clock")) == ["Party 2", "9:00 pm 11 moves left"]
  expect_scrapbook(tab, [], [])
  expect has_notice(tab)
  _ = load_a_copy(tab, one_entry)
  expect not has_notice(tab)
  tab.reload()
  expect_scrapbook(tab, [dancing_at_2], [])
  expect not has_notice(tab)
}

test "the notice is there at an ending too, though that's entered again" {
  set_time_limit(120s)
  tab = open_ending(1, befriending_lou)
  damage(tab)
  expect_scrapbook(tab, [lou_at_1], ["Lou"])
  expect has_notice(tab)
}

test "any damage gets the notice on any panel, until a move, a fresh start or a loaded copy" {
  (damaged, evening) = each(
    ("", Text(`{"version":2,"moves":[{"antic":"dance"},"mingle"]}`)),
    ("null", Text(`{"version":2,"moves":[{"antic":"dance"}]}`)),
    (`{"entries":[[`, Text(`{"version":3,"moves":["wink"]}`)),
    (`{"friends":["denise"]}`, nearly_finished(1, [])),
    (`{"entries":[[1,{"total":19}]]}`, json.encode(Saved.of(1, finished(1, []).moves))),
  )
  next = each("move", "start", "load")
  set_time_limit(120s)
  tab = open_save(evening)
  expect not has_notice(tab)
  tab.store(:local, "scrapbook", damaged)
  for _ in 0..2 {
    tab.reload()
    expect has_notice(tab)
  }

  // Mingling, looking round and choosing a wrong file aren't moves.
  if tab.count(css("#reaction")) == 1 { make_move(tab, :mingle) }
  is_over = tab.count(css(".house")) == 0
  for target in if is_over { List<Text>() } else { ["Talk to Gary", "Step away", "Dance"] } {
    tab.click(target)
    expect has_notice(tab)
  }

  _ = load_a_copy(tab, "bear")
  expect has_notice(tab)
  match next {
    "move" => tab.click(if is_over { "Try this one again" } else { css(".choice") })
    "start" => {
      tab.click("Scrapbook")
      go_to_party(tab, "3")
      if tab.is_visible("Start the party") { tab.click("Start the party") }
    }
    else => _ = load_a_copy(tab, one_entry)
  }

  expect not tab.is_visible(notice)
}

test "what was stored before there was a backup opens whole, and outlasts another ending" {
  set_time_limit(120s)
  dances = List.filled(3, Text(`{"antic":"dance"},"mingle"`)).join(",")
  tab = open_save(
    `{"version":2,"number":3,"moves":[` + dances + `]}`,
    scrapbook: `{"entries":[`
      + `[1,{"judges":["odile","pruitt","bea"],"total":19,"best_rival":22,"aims":["welcome","friend"]}],`
      + `[2,{"judges":["gary","imani","wendell"],"total":12,"best_rival":22,"aims":["welcome"]}]`
      + `],"friends":["lou"]}`,
  )
  expect tab.texts(css("#party, #clock")) == ["Party 3", "9:45 pm 9 moves left"]
  expect_scrapbook(tab, [lou_at_1, dancing_at_2], ["Lou"])
  expect not has_notice(tab) and not is_warned(tab)
  dance_till_the_end(tab)
  tab.reload()
  expect_scrapbook(tab, [lou_at_1, dancing_at_2, dancing_at_3], ["Lou"])
  expect not has_notice(tab) and not is_warned(tab)
}
