# Best Costume Goes to Bear

You are a real bear who came in for the buffet. It's a costume party, everyone loves your suit, and
you can't lie. You have twelve moves before midnight, and four aims:

- **Win the prize,** by outscoring your four rivals with tonight's three judges.
- **Stay welcome,** since three frightened guests will call the ranger.
- **Have supper,** by eating all three dishes.
- **Make a friend,** by finding the one guest who can bear the truth, and whispering it to them.

The game is a web page of HTML and SVG, written in Stet. To start it, run this and open
http://127.0.0.1:8080. It needs Node 22.15 or later.

    stet run --watch

The question mark at the top of the page explains how to play, and lists the keys.

## An example of play

A new browser opens at party 1. Odile, Pruitt and Bea are the judges, and each gives you 3. You have
9 points, and need 23 to win.

1. Click Bea, in the library. She asks, "I can’t find a single seam. Who made this?"
2. Choose "It’s been coming along for nine years now." She says, "Nine years on one piece! I could
   cry." Her thought bubble changes from "Neighbor?" to "Actor?", and her score goes up to 5.
3. Press "Mingle on". Imani was in the library too, and the panel says, "Imani tells everyone in the
   ballroom that you have had that coat for nine years."
4. Press "Eat", and choose "Eat the salmon". Pruitt sees it, and his score goes up to 6. You now
   have 14 points, one dish and ten moves left, and nobody's scared yet.

## What's proved, and what isn't

Stet's prover shows that these hold for every party and every move.

**Guests update their theories only from things that they saw or heard.**
- A guest starts out knowing nothing, and knows just the facts that they've witnessed. Their note of
  where each came from is true.
- An answer or an antic teaches its facts to everyone in the bear's room, and a whisper to its
  listener. Nobody learns anything else from it.
- A whisper gives away that you're a real bear, and your heartbeat too just when the listener
  already suspects. You can whisper to anyone who hasn't heard the heartbeat.
- While guests mingle, they learn only from rumors. A rumor is one fact, which just the others in
  the teller's room hear.
- Each guest who walks in with news for a room tells exactly one rumor, their juiciest, unless
  they're the one who can bear the truth. Nobody else tells any.
- Neither the heartbeat nor a fact that the guest first had as hearsay is ever passed on, or counts
  as news for the room.

**The same fact never counts twice.** No guest has two notes of one fact. Fresh news adds its points
exactly once, and old news changes nothing, however it arrives.

**The prize follows the judges' whole-number scores.**
- A score is the share of Actor and Bear in the judge's points, rounded to a whole number out of 10.
  It's 0 from a judge who has more points for Bear than for any other theory.
- The bear has one card, with each of that party's judges' own score. Each guest who isn't judging
  has one too, with the scores that a fixed table gives them from the same judges, and no judge has
  one.
- The score to beat is the best rival's total, and the ones to beat are just the rivals on it.
- The winners are exactly those with the highest total, and there's always at least one. So the bear
  wins outright just when it passes the score to beat, and shares the prize just when it equals it.

**An evening keeps to its turns.** The bear gets one move in each turn, always has one that it can
make, and is never refused an answer that's on offer. Each dish can be eaten exactly once, and the
count of them is right. The evening ends just after the last turn, or once three guests are
frightened at the same time, and no move changes it after that.

**The clue to your friend never misleads.** The guest who can bear the truth isn't a judge, and
never looks uneasy or frightened. Until they're your friend, they look curious or unafraid just when
they suspect. Nobody else ever looks that way, and the others look uneasy or frightened just when
they suspect. You have a friend just when that one guest has heard your heartbeat.

**The scrapbook never loses a friend, or trades an entry for a worse one.** Entering an evening and
adding a copy keep just the entries and friends that [their rules](#the-scrapbook) call for. A new
entry has that evening's judges, total and score to beat, and has the prize just when you won or
shared it. The list has each entry once, in order of number. A copy's text reads back as the
scrapbook that it was written from, and adding it to an empty one gives exactly that scrapbook.

**A save is never replayed at another party, or under other rules.** Once it's been read, it keeps
all of its moves if it has today's version and a party's number, and otherwise none. It opens at the
party that [its rules](#saved-evenings-and-tabs) call for. Each party is followed by the next, and
10,000 by 1.

The proofs are about calls that return, and rely on the claims of Stet's own libraries. Playing a
move and working out a score are proved not to panic. Elsewhere, as in drawing up a party's plan,
some indexes and sums are checked at run time.

### Checked by the compiler

An answer's facts can only be lines of the bear's life story, and no move can carry the crossed-out
lie above the answers. Saving a copy stores nothing, and neither saving nor loading one calls the
code that saves the evening. One function asks every question that comes before a fresh start.

### Checked by reading

**Every offered answer agrees with the bear's fixed life story.** English can't be proved, so the
wording was read against the story, and so was what each antic shows.
site/src/script/proofread.txt sets all that the bear says under the lines of the story that it's
about, and a test fails if any of that changes. Read any new wording before you put it there.

Tests also check that an answer has a key phrase for just the facts that it gives away, that its
numbers, units, months, days and seasons are the story's, and that its denials are true ones. They
check that a guest notes only details that were said, and quotes a measurement only in reply to it.
These tests go by lists of words, so they don't replace the reading.

### Only tested

- **The game's tables and plans are only tested.** Those are the points for every fact, guest and
  theory, the rivals' scores, the judges at all 10,000 parties, how juicy each fact is, where guests
  wander and which question comes next. So is the rule that the heartbeat convinces a guest for
  good.
- **All that the page draws is only tested.** Tests compare it with the party after each move of
  fifteen games, and play twelve more without "Mingle on" to see that each rumor is told. Others
  read back the bars, scorecard, endings and scrapbook. What opens on the screen is measured with
  random moves and evenings, in fifteen windows from 320×320 to 1700×900.
- **Storage and tabs are only tested.** That covers writing, reading and replaying a save, the
  notices, the warning and surviving a kill. A model of two tabs, whose storage fills and empties at
  random, checks that a copy has all that it should.
- **The code that feeds the scrapbook is only tested.** It decides whether an entry has the welcome,
  supper and a friend, enters just the endings that the page shows, downloads and opens a copy,
  refuses other files, and leaves the evening alone. Canceling the file chooser, and choosing a file
  of 1.5 GB, were tried by hand.
- **Starting a party is only tested.** That covers reading a typed number, which party each button
  starts, and both questions against six ways that another tab can change the evening.

## The other rules

### An evening

Click a guest to hear their question, or a room's button to eat, dance, scratch or roar. Each guest
weighs four theories in a thought bubble: an actor, an eccentric neighbor, a hunch of their own and
a real bear. Their points for each are added up from the facts that they know.

The brief left four things open, which were decided in this way.
- A bear who's thrown out is still scored, and can win in its absence.
- Gossip counts as hearing, and a rumor stays hearsay even once the bear confirms it. The help says
  so.
- A whisper isn't a secret. Its button and the help warn that the listener may pass it on. The
  warning is the same for every guest, so it doesn't point out the friend.
- The roar stays on the balcony, and its narration says that the band drowns it out indoors.

### The parties

The parties are numbered 1 to 10,000, and the number is at the top of the page. Each has its own
judges, its own comings and goings, and its own choice of who can bear the truth.

Any three of the seven guests can be the judges. Parties 1 to 35 have all 35 sets of three, which
then repeat in that order, and a party shares at most one judge with the next. Each guest can bear
the truth at one of those 35 at least. The opening panel and the help name the judges, and whom you
have to beat.

You can start a party from an ending, by "Start over", from its entry in the scrapbook, or by typing
its number there, as 10000 or 10,000. If the evening has moves and isn't over, you're asked first.

### What opens on the screen

These hold in any window of at least 320×320.

- A guest's panel, a room's panel and a reaction open with their top on the screen. The guest's
  question or the room's first choice shows too, if the window is tall enough for both.
- Stepping away returns you to that guest or room.
- Whenever gossip changes a guest's theories, the next panel tells you of the rumor. If you walk up
  to a guest or a room straight from a reaction, that turn's rumors are at the top of its panel,
  with anyone whom they've just scared.
- An ending opens with all of its heading, "Best Costume goes to…", on the screen. The whole picture
  shows too, if the window is tall enough for both. The strip that warns of a failed save doesn't
  count as room.
- A party that you start, in any way, opens at the top of the page, as on a first visit.

### The scrapbook

When an evening ends, at midnight or with the ranger, it's entered in the scrapbook. An unfinished
one never is. Each party has one entry, for your best evening there: the one with the most aims,
then the highest total, then the earliest. The ending shows that party's best.

The scrapbook also shows which of the seven guests you've befriended. A friend counts from any
finished evening, and stays when a better evening replaces it, though they won't remember you.

It's saved apart from the evening, and tabs share it. It survives reloads, fresh starts, a damaged
evening and new versions of the rules. An entry keeps the judges, totals and aims that its ending
showed, in a copy too, which has no version of the rules.

**Save a copy** downloads bear-scrapbook.json, which has every entry and friend, and nothing from an
unfinished evening. It's disabled while the scrapbook is empty.

**Load a copy** adds the file's entries and friends to those that are there, in every open tab, and
says how many it held. Where both have an entry for a party, the better one stays. Entries have no
dates, so in a tie that's the one that was there. A file that isn't a copy, or can't be read whole,
is refused and changes nothing. Neither button changes the evening that you're playing.

### Saved evenings and tabs

The evening is saved in the browser, and opens again at the same party. A save is that party's
number, a list of moves and the version of the rules. Today's rules are version 2, and a save that
has none is version 1. A saved move that isn't allowed is skipped.

A save that can't be read, or whose number is no party's, starts party 1 with no notice, whatever
its version. One of another version, older or newer, starts its party again at 9:00 pm. That save is
left as it is until the first move, and if it had moves, the page says so until then.

Tabs share the evening. In one that has fallen behind, a move or a fresh start only brings it up to
date. If another tab changes the evening while you're being asked whether to start again, agreeing
erases nothing, and leaves you at the current evening.

### When storage fails

**If a move, an ending or a loaded copy can't be saved,** the page says so, and plays on.
- The tab keeps the entries and friends that it couldn't store until it's closed or reloaded. It
  adds them to the stored ones as it would a copy, both on the page and in a copy that it saves.
- Once there's room, its next ending or load stores them all, and the warning goes. Any unsaved
  moves wait for the next move.
- If another tab saves an evening, this one catches up and drops the moves that it couldn't save.

**If the browser is killed,** it keeps the entries and friends of any ending or loaded copy that had
been on the page for five seconds, unless the page said that they couldn't be saved. They come back
from a backup, a moment after the page opens.

**If the page opens and can't read the scrapbook,** it starts empty, and the top of the panel says
so. An ending that's still on the page is entered again. The notice stays until your next move,
fresh start or loaded copy in that tab, and mingling on isn't a move. It comes back whenever the
page is opened, until an ending or a copy has replaced the damaged scrapbook. The backup only
restores what a kill has undone, so it doesn't mend damage, even when it's whole itself.

## Limits

- Two tabs that write within a fraction of a second may lose one write.
- A browser that's killed may lose the evening's last moves, up to about a minute of them.
- A stored scrapbook that has lost its field names, such as `{}`, may read as empty, with no notice.
- A copy's entries are taken on trust, so there's no check for forgery.
- Six parties have no known way to all four aims: 2,010, 5,620, 7,015, 8,564, 8,984 and 9,734. A
  test finds a way at each of the first 35, with the prize won outright. Two searches, which were
  run by hand and don't try every evening, found one at all the rest. The later search also found an
  outright win at 6,513, where the first had only shared the prize.
- With all 10,000 entries, the scrapbook takes 1.2 million characters of storage, and its backup and
  a copy each take as much again. At best, by hand, it opened in 80 ms, took a new entry in 100 ms,
  saved a copy in 20 ms and loaded one in 150 ms.
- Stet's pages are experimental, and this one has been tried only in Chromium.

## Changing the code

    stet test     # takes some minutes, and needs Chromium
    stet prove
    stet build site/src/app.stet && slow/kill.mjs    # takes two minutes

The page's tests imitate a kill by putting back older saves, and slow/kill.mjs kills a real
Chromium.

| In site/src | What it has |
|-|-|
| rules/ | The life story, minds, gossip, moves, judging, saves and the scrapbook, with their claims |
| script/ | Each guest's questions, and the bear's answers |
| app.stet, keys.stet | The page's outline, and its shortcuts |
| game.stet | The evening in play, which every move and fresh start goes through |
| attention.stet | The guest or room that the player has walked up to |
| fresh_start.stet | The question that comes before an evening is erased |
| spotlight.stet | What opens on the screen: the scrolling, the focus and the ids that they go by |
| saving/ | The browser's slots, the stored evening, the stored scrapbook and its backup (keepsakes.stet), copies and the warning |
| views/ | The house, the panel beside it, the ending and the drawers |
| art/ | The drawings |

A file's tests are beside it, and the helpers that they share are in helpers.tests. evenings.tests
compares the page with the rules through whole evenings, and saving/failed_saves.tests has what
happens when storage is full. Keep spec functions, the tests' models and their recorded tables apart
from the code that they check, however alike they look.

The page uses Stet's look, icons, dialogs, tooltips, shortcuts, data table and file button. It
leaves out toasts, since a reaction, a rumor or a notice should stay until the player moves on. It
leaves out tabs, since the life story, the scrapbook and the help each read as one page. It leaves
out the upload list and drop zone, since a copy is one file that's chosen by a button and sent
nowhere.

### When the rules need a new version

Raise `rules_version`, in rules/saves.stet, if the same moves at the same party could go differently
after your change. New wording, drawings or layout need no new version, but a change to any of these
does:
- the points, or how suspicion, fright, scores, the prize or the ending follow from them;
- the order of the questions or answers, or the facts that a move gives away;
- which moves are allowed, what they're called in a save, or who witnesses them;
- who passes on what, and to whom;
- who judges which party, or the rivals' scores, which are in rules/judging.stet;
- the guests' routes, or who can bear the truth, both of which are drawn by Stet's `random`.

To catch such a change, tests hold a record of all the points and answers, the judges, the rivals'
scores, three parties' routes and twelve evenings' results. Every version has to save `version`,
`number` and a list of `moves`, though the moves may take any form.
