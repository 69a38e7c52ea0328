# Best Costume Goes to Bear

You are a real bear who came in for the buffet. It's a costume party, everyone loves your suit, and
you can't lie. Choose true answers that the guests will mistake for dedication to the role.

It's a web page of HTML and SVG, written in Stet. Stet's pages are experimental, and this one has
been tried only in Chromium.

    stet run --watch    # serves it at http://127.0.0.1:8080, and needs Node 22.15 or later
    stet test           # some of the tests need Chromium
    stet prove
    stet build site/src/app.stet && slow/kill.mjs    # kills a real Chromium, and takes two minutes

## Playing

You have twelve moves before midnight. Click a guest to hear their question, or a room's button to
eat, dance, scratch or roar. Everyone in the room notices, and guests gossip as they wander. Each
weighs four theories, shown in a thought bubble: an actor, an eccentric neighbor, a hunch of their
own, and a real bear.

- **Win the prize** by outscoring your four rivals with tonight's three judges. Looking like an actor
  helps, and so does looking like a bear, until a judge decides that you are one.
- **Stay welcome.** Three frightened guests will call the ranger.
- **Eat** all three dishes.
- **Find the one guest who can bear the truth,** and whisper it to them.

Whenever gossip changes a guest's theories, the next panel tells you of the rumor. If you walk up to
a guest or a room straight from a reaction, that turn's rumors are at the top of its panel, with
anyone whom they've just scared.

In any window of at least 320×320, a guest's panel, a room's panel and a reaction open with their
top on the screen. The guest's question or the room's first choice shows too, if the window is tall
enough for both. Stepping away returns you to that guest or room.

An ending opens with all of its heading, "Best Costume goes to…", on the screen. The whole picture
shows too, if the window is tall enough for both. While the page is warning that something couldn't
be saved, the warning's strip at the foot of the window doesn't count as room.

A party that you start opens at the top of the page, as on a first visit. That goes for both of the
ending's buttons, for "Start over" and for the scrapbook.

The question mark at the top has the full rules and the keys. The evening is saved in the browser.
Each party has its own judges, its own comings and goings, and its own choice of who can bear the
truth. They're numbered 1 to 10,000, and after 10,000 comes 1. The number is at the top of the page.
Tabs share the evening. In one that has fallen behind, a move or a fresh start only brings it up to
date. If another tab changes the evening while you're being asked whether to start again, agreeing
erases nothing, and leaves you at the current evening.

## The contest

Any three of the seven guests can be the judges. Parties 1 to 35 have all 35 panels, which then
repeat in that order, and a party shares at most one judge with the next. The other four guests are
your rivals, and the one who can bear the truth is among them. Each of the seven is that guest
somewhere in parties 1 to 35.

A rival's costume always gets the same score from the same judge, by the table in
rules/judging.stet. The highest total wins, and everyone on it shares the prize. The opening panel
and the help name the judges, and whom you have to beat.

## The scrapbook

When an evening ends, at midnight or with the ranger, it's entered in the scrapbook. An unfinished
one never is. Each party has one entry, for your best evening there: the most aims, then the highest
total, then the earliest. A shared prize counts as that aim. The ending shows that party's best.

The scrapbook also shows which of the seven guests you've befriended. A friend counts from any
finished evening, and stays when a better evening replaces it. Guests still start every evening
knowing nothing.

You can start a party from its entry, or by typing its number, as 10000 or 10,000. If the evening
has moves and isn't over, you're asked first.

The scrapbook is saved apart from the evening, and tabs share it. It survives reloads, fresh starts,
a damaged evening and new versions of the rules, and an entry keeps the judges and totals that its
ending showed. With all 10,000 entries it takes 1.2 million characters of the browser's storage, and
as much again for a backup that outlasts a kill. By hand in Chromium, at best, it opened in 80 ms
and took a new entry in 100 ms.

### Copies

**Save a copy** downloads bear-scrapbook.json, which has every entry and friend, and nothing from an
unfinished evening. It's disabled while the scrapbook is empty.

**Load a copy** brings them back, in every open tab, and says how many the file held. In a new
browser, that gives exactly the scrapbook that was saved. Otherwise the copy is added to what's
there, since a scrapbook never loses a friend or trades an entry for a worse one. Where both have an
entry for a party, the one with the most aims stays, and then the one with the highest total.
Entries have no dates, so in a tie the one that's already there stays.

A copy has no version of the rules, and its entries keep the judges, totals and aims that they were
saved with. A file that isn't a copy, or can't be read whole, is refused and changes nothing. There's
no check for forgery. Neither button changes the evening that you're playing.

With all 10,000 entries a copy is 1.2 MB, and by hand in Chromium, at best, it was saved in 20 ms
and loaded in 150 ms.

## When storage fails

**If a move, an ending or a loaded copy can't be saved,** the page says so, and plays on.
- The tab keeps the entries and friends that it couldn't store until it's closed or reloaded. It
  shows them with those that any tab has stored, and its copy has both. In a tie, the stored entry
  stays.
- Once there's room, its next ending or load stores them all, and the warning goes. A load never
  saves the evening, so any unsaved moves wait for the next move.
- If another tab saves an evening, this one catches up and drops the moves that it couldn't save.

**If the browser is killed,** it keeps the entries and friends of any ending or loaded copy that had
been on the page for five seconds, unless the page said that they couldn't be saved. They come back
a moment after the page opens. The evening's last moves may be lost, up to about a minute of them.

**If the page opens and can't read the scrapbook,** it starts empty, and the top of the panel says so.
An ending that's still on the page is entered again. The notice stays until your next move, fresh
start or loaded copy in that tab, and mingling on isn't a move. Until an ending or a copy has
replaced the damaged scrapbook, the notice comes back whenever the page is opened. The backup only
restores what a kill has undone, so it doesn't mend damage, even when the backup itself is whole.

**A stored scrapbook that has lost its field names,** such as `{}`, may read as empty, with no notice.

**Two tabs that write within a fraction of a second may lose one write.**

## Saved evenings

A save is a party's number, a list of moves, and the version of the rules that they were played
under. Today's rules are version 2, and a save that has none is version 1. One that can't be read,
or whose number isn't from 1 to 10,000, is damaged, and starts party 1 with no notice, whatever its
version.

A save of any other version, older or newer, is never replayed. Its party starts again at 9:00 pm,
and if it had moves, the page says so until the first move. The save is left as it is until then.

**A change needs a new version** if the same moves at the same party could go differently after it.
That's any change to:
- the points, or how suspicion, fright, scores, the prize or the ending follow from them;
- the order of the questions or answers, or the facts that a move gives away;
- which moves are allowed, what they're called in a save, or who witnesses them;
- who passes on what, and to whom;
- who judges which party, or the scores that the rivals get;
- the guests' routes, or who can bear the truth. Both are drawn by Stet's `random`.

New wording, drawings or layout need none. The version is `rules_version`, in rules/saves.stet.
Every version has to save `version`, `number` and a list of `moves`, though the moves may take any
form.

It's proved that:
- a save keeps all of its moves if it has this version and a party's number, and otherwise none;
- it opens at its own party, or at party 1 if there's no such party;
- each party is followed by the next.

Writing and reading a save, replaying its moves, the notice, and which party each button starts are
only tested. A saved move that isn't allowed is skipped.

## The rules that it keeps

**Every offered answer agrees with the bear's fixed life story.**
- By construction, an answer's facts are lines of the story, and there is no type for a false one.
  The crossed-out lie above the answers has a different type, which no move can carry.
- The English wording can't be proved, and was checked by reading. site/src/script/proofread.txt
  sets all that the bear says under its line of the story, and under the line that its question is
  about. A test fails if any of that changes. Read any new wording against the story before you put
  it there.
- Tests also check that each answer has a key phrase for just the facts that it gives away, that its
  numbers, units, months, days and seasons are the story's, and that each denial is on a list of
  true ones. They go by lists of words, so they don't replace the reading.

**Guests update their theories only from things they saw or heard.** A guest's points are added up
from the facts that they know, and it's proved that:
- a guest starts out knowing nothing, and knows just the facts from events that they witnessed;
- a guest's note of where a fact came from is true;
- an answer or an antic teaches its facts to everyone in the bear's room, and a whisper to its
  listener, and nobody learns anything else from it;
- a whisper gives away that you're a real bear, and your heartbeat too just when the listener
  already suspects;
- while guests mingle, they learn only from rumors, each of which is one fact, heard by just the
  others in the teller's room;
- each guest who walks in with news for that room tells exactly one rumor, their juiciest, unless
  they're the one who can bear the truth, and nobody else tells any;
- neither the heartbeat nor a fact that the guest first had as hearsay counts as news, or is ever
  passed on.

How juicy each fact is, where guests wander, and which question a guest asks next are only tested.

The proofs know a fact only by its name. Tests check, by lists of words, that each detail that a
guest notes from an answer was said, and that a guest quotes one of the story's measurements only in
reply to it. What an antic shows was checked by reading.

**The same fact never counts twice.** It's proved that no guest has two notes of one fact, that old
news changes nothing however it arrives, and that fresh news adds its points exactly once. The
points themselves are only tested, for every fact, guest and theory.

**The prize follows the judges' displayed whole-number scores.** It's proved that:
- a score is the share of Actor and Bear in the judge's points, rounded to the nearest tenth and
  given out of 10, or 0 from a judge who has more points for Bear than for any other theory;
- the bear has one card, which gives each of that party's three judges their own score;
- every guest who isn't judging has one card, with the table's scores from the same judges, and no
  judge has one;
- the score to beat is the best of those rivals' totals, and the ones to beat are just those on it;
- the winners are exactly those with the highest total, and there's always at least one;
- the bear wins outright just when its three scores add up to more than the best rival's, and shares
  the prize just when they equal it;
- the bear gets one move in each turn, always has one that it can make, and is never refused an
  answer that's on offer;
- the evening ends just after the last turn, or once three guests are frightened at the same time,
  and no move changes it after that.

The table's numbers and the order of the panels are only tested, though for all 35 panels and all
10,000 parties.

Of the friend and supper, it's proved that:
- the guest who can bear the truth isn't a judge, and never looks uneasy or frightened;
- nobody else ever looks curious or unafraid, and until they're your friend, that guest does so just
  when they suspect;
- anyone else looks uneasy or frightened just when they suspect;
- you have a friend just when that one guest has heard your heartbeat, and you can whisper to anyone
  who hasn't heard it;
- each dish can be eaten exactly once, and the count of dishes eaten is right.

**The scrapbook shows only results that an ending showed, and never loses a friend or trades an
entry for a worse one.** A loaded copy's entries are taken on trust. When an evening is entered,
it's proved that:
- an unfinished evening changes nothing;
- a finished one becomes its party's entry, unless the old entry has more aims, or as many and at
  least the same total, and it changes no other party's;
- the new entry has that evening's judges, total and score to beat, and has the prize just when you
  won or shared it;
- a finished evening's friend is added, nobody else is, and no friend is ever removed;
- the list has each entry once, in order of number.

Whether an entry has earned the other three aims (the welcome, supper and a friend) is only tested.
So are entering just the endings that the page shows, and reading a typed number.

**A copy that's loaded in a new browser gives exactly the scrapbook that it was saved from.** It's
proved that:
- a copy's text reads back as the scrapbook that it was written from;
- adding a copy to an empty scrapbook gives exactly the copy's entries and friends;
- adding one to any scrapbook leaves each party with the better of its entries, or in a tie the one
  that was there, and gives no entry to a party that had none in either;
- the friends are then just those who were in either.

Downloading, choosing and opening the file, refusing other files, and the message are only tested.
Canceling the file chooser, and choosing a file of 1.5 GB, were tried by hand in Chromium.

**Neither "Save a copy" nor "Load a copy" ever changes the evening.** The compiler checks part of
this: the code that downloads a copy stores nothing, and the code that loads one never calls the
code that saves a move or a fresh start. That nothing else in loading, or in either button, changes
the evening is only tested.

**Agreeing to start again erases only the evening that you were asked about.** The compiler checks
that one function asks every such question. What that function does is only tested, for both
questions and six ways that another tab can change the evening.

**A saved copy has every entry and friend that's stored, and any that its tab couldn't store.** The
two are put together in the way that a copy is added, which is proved above. Finding them is only
tested, against a model of two tabs whose storage fills and empties at random.

**When you walk up to a guest or a room, you see the top of its panel without scrolling.** This is
only tested, in Chromium, with random moves in fifteen windows from 320×320 to 1700×900.

**When your evening ends, you see who won without scrolling, and the picture too if there's room. A
party that you start opens at the top of the page.** These are only tested, in the same fifteen
windows, with random evenings and each way of ending one or starting a party.

### Where the proofs stop

- **The page.** No claim says what it draws, so that's only tested. Tests compare the rooms,
  bubbles, paddles, rumors and reactions with the party after each move of fifteen games. Twelve more
  are played without "Mingle on", to check that the next panel tells of each rumor. Others read back
  the bars, placards, scorecard, endings and scrapbook.
- **Storage and tabs.** No proof covers keeping the scrapbook in the browser, or sharing it or the
  evening between tabs. Those are only tested, and so are the warning, the notice and surviving a
  kill. The page tests imitate a kill by putting back older saves, and slow/kill.mjs kills a real
  Chromium.
- **Panics.** The proofs are about calls that return, and rely on the claims of Stet's own
  libraries. Playing a move and working out a score are proved not to panic. Elsewhere, as in drawing
  up a party's plan, some indexes and sums are checked at run time.
- **Saves.** The version is raised by hand. To catch a change that needs a new one, tests hold a
  record of all the points and answers, the panels, the rivals' scores, three parties' routes and
  twelve evenings' results.
- **Whether a party can be won.** A test finds a way to achieve all four aims at each of the first
  35 parties, with the prize won outright. A wider search, which was run by hand, checked the other
  9,965, and found a way at 9,955 of them. At party 6,513 its way shares the prize. It found none at
  parties 356, 540, 2,010, 5,620, 6,044, 7,015, 8,564, 8,984, 9,734 and 9,905, but it doesn't try
  every evening.
  That the heartbeat convinces a guest for good is only tested.

## Where the brief was silent

- A bear who's thrown out is still scored, and can win in its absence.
- Gossip counts as hearing. Guests pass on only what they first had from the bear itself, so a rumor
  stays hearsay even once the bear confirms it. The help says so.
- A whisper isn't a secret. Its button and the help warn that only its listener hears it, and that
  they may pass it on. The warning is the same for every guest, so it doesn't point out the friend.
- The roar stays on the balcony, and its narration says that the band drowns it out indoors.

## The code

| In site/src | What it has |
|-|-|
| rules/ | The life story, minds, gossip, moves, judging, saves, the scrapbook and its copies, with their claims |
| script/ | Each guest's questions, and the bear's answers |
| game.stet, keys.stet | The saved moves, what the player is looking at, and the shortcuts |
| keepsakes.stet | The stored scrapbook, and the backup that outlasts a kill |
| views/ | The house, the panel beside it, the ending and the drawers |
| art/ | The drawings |

It uses Stet's look, icons, dialogs, tooltips, shortcuts, data table and file button. It leaves out
toasts, since a reaction, a rumor or a notice should stay until the player moves on; tabs, since the
life story, the scrapbook and the help each read as one page; and the upload list and drop zone,
since a copy is one file that's chosen by a button and sent nowhere.
