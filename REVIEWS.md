# Reviews

Each review describes the page at the commit that it names. README.md says what holds today.

## 2027-01-09, at 0ae6a44

There's one bug, which takes full storage and two tabs. None was found in the game's rules.

### Bug: after a failed save, "Save a copy" leaves out what another tab has added

1. In another browser, dance all evening at party 2, and save a copy.
2. In a new browser, open tab A and fill the site's storage, as by one long key in the console. Load
   the copy. The page rightly says that it couldn't be saved. Remove the key, so that there's room.
3. Open tab B. At party 1, play the trifle, Lou's first answer and a whisper to Lou, then dance to
   the end. Party 1's entry and Lou are stored.
4. Go back to tab A, and save a copy.

**The right answer** is a file that has party 1's entry and Lou. README.md says that tabs share the
scrapbook, and that a copy "has every entry and friend".

**What it did:** the file has only party 2's entry, and no friends. Nothing says that it's
incomplete, so a player who relies on it loses Lou. Tab A shows 0 of 7 friends too. Loading step 1's
copy there again still gets "Your changes couldn't be saved on this device", though there's room,
and a reload drops party 2. If storage is never filled, the same steps give both entries and Lou.

A tab is cut off in the same way if it was an evening that couldn't be saved. Once the other tab had
played, it didn't catch up at a fresh start, and the next evening that it finished wasn't stored.

### For the owner to decide

- **Two tabs that write at the same moment can lose a loaded copy.** With a copy loaded in one as an
  evening ended in the other, only one of the two was kept, though the page said "Loaded a copy…"
  and gave no warning. That took a script: they were at most 20 ms apart with 35 entries, or 200 ms
  with 9,997. A lost ending came back on a reload.
- **A scrapbook that can't be read starts empty, with no notice.** One unknown aim among 50 entries
  hid them all, and all seven friends. The next ending then replaced it. The old text stays under
  the key `scrapbook.unread`, but the page has no way to get it back.
- **"Start this party again?" can erase a different evening.** It was left open at party 1 while
  another tab went on to make five moves at party 2. "Start again" then erased those moves.
- **Six parties may not allow all four aims:** 2,010, 5,620, 7,015, 8,564, 8,984 and 9,734. A new
  search, which also doesn't try every evening, found a way at all the others. That includes four
  that README.md lists (356, 540, 6,044 and 9,905), and an outright win at 6,513.

### What else was tried

This was all on the built page, in Chromium.
- **The rules.** 840 evenings, 700 of them random and 140 with all four aims, were replayed from
  saves and ended on the page. Their totals, aims and best entries matched a separate model, which
  took its points, answers and routes from the game. Their scrapbook, of 768 entries, came back
  exactly from a copy. Every answer was read against the life story.
- **Copies.** One with a byte-order mark, or with its fields sorted and indented, loaded. One that
  was cut short, doubled, inside other JSON, in UTF-16, or had party 0 or 10,001 was refused. A copy
  restored the scrapbook after the site's data was cleared. 10,000 entries fitted screens 320 to 740
  pixels wide.
- **Saves and controls.** Older, newer and damaged saves, moves that aren't allowed, a frozen tab,
  the Back button, a held Enter, double taps, and number keys under a dialog all did as they should.

## 2027-01-09, at f316c04

This second review looked at what the first didn't: other screen shapes, a browser that's killed or
has storage blocked, and the page as it's redrawn in play. There's one new bug, in the layout. The
code hasn't changed, so the findings above still stand.

### Bug: on a phone held sideways, tapping a guest shows neither their question nor the rumors

1. Open party 1 in a new browser that's 844 by 390 pixels. Scroll down to Gary, and tap him.
2. In another new browser of that size, scratch your back on the bookcase. Tap Gary in place of
   "Mingle on", and then tap Bea.

**The right answer** is that Gary's panel comes into view, as it does when the phone is upright. In
step 2 it should show "Imani tells everyone in the ballroom that you scratch your back on things."
README.md says "Click a guest to hear their question", and that the next panel tells you of a rumor.
The ticket at 5d03142 asked that "the next panel that I see" does, "on a phone too".

**What it did:** in step 1 the page scrolled up, away from Gary, to the scores and the upstairs rooms.
His panel began 709 pixels down a 390-pixel screen, and his question 891. Nothing in view showed that
a panel had opened, so the player has to find it by scrolling, at every move. A room's button does the
same. In step 2 a heart went and Bea's paddle read 6, but the rumor was 725 pixels down. Bea, who was
in view, then had no rumor on her panel, so it was never on the screen. Stepping away from her left it
off the top.

The panel was also wholly out of view at 568×320, 667×375 and 932×430, and with a mouse at 911×433
(a small laptop at 150% zoom) and 950×700. At 683×650 and 720×790, which are half a laptop's screen,
its top showed but the question didn't. The question showed at 390×664, 768×1024 and 960×700.

### For the owner to decide

- **A browser that's killed can lose an ending that it has shown.** At party 1, taking six seconds a
  move, play the trifle, Lou's first answer and a whisper to Lou, then dance to the end. With Chromium
  killed 2, 15 or 45 seconds later, the page reopened at 11:15 pm with 0 of 7 friends, and no notice.
  The last two moves can be played again. A loaded copy was lost to a kill after 3 seconds, but not
  after 8, nor when the browser was closed normally. `stet doc storage` says that a kill can undo a
  minute of saves, and README.md doesn't mention it.

### What else was tried

This was all on the built page, in Chromium, with phones and touch emulated.
- **Redrawing.** 169 random evenings (1,583 moves) were played in one tab that was never reloaded. At
  818 points it matched a page freshly opened from the same save. At every visit to a guest, their
  notes had no repeats and added up to their bars. Nothing panicked.
- **The list of entries.** With 60, 400 and 10,000 entries at three screen sizes, scrolling from five
  places skipped no row, and Tab went through the rows in order. With 10,000, turning the screen kept
  the place.
- **Storage.** With site data blocked, the page warned, played a whole evening, loaded a copy, and
  saved one that had both. A copy that was loaded over an unreadable scrapbook outlasted a reload.
- **Wrong files that start like a copy.** Other JSON of 50 MB to 2.5 GB, a million nested brackets and
  a folder were each refused, in 3 seconds at most.
- **Phones.** A double tap on "Play" didn't accept the question that opens under the finger. The
  scorecard fitted 320 pixels for all 35 panels. Dark mode was readable.
