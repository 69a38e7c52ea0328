# Reviews

## 2027-01-09, at 0ae6a44

There's one bug, which takes full storage and two tabs. None was found in the game's rules.

### Bug: after a failed save, "Save a copy" leaves out what another tab has added

1. In another browser, dance all evening at party 2, and save a copy.
2. In a new browser, open tab A and fill the site's storage, as by one long key in the console. Load
   the copy. The page rightly says that it couldn't be saved. Remove the key, so that there's room.
3. Open tab B. At party 1, play the trifle, Lou's first answer and a whisper to Lou, then dance to
   the end. Party 1's entry and Lou are stored.
4. Go back to tab A, and save a copy.

**The right answer** is a file that has party 1's entry and Lou. README.md says that tabs share the
scrapbook, and that a copy "has every entry and friend".

**What it did:** the file has only party 2's entry, and no friends. Nothing says that it's
incomplete, so a player who relies on it loses Lou. Tab A shows 0 of 7 friends too. Loading step 1's
copy there again still gets "Your changes couldn't be saved on this device", though there's room,
and a reload drops party 2. If storage is never filled, the same steps give both entries and Lou.

A tab is cut off in the same way if it was an evening that couldn't be saved. Once the other tab had
played, it didn't catch up at a fresh start, and the next evening that it finished wasn't stored.

### For the owner to decide

- **Two tabs that write at the same moment can lose a loaded copy.** With a copy loaded in one as an
  evening ended in the other, only one of the two was kept, though the page said "Loaded a copy…"
  and gave no warning. That took a script: they were at most 20 ms apart with 35 entries, or 200 ms
  with 9,997. A lost ending came back on a reload.
- **A scrapbook that can't be read starts empty, with no notice.** One unknown aim among 50 entries
  hid them all, and all seven friends. The next ending then replaced it. The old text stays under
  the key `scrapbook.unread`, but the page has no way to get it back.
- **"Start this party again?" can erase a different evening.** It was left open at party 1 while
  another tab went on to make five moves at party 2. "Start again" then erased those moves.
- **Six parties may not allow all four aims:** 2,010, 5,620, 7,015, 8,564, 8,984 and 9,734. A new
  search, which also doesn't try every evening, found a way at all the others. That includes four
  that README.md lists (356, 540, 6,044 and 9,905), and an outright win at 6,513.

### What else was tried

This was all on the built page, in Chromium.
- **The rules.** 840 evenings, 700 of them random and 140 with all four aims, were replayed from
  saves and ended on the page. Their totals, aims and best entries matched a separate model, which
  took its points, answers and routes from the game. Their scrapbook, of 768 entries, came back
  exactly from a copy. Every answer was read against the life story.
- **Copies.** One with a byte-order mark, or with its fields sorted and indented, loaded. One that
  was cut short, doubled, inside other JSON, in UTF-16, or had party 0 or 10,001 was refused. A copy
  restored the scrapbook after the site's data was cleared. 10,000 entries fitted screens 320 to 740
  pixels wide.
- **Saves and controls.** Older, newer and damaged saves, moves that aren't allowed, a frozen tab,
  the Back button, a held Enter, double taps, and number keys under a dialog all did as they should.
