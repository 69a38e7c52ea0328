# Best Costume Goes to Bear

You are a real bear who came in for the buffet. It's a costume party, everyone loves your suit, and
you can't lie. Choose true answers that the guests will mistake for dedication to the role.

It's a web page of HTML and SVG, written in Stet. Stet's pages are experimental, and this one has
been tried only in Chromium.

    stet run --watch    # serves it at http://127.0.0.1:8080, and needs Node 22.15 or later
    stet test           # some of the tests need Chromium
    stet prove

## Playing

You have twelve moves before midnight. Click a guest to hear their question, or a room's button to
eat, dance, scratch or roar. Everyone in the room notices, and guests gossip as they wander. Each
weighs four theories, shown in a thought bubble: an actor, an eccentric neighbor, a hunch of their
own, and a real bear.

- **Win the prize** with 23 points from the three judges. Looking like an actor helps, and so does
  looking like a bear, until a judge decides that you are one.
- **Stay welcome.** Three frightened guests will call the ranger.
- **Eat** all three dishes.
- **Find the one guest who can bear the truth,** and whisper it to them.

The question mark at the top has the full rules and the keys. The evening is saved in the browser.
Each party has its own comings and goings, and its own choice of who can bear the truth.

## The rules that it keeps

**Every offered answer agrees with the bear's fixed life story.**
- By construction, an answer is made of lines of the story, and there is no type for a false one.
  The crossed-out lie above the answers has a different type, which no move can carry.
- The English wording can't be proved. Tests check that each answer has a key phrase for just the
  facts that it gives away, and that its figures are the story's. The rest was checked by reading.

**Guests update their theories only from things they saw or heard.** A guest's points are added up
from the facts that they know, and it's proved that:
- a guest knows just the facts from events that they witnessed;
- a move teaches its facts to its audience, and nothing else to anyone;
- it changes nobody outside the bear's room, and a whisper changes nobody but its listener;
- while guests mingle, they learn only what someone in the same room already knew.

Which rumor gets told, and where guests wander, are only tested.

**The same fact never counts twice.** It's proved that no guest has two notes of one fact, that old
news changes nothing however it arrives, and that fresh news adds its points exactly once. How many
points each fact is worth is a table, of which only samples are tested.

**The prize follows the judges' displayed whole-number scores.** It's proved that:
- a score is the share of Actor and Bear in the judge's points, rounded to the nearest tenth and
  given out of 10, or 0 from a judge who believes in the bear;
- the winners are exactly those with the highest total, and there's always at least one;
- the bear wins outright just when its three scores add up to more than the best rival's, and shares
  the prize just when they equal it.

It's also proved that only the guest who can bear the truth ever looks curious, and that they never
look uneasy or frightened.

No claim says what the page draws, so that's only tested. Page tests play whole evenings, and read
back the bubbles, bars, paddles, scorecard and endings. Another test finds a way to achieve all four
aims at each of the first thirty parties. Later parties haven't been checked.

## Where the brief was silent

- A tie shares the prize.
- A bear who's thrown out is still scored, and can win in its absence.
- Gossip counts as hearing. Guests pass on only what they had from the bear itself.

## The code

| In site/src | What it has |
|-|-|
| rules/ | The life story, minds, gossip, moves and judging, with their claims |
| script/ | Each guest's questions, and the bear's answers |
| game.stet, keys.stet | The saved moves, what the player is looking at, and the shortcuts |
| views/ | The house, the panel beside it, and the ending |
| art/ | The drawings |

It uses Stet's look, icons, dialogs, tooltips, shortcuts and data table. It leaves out toasts, since
a reaction should stay until it's been read, and tabs, since the life story and the help each read
as one page.
