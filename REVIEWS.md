# Reviews

## 2027-01-09, at 91016be
Two bugs, both against rules in NOTES.md. I found no panic, and no wrong verdict or amount.

### Bugs
**1. A player who reads only the tally can win all eight regulars in more than half of weeks.**

*Input:* seeds 0 to 1,999, with this player, who never looks at the floor or the talk. Every half
minute they read the tally as it's drawn, the clock, their goodwill and their own notices. "Shows"
means in the tally's last 8 cells, unless another number is given. A story is *open* from its first
headline until its second is posted, or the first comes back wrong.

| They post | When |
|-|-|
| "Raining" | The Buses, Offices or Stadium shows ☂, rain isn't open, and "Dry again" wasn't posted in the last 8 minutes. |
| "Dry again" | An outdoor stairway shows †, and rain has been open for over 8 minutes. |
| "Trains stopped" | It's 18:06 to 18:56 or 19:36 to 20:26, no stoppage is open, and "Trains moving" wasn't posted in the last 8 minutes. The Station shows no ■, three » in 10 cells, one in the last 3, and one 6 to 12 cells back. |
| "Trains moving" | The Station shows ■, and a stoppage has been open for over 5 minutes. |
| "Game ended early" | Before 20:25, the Stadium shows four §, or eight from 19:26 to 19:42. They post it again only after a wrong verdict. |
| "Sale on" | The Store shows $, and it wasn't posted in the last 42 minutes. |
| A rush's headline | Its stairway shows two of its clue, from 5 to 28 past the hour plus the walk, it wasn't posted in the last 30 minutes, **and they're on course for less than 110.** |

Their course is their goodwill, plus 21 for each evening to come, 3 for each open story, 3 for each
notice being checked that isn't about a rush, 5 for each of this half-evening's two stories that
they haven't yet posted, 11 if it's before 19:30, and 2 unless it's Friday.

*Right answer:* all eight in under half of the weeks. Rule 7, which must always hold, says so of "a
player who reads only the tally", and the ticket for the rushes asked for it so that the tally
wouldn't do the watching. README.md names the gap: "Better play of either kind isn't ruled out."

*What it did:* all eight in 1,075 of 2,000 weeks (54%), with an average of 106. On seeds 100,000 to
101,999, which I hadn't tuned on, it was 1,111 (56%). On the first seeds, the same player wins all
eight in 31% of weeks if they leave rushes alone, and 42% if they take every rush for news. README.md
has 8% and 25% for its own two readers of the tally.

**2. A regular who was away when a rush started may not tell of it on their next trip.** (Minor.)

*Input:* `--seed 0`, with Priya won by Thursday (I had 72 goodwill). On Thursday she sets off at
20:07, and a fire alarm starts at 20:11. Her next trip is at 20:20, while it's still ringing.

*Right answer:* she tells of the alarm as she passes at 20:26, when "Fire alarm" still earns 1.
NOTES.md says that such a regular "tells of it on their next trip, if that's within its 30 minutes".

*What it did:* at 20:26 she says "Real rain. My socks can vouch for it." She tells of the alarm on
the trip after, at 20:38, and "Fire alarm" at 20:39 is "true, but late". On seeds 0 to 1,999, the
next trip was about something else in 2,317 of the 19,121 cases where someone was away for a rush.

### For the owner to decide
- **The late edition's extra is withheld even where nobody could have held the news back.** This is
  part of the open question in NOTES.md. With `--seed 98`, a sale starts on Friday at 19:59:45, so no
  clue can arrive before 20:01. "Sale on" at the first bag, at 20:04 under "late edition", is "a
  scoop! +3", where the ticket says +4. Only a blind guess could have been posted before 20:00. In
  221 of 2,000 weeks, some news breaks before 20:00 that can't walk down until 20:00 or later.

### What else I tried
- The built program in a terminal: every key at once, Ctrl-Z and `fg`, shrinking to 1 by 1 and back
  with the question about quitting open, no terminal, and seeds that are empty or out of range.
- Whole weeks through the screen with all nine keys pressed every four minutes, on seeds that
  include -1 and the largest.
- Better blind play, only in a rough model of the rain, trains and sales. The best play that I found
  averages about 17 a week there, which is under rule 7's limit of 27.
- `q` doesn't ask before Monday's first tick, even with a notice posted. Nothing of worth is lost.
