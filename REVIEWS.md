# Reviews

## 2027-01-09, at 91016be
Two bugs, both against rules in NOTES.md. I found no panic, and no wrong verdict or amount.

### Bugs
**1. A player who reads only the tally can win all eight regulars in more than half of weeks.**

*Input:* seeds 0 to 1,999, with this player, who never looks at the floor or the talk. Every half
minute they read the tally as it's drawn, the clock, their goodwill and their own notices. "Shows"
means in the tally's last 8 cells, unless another number is given. A story is *open* from its first
headline until its second is posted, or the first comes back wrong.

| They post | When |
|-|-|
| "Raining" | The Buses, Offices or Stadium shows ☂, rain isn't open, and "Dry again" wasn't posted in the last 8 minutes. |
| "Dry again" | An outdoor stairway shows †, and rain has been open for over 8 minutes. |
| "Trains stopped" | It's 18:06 to 18:56 or 19:36 to 20:26, no stoppage is open, and "Trains moving" wasn't posted in the last 8 minutes. The Station shows no ■, three » in 10 cells, one in the last 3, and one 6 to 12 cells back. |
| "Trains moving" | The Station shows ■, and a stoppage has been open for over 5 minutes. |
| "Game ended early" | Before 20:25, the Stadium shows four §, or eight from 19:26 to 19:42. They post it again only after a wrong verdict. |
| "Sale on" | The Store shows $, and it wasn't posted in the last 42 minutes. |
| A rush's headline | Its stairway shows two of its clue, from 5 to 28 past the hour plus the walk, it wasn't posted in the last 30 minutes, **and they're on course for less than 110.** |

Their course is their goodwill, plus 21 for each evening to come, 3 for each open story, 3 for each
notice being checked that isn't about a rush, 5 for each of this half-evening's two stories that
they haven't yet posted, 11 if it's before 19:30, and 2 unless it's Friday.

*Right answer:* all eight in under half of the weeks. Rule 7, which must always hold, says so of "a
player who reads only the tally", and the ticket for the rushes asked for it so that the tally
wouldn't do the watching. README.md names the gap: "Better play of either kind isn't ruled out."

*What it did:* all eight in 1,075 of 2,000 weeks (54%), with an average of 106. On seeds 100,000 to
101,999, which I hadn't tuned on, it was 1,111 (56%). On the first seeds, the same player wins all
eight in 31% of weeks if they leave rushes alone, and 42% if they take every rush for news. README.md
has 8% and 25% for its own two readers of the tally.

**2. A regular who was away when a rush started may not tell of it on their next trip.** (Minor.)

*Input:* `--seed 0`, with Priya won by Thursday (I had 72 goodwill). On Thursday she sets off at
20:07, and a fire alarm starts at 20:11. Her next trip is at 20:20, while it's still ringing.

*Right answer:* she tells of the alarm as she passes at 20:26, when "Fire alarm" still earns 1.
NOTES.md says that such a regular "tells of it on their next trip, if that's within its 30 minutes".

*What it did:* at 20:26 she says "Real rain. My socks can vouch for it." She tells of the alarm on
the trip after, at 20:38, and "Fire alarm" at 20:39 is "true, but late". On seeds 0 to 1,999, the
next trip was about something else in 2,317 of the 19,121 cases where someone was away for a rush.

### For the owner to decide
- **The late edition's extra is withheld even where nobody could have held the news back.** This is
  part of the open question in NOTES.md. With `--seed 98`, a sale starts on Friday at 19:59:45, so no
  clue can arrive before 20:01. "Sale on" at the first bag, at 20:04 under "late edition", is "a
  scoop! +3", where the ticket says +4. Only a blind guess could have been posted before 20:00. In
  221 of 2,000 weeks, some news breaks before 20:00 that can't walk down until 20:00 or later.

### What else I tried
- The built program in a terminal: every key at once, Ctrl-Z and `fg`, shrinking to 1 by 1 and back
  with the question about quitting open, no terminal, and seeds that are empty or out of range.
- Whole weeks through the screen with all nine keys pressed every four minutes, on seeds that
  include -1 and the largest.
- Better blind play, only in a rough model of the rain, trains and sales. The best play that I found
  averages about 17 a week there, which is under rule 7's limit of 27.
- `q` doesn't ask before Monday's first tick, even with a notice posted. Nothing of worth is lost.

## 2027-01-09, at 5ff3d1a
A second review of the same code, which looked where the first didn't. One new bug, which is only
cosmetic. I found no panic, and no wrong verdict or amount. The two bugs above are still open.

### Bugs
**1. Regulars who walk close together are shown under names that are nobody's.** (Minor.)

*Input:* `--seed 0`, with the first seven regulars won by Thursday. I posted each piece of news three
minutes after it broke, and had 75 goodwill. Watch the floor on Thursday from 18:24 to 18:28.

*Right answer:* each name that's shown is a regular's. README.md lists as proved that "any name
that's shown over a passerby is the name of one of your regulars".

*What it did:* three regulars cross together under "Old TomMarisol" from 18:25 to 18:27, with no
"Mrs. Ito", and then one label reads "Mrs.Marisol". On that seed's Tuesday, with 39 goodwill, it has
"Mrs. Itoendell" at 20:10. In 200 weeks, 7% of the frames with a regular on the floor had a broken
name. The lines of talk name the right speaker. A comment in the tests allows that two regulars "can
cover each other", but README.md and NOTES.md don't.

**More on the first review's bug 2: a regular may never tell of the rush at all.** With `--seed 7283`,
Mrs. Ito sets off on Friday at 18:17, and a swan gets loose at 18:18. She makes two more trips within
its 30 minutes, and talks of the fountain at 18:32 and the rain at 18:43. NOTES.md says that she tells
of it on the first. That happened twice in 20,000 weeks. Of 660,000 times that a regular had a rush
to tell of, 0.8% were heard more than 20 minutes beyond the walk.

### For the owner to decide
- **Does listening count as looking, in rule 7?** README.md says that none of its players listens to
  the regulars. One who reads only the two lines of talk, and never the floor or the tally, averages
  40.5 on seeds 0 to 1,999. That's 30% of the watcher's 136, where one who "never looks" must stay
  under a fifth. They win seven regulars or more in 20% of weeks, and all eight once. They post "Dry
  again" and "Trains moving" at 19:05 and 20:35, and again 3 minutes after a wrong verdict, each
  only while Mrs. Ito or Mr. Osei, in that order, isn't a regular. They also post any news that a
  remark tells of, unless they did so in the last 35 minutes and it hasn't come back wrong. SPEC.md
  wants remarks to be useful, so I didn't count this as a bug.
- **The report's minutes can seem to deny its verdict.** With `--seed 3`, Monday's sale is at 18:13,
  and the guide allows 2 + 5 minutes for +3. "Sale on" at 18:20 is "posted 7 min later", and is "a
  scoop! +3" up to 18:20:40 but "early +2" from 18:20:45. The player never sees seconds. The same
  goes for the last minute of each step of the scale.
- **The guide says that runners to the Buses are "only a meeting", but an alarm may be ringing too.**
  NOTES.md allows the overlap, and the guide doesn't mention it. With `--seed 12`, Tuesday's alarm at
  19:16 sends nine runners to the Park, while a meeting sends ten to the Buses. Those to the Buses
  match or outnumber the alarm's own about once in 36 weeks.

### What else I tried
- 200 whole weeks through the screen, every frame, against a scorer written apart from the program.
  They had 10,927 notices, with some on each side of each step of the scale, at opening, around 20:00
  and on the last tick. The top line's goodwill, the report's totals and the chart's ✗ and = all
  agreed. No remark was cut off or pushed off within a minute, and none waited three.
- The crowds of 20,000 weeks. All the rain, trains, games and sales had witnesses while posting still
  paid, and no regular was on the floor twice at once.
- Remarks that are out of date, as NOTES.md allows. In 2,000 weeks, 1.7% of those about rain were
  false when heard, under 0.1% of those about a rush's news, and none about a stoppage or a sale.
- The built program in a terminal: held keys, a paste, function and control keys, capitals, bad UTF-8,
  a terminal's replies, SIGSTOP for six seconds, a hangup, input or output that isn't a terminal,
  `TERM=dumb`, `NO_COLOR`, and sizes from 0 by 0 to 600 by 200.
