# Notes

## Open questions
None.

## Rules that must always hold
1. **No clue is made up.** Every umbrella, scarf, bag, suitcase, runner and remark comes from
   something that was really happening where and when that person set off. So a remark may be out of
   date, but is never a lie.
2. **No clue outruns its walk.** I see or hear nothing of a person until they've walked to my
   stairs. Nor does a train or a crowd go missing because of something that hasn't happened yet.
3. **My notice is judged by the town as it was when I posted it,** whatever changes while I wait
   for the verdict. A lucky guess is a correct notice, even if no clue has arrived yet.
4. **The same news never pays twice.** My first true report of a change never costs me anything, and
   any other true notice costs exactly 1.
5. **Being right and early always pays, and nothing else does. Sooner never pays less than later.**
   Only the late edition pays extra, which is 1 for a notice that earns something and is posted on
   Friday from 20:00 until closing, whenever its verdict comes back. But news that broke before 20:00
   never earns more than it would have just before then, even if no clue had arrived. So rain from
   19:57 is "a scoop! +3" until 20:04, "early +3" until 20:09, and "just in time +2" until 20:19.
6. **Only my regulars talk to me,** and only as they pass the kiosk.
7. **Watching beats guessing.** Over many weeks, no player who never looks averages a fifth of a
   careful watcher's goodwill. The watcher wins all eight regulars in at least 19 weeks of 20, and
   a player who reads only the tally in under half. Every piece of news can be spotted in time,
   unless by rare chance too few witnesses come down. Listening to regulars counts as looking, so a
   player who never looks reads neither the floor, the tally nor the talk.
8. **If a notice was wrong, the report's chart has a ✗ in its cell.** Where notices share a cell, ✗
   goes before =, and = before ✓.
9. **The tally never tells a rush's news from its lookalike.** Had any rush been the other, the
   tally would have been the same all evening, mark for mark, the regulars' marks included.
10. **The amounts that I'm shown for an evening's notices add up to the change in my goodwill.**
11. **Every name that I can read on the floor is the whole name of one of my regulars who is there.**
12. **The report's minutes and the guide's scale always agree on a verdict.** "Posted within N min"
    counts from when the news broke, so it includes the walk. N is rounded up, and is at least 1.

## Other rules
### The town
- There are more false leads each evening, from two on Monday to seven on Friday, besides the
  rushes' lookalikes.
- A game ends early only if it's called off. Once it has, that stays true all evening.
- Umbrellas show the weather when a person set off. The Station and the Store are indoors, and one
  person in five has no umbrella.
- From its first evening, each kind of rush comes three times an evening, starting from 5 to 25 past
  each hour, whatever else is going on. Eight to ten people set off within four minutes. Each rush
  is news with a chance of 2 in 5, and its headline is then true for 30 minutes.

### Notices
- News is a change. A second shower is new news, and "Dry again" before any rain is "true, not
  news". A wrong notice doesn't make a later true one "posted before".
- A key that does nothing, because its headline is being checked or isn't on the board yet, costs
  nothing. A key that's held past the verdict posts again, and that notice is judged like any other.
- The board shows what each headline's latest notice earned, or … while it's being checked. The
  newest verdict is also given in words, and of several that come back together, that's the one
  posted last.

### Regulars
- A regular is lost if goodwill falls below what won them, and can be won back.
- Only a regular's walk down takes its full time. They may be back at their haunt sooner than they
  could have walked there.
- A regular who is away when a rush starts at their haunt, news or lookalike, tells of it on their
  next trip, if they set off within its 30 minutes, whatever else has happened meanwhile. Other
  topics wait for a later trip, if they're still going on. One who is there when it starts may first
  set off about something that began before it, and then tells of the rush on the trip after.
- A regular's name is over their head, with a space on each side. Where names don't all fit, those
  who came down first keep theirs. Someone just under the north wall has none, and a name that their
  face is in the way of goes beside its owner.
- When more than two lines of talk come together, the later ones wait their turn, unless the kiosk
  closes first.

### Pages
- Before its first evening, a headline isn't on the report's chart. That evening opens with a page
  about it, which only Enter leaves. The guide has all three such headlines from the start.
- A report that's too long for one page has its chart on each, and its false leads and mistakes on
  the last. Its "Not news" counts every notice that cost 1. The guide and each report open at their
  first page.
- Quitting a week in progress with `q` asks first, at any size of terminal. Ctrl-C doesn't.
- Notices can be posted while the game is paused. The town also waits while the guide, the page
  about a new headline or the question about quitting is open, and while the terminal is too small.
