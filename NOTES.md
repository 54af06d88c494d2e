# Notes

## Open questions
None.

## Rules that must always hold
1. **No clue is made up.** Every umbrella, scarf, bag, suitcase, runner and remark comes from
   something that was really happening where and when that person set off.
2. **No clue outruns its walk.** I see or hear nothing of a person until they've walked to my
   stairs. Nor does a train or a crowd go missing because of something that hasn't happened yet.
3. **My notice is judged by the town as it was when I posted it,** whatever changes while I wait
   for the verdict.
4. **The same news never pays twice.**
5. **Being right and early always pays, and nothing else does.** Sooner never pays less than later.
6. **Only my regulars talk to me,** and only as they pass the kiosk.
7. **Watching beats guessing.** Over many weeks, no player who never looks averages a fifth of a
   careful watcher's goodwill. The watcher wins all eight regulars in at least 19 weeks of 20, and
   a player who reads only the tally in under half. Every piece of news can be spotted in time,
   unless by rare chance too few witnesses come down. Listening to regulars counts as looking, so a
   player who never looks reads neither the floor, the tally nor the talk.
8. **My first true report of a change never costs me anything.** Any other true notice costs
   exactly 1.
9. **If a notice was wrong, the report's chart has a ✗ in its cell.**
10. **The tally never tells a rush's news from its lookalike.** Had any rush been the other, the
    tally would have been the same all evening, mark for mark, the regulars' marks included.
11. **The amounts that I'm shown for an evening's notices add up to the change in my goodwill.**
12. **Only the late edition pays extra,** which is 1 for a notice that earns something and is posted
    on Friday from 20:00 until closing. Monday to Thursday pay by the plain scale.
13. **Every name that I can read on the floor is the whole name of one of my regulars who is there.**
14. **The report's minutes and the guide's scale always agree on a verdict.**

## Other rules
- In the late edition, news that broke before 20:00 never earns more than it would have just before
  20:00, even if no clue had arrived by then (rule 5). So it gets the extra only once its verdict
  has dropped a step since then. Rain from 19:57 is "a scoop! +3" until 20:04, "early +3" until
  20:09, and "just in time +2" until 20:19.
- The extra goes by when a notice was posted, not by when its verdict comes back.
- A verdict comes back four of the town's minutes after the notice, or at closing if that's sooner.
  Until then, nothing shows what it earned or cost, and the key for that headline does nothing, for
  free. A key that's held past the verdict posts again, and that notice is judged like any other.
- News is a change. A second shower is new news, and "Dry again" before any rain is "true, not
  news". A wrong notice doesn't make a later true one "posted before".
- The report's chart marks a wrong notice ✗, one that cost 1 with =, and any other ✓. Where notices
  share a cell, ✗ goes before =, and = before ✓. Its "Not news" counts all that cost 1.
- The report's "posted within N min" counts from when the news broke, so it includes the walk. N is
  rounded up to a whole minute, and is at least 1.
- A lucky guess is a correct notice, even if no clue has arrived yet.
- A game ends early only if it's called off. Once it has, that stays true all evening.
- A regular is lost if goodwill falls below what won them, and can be won back.
- Goodwill carries over to the next evening, but starts again from 0 if it was negative.
- Umbrellas show the weather when a person set off. The Station and the Store are indoors, and one
  person in five has no umbrella.
- A remark is about what the regular saw as they set off, so it may be out of date, but never a lie.
- Only a regular's walk down takes its full time. They may be back at their haunt sooner than they
  could have walked there.
- A regular's name is over their head, with a space on each side, and never hides a regular's face.
  Where names don't all fit, those who came down first keep theirs, and at least one is shown.
  Someone just under the north wall has none, and a name that their face is in the way of goes
  beside its owner.
- Each line of talk stays up for at least one of the town's minutes. When more than two come
  together, the later ones wait their turn, unless the kiosk closes first.
- There are more false leads each evening, from two on Monday to seven on Friday, besides the
  rushes' lookalikes.
- From its first evening, "Fire alarm", "Coach canceled" and "Swan loose" each have three rushes an
  evening, one starting from 5 to 25 past each hour. Eight to ten people set off within four
  minutes. Each rush is news with a chance of 2 in 5, and its headline is then true for 30 minutes.
- Rushes come on top of a seed's other events, and may overlap them, even another meeting that
  overran. They change nobody else who comes down, except for the regulars.
- A regular who is away when a rush starts at their haunt, news or lookalike, tells of it on their
  next trip, if they set off within its 30 minutes, whatever else has happened meanwhile. Other
  topics wait for a later trip, if they're still going on. One who is there when it starts may first
  set off about something that began before it, and then tells of the rush on the trip after.
- Before its first evening, a headline isn't on the board or the chart, and its key does nothing.
  That evening opens with a page about it, which only Enter leaves. The guide has all three from
  the start.
- The board shows what each headline's latest notice earned, or … while it's being checked. The
  newest verdict is also given in words, and of several that come back together, that's the one
  posted last.
- A report that's too long for one page has its chart on each, and its false leads and mistakes on
  the last. The guide and each report open at their first page.
- Quitting a week in progress with `q` asks first, at any size of terminal. Ctrl-C doesn't.
- Notices can be posted while the game is paused. The town also waits while the guide, the page
  about a new headline or the question about quitting is open, and while the terminal is too small.
