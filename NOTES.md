# Notes

## Open questions
- Should it be possible to win half the regulars without looking? A true notice costs nothing, so a
  player can keep posting "Dry again" and "Trains moving", answer a wrong verdict with the opposite,
  and start again about half an hour later. The best such play that's been found averages 38
  goodwill, where watching earns about 100. It's far behind, as rule 7 asks, but usually wins four or
  five regulars, and six in one week of 25. The scoring has been left alone. Charging for a notice
  that isn't news would be one way to stop it.
- Should each piece of news be sure to send witnesses? The crowd is random, so rule 7 rests on
  chance. All million weeks that the game picks for itself have enough, but on Friday of
  `--seed 4041158` only two people show that a late shower has ended, where the tests ask for three.
  The alternative is to send a few people down at every change.
- Should a regular have to walk back to their haunt? SPEC.md asks only for the walk down. Here they
  can set off again eight minutes after reaching the concourse, which for one remark in ten is too
  soon to have crossed it and walked back. Allowing for that would mean fewer and later remarks.
- SPEC.md doesn't say how long a game lasts, or whether it's kept. Here it's one week of five
  evenings, and nothing is saved.
- It doesn't say what a wrong notice costs. Here it costs goodwill, and can lose a regular, since
  otherwise posting everything all the time would be the best way to play.

## Rules that must always hold
1. **No clue is made up.** Every umbrella, scarf, bag, suitcase, runner and remark comes from
   something that was really happening where and when that person set off.
2. **No clue outruns its walk.** I see or hear nothing of a person until they've walked to my
   stairs. Nor does a train or a crowd go missing because of something that hasn't happened yet.
3. **My notice is judged by the town as it was when I posted it,** whatever changes while I wait
   for the verdict.
4. **The same news never pays twice.**
5. **Being right and early always pays, and nothing else does.** Sooner never pays less than later.
6. **Only my regulars talk to me,** and only as they pass the kiosk.
7. **Watching beats guessing.** Every piece of news can be spotted in time, and posting blindly
   gets me nowhere near what watching does.

## Other rules
- A verdict comes back four of the town's minutes after the notice, or at closing if that's sooner.
  Until then, the key for that headline does nothing.
- News is a change. A second shower is new news, and "Dry again" before any rain is true but earns
  nothing. A true notice that's late or repeated costs nothing.
- A lucky guess is a correct notice, even if no clue has arrived yet.
- A game ends early only if it's called off. Once it has, that stays true all evening.
- A regular is lost if goodwill falls below what won them, and can be won back.
- Goodwill carries over to the next evening, but starts again from 0 if it was negative.
- Umbrellas show the weather when a person set off. The Station and the Store are indoors, and one
  person in five has no umbrella.
- A remark is about what the regular saw as they set off, so it may be out of date, but never a lie.
- Each line of talk stays up for at least one of the town's minutes. When more than two come
  together, the later ones wait their turn, unless the kiosk closes first.
- There are more false leads each evening, from two on Monday to seven on Friday.
- Quitting a week in progress with `q` asks first, at any size of terminal. Ctrl-C doesn't.
- Notices can be posted while the game is paused. The town also waits while the guide or the
  question about quitting is open, and while the terminal is too small.
