# Notes

## Open questions
- SPEC.md doesn't say how long a game lasts, or whether it's kept. Here it's one week of five
  evenings, and nothing is saved.
- It doesn't say what a wrong notice costs. Here it costs goodwill, and can lose a regular, since
  otherwise posting everything all the time would be the best way to play.

## Rules that must always hold
1. **No clue is made up.** Every umbrella, scarf, bag, suitcase, runner and remark comes from
   something that was really happening where and when that person set off.
2. **No clue outruns its walk.** I see or hear nothing of a person until they've walked to my
   stairs.
3. **My notice is judged by the town as it was when I posted it,** whatever changes while I wait
   for the verdict.
4. **The same news never pays twice.**
5. **Being right and early always pays, and nothing else does.** Sooner never pays less than later.
6. **Only my regulars talk to me,** and only as they pass the kiosk.
7. **Watching beats guessing.** Every piece of news can be spotted in time, and posting blindly
   gets me nowhere near what watching does.
