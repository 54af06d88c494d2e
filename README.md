# What's Happening Upstairs

A watching game for the terminal. You keep a kiosk in an underground shopping street, and the
passersby are your only evidence of the town above. Wet umbrellas from the Park may be rain, or only
the fountain. Scarves from the Stadium may be a game that ended early, or only half-time. Post the
news while it's fresh, and you win regulars, who tell you what they've seen.

```text
 Station 1 min          Store 2 min         Offices 4 min         Stadium 6 min
━━━━┫≡≡o≡≡┣━━━ noodles ━━━┫≡≡≡≡≡┣━━ keys cut ━━┫≡≡≡≡≡┣━━━ flowers ━━━┫≡≡≡≡≡┣━━━━
       Λ                         o               †o §o          o      o
                          §o §o  Λ   §o           |■ Λ   §o     |■     Λ
                           |  |       |                   |

                                     Mrs. Ito
                                         ☺☂
                            .   .   .   .Λ
                o☂                 ▄▀▄▀▄▀▄▀▄▀▄
━━ barber ━━━┫≡≡Λ≡≡┣━━━━ books ━━━━█ ▤▤ ☻ ▤▤ █━━━ coffee ━━━┫≡≡≡≡≡┣━━ watches ━━
           Park 2 min              ▀▀ KIOSK ▀▀            Buses 3 min

 18:12 Mrs. Ito (Park): “That fountain's soaking the whole park.”
```

## Playing
It needs a UTF-8 terminal of at least 80 by 24.

    stet build
    tmp/main              # a new week
    tmp/main --seed 3     # the same week every time

| Key | What it does |
|-|-|
| `r`, `d` | Post "Raining", or "Dry again" |
| `t`, `m` | Post "Trains stopped", or "Trains moving" |
| `g`, `s` | Post "Game ended early", or "Sale on" |
| `a`, `c`, `w` | Post "Fire alarm", "Coach canceled" or "Swan loose", once it's on the board |
| Space, `f` | Pause, or run the clock fast |
| `?`, Enter, `q` | Read the guide, go on from a page, or quit |
| ←, → | Turn the pages of the guide, or of a long report |

A week is five evenings of about five minutes each, and isn't saved. After each one, a report shows
what was really going on. Its chart marks a wrong notice ✗, one that wasn't news =, and any other ✓.

Three evenings each bring a new headline. Its news and its lookalike both send a rush of people who
leave the same marks in the tally, so you have to watch where they go.

| From | Headline | Who comes down | Where they go | The lookalike |
|-|-|-|-|-|
| Tuesday | "Fire alarm" | Runners from the Offices | The Park | A meeting that overran: the Buses |
| Wednesday | "Coach canceled" | Suitcases from the Buses | The Station | A delayed coach: the Store |
| Thursday | "Swan loose" | Runners from the Park | The Store | The running club: the Stadium |

Runners to the Park always mean an alarm. But a meeting can overrun during one, so runners to the
Buses don't rule it out.

A correct notice earns 3 goodwill within 5 of the town's minutes, 2 within 10 and 1 within 20. Those
minutes start when a clue could first have walked to you. After that it earns nothing, but is free.
A wrong notice costs 2. A true one that isn't news costs 1, whether it has been so all evening or
you've posted that news before. There are eight regulars to win, the first at 3 goodwill and the
last at 115.

Friday from 20:00 until closing is the late edition, when a notice that earns anything earns 1 more:
4, 3 or 2. It never pays to hold news back for it, since news from before 20:00 earns no more than
it would have just before then.

## What's proved
### Clues and remarks
- Every clue that a passerby carries, and every remark, comes from an event of a fitting kind that
  was going on where and when they set off. Nobody arrives sooner than the walk from there.
- Where a rush is heading never misleads. A runner from the Offices or the Park, or a suitcase from
  the Buses, is bound for the news's stairway or the lookalike's, as in the table above, and that
  news or lookalike was going on as they set off.
- The screen is told of everyone who has come down the stairs, and of nobody who is still on the way.
- A remark is heard only from someone who is a regular at that moment, and is in front of the kiosk.
  A regular who has something to say always says it as they pass, while the kiosk is open.
- Only your regulars' names are drawn on the floor. The places that are chosen for them keep a space
  between any two on a row, and cover no regular's face. Drawing them there is only tested.

### Notices
- A notice is refused exactly if the kiosk has closed, its headline isn't on the board, or the same
  one was posted in the last four minutes. Any other is taken, with the time on the clock. Time
  passing never changes a notice or its verdict.
- A notice is marked wrong exactly if its headline was false at the time that it was posted, in the
  same town that the clues came from. A wrong one costs 2.
- The first true report of a change never costs anything, however late it is. Any other true notice
  costs exactly 1: either its headline has been true all evening, or it was posted earlier and has
  stayed true since. So the same news never pays twice.
- A notice earns goodwill exactly if it's the first to report a change in the town, is still true,
  and is posted within 20 minutes of when a clue could first have arrived. That goes by the walk from
  the nearest place where the news can be seen. It then earns 3, 2 or 1, by the scale above.
- On Friday from 20:00, such a notice earns 1 more, unless it would then earn more than the same news
  did just before 20:00, even if no clue had arrived by then. No other notice gets anything extra.
- While a headline stays true, waiting to post it never earns more, even across 20:00.
- The minutes that the report works out for a delay earn the same on the scale above as the exact
  delay does. Printing them beside the right notice is only tested.
- Each notice counts once toward your goodwill and regulars, and only when its verdict is back: four
  minutes after it's posted, or at closing if that's sooner.
- A week starts with 0 goodwill, and each later evening with the total so far, or with 0 if that's
  negative.

## Where the proofs stop
The proofs take these on trust, and tests check each of them:
- Where each happening can be seen, how long each walk is, and how much goodwill each regular needs.
- Which events make each headline true, and which headlines are on each evening's board.
- That anyone comes down at all, which stairway those who aren't in a rush make for, and everyone's
  path across the floor.
- That a remark's words mean what its topic is, and say nothing untrue besides. The tests know only
  a list of phrases, so a new wording needs a reader too.

Apart from the regulars' names and the report's minutes, nothing is proved about what's drawn, so
showing the right people, remarks, verdicts and amounts is only tested. Nor is it proved that the
program never crashes. The board checks at run time that nothing is posted after closing.

## What's only tested
- That the floor and the tally show just the people and clues that are there, that only regulars
  have faces, and that a remark appears as its speaker is drawn at the kiosk, or soon after if
  others are talking, and stays for at least one of the town's minutes.
- That each name on the floor is whole and by its owner, and that at least one is shown, unless all
  the regulars who are there are just under the north wall.
- That nothing on the screen gives away a verdict before it's back, or the town before closing.
- That the amounts on the board, in the newest verdict and in the report add up to the change in
  goodwill, and that the top line says "late edition" just when it is.
- That the tally would have been the same, mark for mark, had any rushes been the other.
- When rushes come, how many people they send, how often they're news, and that they leave the rest
  of a seed's events as they were.
- That a regular who was away when a rush started tells of it on their next trip, and that each
  regular from its place reaches the kiosk with word of it while posting would still earn.
- That the guide rules out a rush's news only where the town does.
- That the town is consistent, that a train or a crowd that's due never goes missing before its
  cause, and that each regular does come down with something to say.
- That each piece of news reaches the concourse in time to be posted. The crowd is random, so this
  is very likely and not certain.
- That watching beats guessing, with the players below on 20 to 100 weeks. A careful watcher wins all
  eight regulars in at least 19 weeks of 20, and a reader of the tally in under half. None who never
  looks averages a fifth of the watcher's goodwill. Better play of either kind isn't ruled out.
  slow/rule_7.sh tries the watcher and the planner on 2,000 weeks.
- That each cell of the report's chart has the mark of the worst notice in it, so that a wrong one
  always shows as ✗, and that the longest report fits two pages of 80 by 24.
- The seed, the keys, the rest of the report and the other screens.

## Watching and guessing
These are the players in src/balance.tests, measured on seeds 0 to 1,999. The watcher knows where
someone is going only from the stairways that it has seen them pass or take. The next five read the
tally as it's drawn, the clock and their own score. The rest never look. Nobody listens to the
regulars, which would count as looking.

| Player | Average goodwill | Best week | Regulars |
|-|-:|-:|-|
| A careful watcher | 136 | 175 | All eight in 98% of weeks |
| One who reads only the tally, and leaves rushes alone | 100 | 122 | All eight in 2% of weeks |
| The same, but taking every rush for news | 100 | 154 | All eight in 16% of weeks |
| The planner, who reads the tally more closely, and takes a rush for news only while on course for under 115 | 106 | 132 | All eight in 37% of weeks |
| The same, but aiming at 110, or at 120 | 106, 106 | 135 | All eight in 25%, or 31% |
| The same, but never gambling, or always | 107, 107 | 158 | All eight in 9%, or 29% |
| "Dry again" and "Trains moving" at 19:05 and 20:35, and again 7 minutes after a wrong verdict | 8.7 | 29 | Usually one or two, and four at most |
| The same, but again after 3 minutes, or at once | 8.8, 7.3 | 29 | Usually one or two, and four at most |
| The one who waits 3 minutes, with the new headlines too at 15, 25 or 35 past each hour | -5, 4.7, -4 | 42 | Most often none, and five at most |
| "Dry again" and "Trains moving" every 60, 30 or 10 minutes | -5, -8, -32 | 7 | Almost never one |
| Those two until one is wrong, then its opposite, and a rest of 4 to 40 minutes | -54 to -107 | -30 | None |
| Every headline on the board every 60, 20 or 4 minutes | -38, -99, -624 | -27 | None |

## The code
| Files in src/ | What they have |
|-|-|
| hours, places, town, schedule, rushes | The hidden town, and what happens there |
| crowd, floor, regulars | Who comes down, where they walk, and what they say |
| news, board | What a notice can say, and how it's judged |
| evening, week, app | The state of a game |
| view, main | The keys, the choice of screen, and the terminal |
| stage, concourse, figures, name_tags, counter, talk, report, farewell, guide | Drawing |
