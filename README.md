# What's Happening Upstairs

A watching game for the terminal. You keep a kiosk in an underground shopping street, and the
passersby are your only evidence of the town above. Wet umbrellas from the Park may be rain, or only
the fountain. Scarves from the Stadium may be a game that ended early, or only half-time. Post the
news while it's fresh, and you win regulars, who tell you what they've seen.

```text
 Station 1 min          Store 2 min         Offices 4 min         Stadium 6 min
━━━━┫≡≡o≡≡┣━━━ noodles ━━━┫≡≡≡≡≡┣━━ keys cut ━━┫≡≡≡≡≡┣━━━ flowers ━━━┫≡≡≡≡≡┣━━━━
       Λ                         o               †o §o          o      o
                          §o §o  Λ   §o           |■ Λ   §o     |■     Λ
                           |  |       |                   |

                                     Mrs. Ito
                                         ☺☂
                            .   .   .   .Λ
                o☂                 ▄▀▄▀▄▀▄▀▄▀▄
━━ barber ━━━┫≡≡Λ≡≡┣━━━━ books ━━━━█ ▤▤ ☻ ▤▤ █━━━ coffee ━━━┫≡≡≡≡≡┣━━ watches ━━
           Park 2 min              ▀▀ KIOSK ▀▀            Buses 3 min

 18:12 Mrs. Ito (Park): “That fountain's soaking the whole park.”
```

## Playing
It needs a UTF-8 terminal of at least 80 by 24.

    stet build
    tmp/main              # a new week
    tmp/main --seed 3     # the same week every time

| Key | What it does |
|-|-|
| `r`, `d` | Post "Raining", or "Dry again" |
| `t`, `m` | Post "Trains stopped", or "Trains moving" |
| `g`, `s` | Post "Game ended early", or "Sale on" |
| Space, `f` | Pause, or run the clock fast |
| `?`, Enter, `q` | Read the guide, go on from a page, or quit |

A week is five evenings of about five minutes each, and isn't saved. After each one, a report shows
what was really going on.

A correct notice earns 3 goodwill within 5 of the town's minutes, 2 within 10 and 1 within 20. Those
minutes start when a clue could first have walked to you. A wrong notice costs 2. There are eight
regulars to win, the first at 3 goodwill and the last at 80.

## What's proved
- Every clue that a passerby carries, and every remark, comes from an event of a fitting kind that
  was going on where and when they set off. Nobody arrives sooner than the walk from there, and the
  evening doesn't hand anyone to the screen before they've arrived.
- A notice is marked wrong exactly if its headline was false at the time that it was posted, in the
  same town that the clues came from.
- A notice earns nothing if the same headline was posted earlier that evening and has stayed true
  since.
- A notice earns goodwill exactly if it's the first to report a change in the town, which still
  holds, within 20 minutes beyond the walk.
- The scale of rewards never puts sooner below later.
- A remark is heard only from someone who is a regular at that moment, and only once there has been
  time to walk from the event.

## What's only tested
- Which events make each headline true, which reward on the scale a notice gets, and adding the
  rewards up into goodwill.
- That the town is consistent, and that its news does reach the concourse in time to be posted.
- That regulars do speak, and are in front of the kiosk when they do.
- That watching beats guessing, with simple players on a few weeks each. A careful watcher wins all
  eight regulars. Posting everything wins none, and posting the safest headlines on a timer wins two
  at most. But a player who never looks, and uses the verdicts to find the showers and stoppages,
  wins four or five, with about a third of a watcher's goodwill. Better blind play isn't ruled out.
- The keys, the passing of the week and everything that's drawn.

## The code
| Files in src/ | What they have |
|-|-|
| hours, places, town, schedule | The hidden town, and what happens there |
| crowd, floor, regulars | Who comes down, where they walk, and what they say |
| news, board | What a notice can say, and how it's judged |
| evening, week, app | The state of a game |
| view, main | The keys, the choice of screen, and the terminal |
| stage, concourse, figures, counter, talk, report, farewell, guide | Drawing |
