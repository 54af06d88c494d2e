# What's Happening Upstairs

This is a watching game for the terminal. You keep a kiosk in an underground shopping street, and
the passersby are your only evidence of the town above. Wet umbrellas from the Park may be rain, or
only the fountain. Scarves from the Stadium may be a game that ended early, or only half-time. Post
the news while it's fresh, and you earn goodwill. Goodwill wins regulars, who tell you what they've
seen. You have five evenings to win all eight of them.

## Your first scoop
You need a UTF-8 terminal of at least 80 by 24. Build the game, and start it with a seed, which
gives the same week every time. Without `--seed`, you get a new week.

    stet build
    tmp/main --seed 3

The game opens on its guide. Press Enter to go to the kiosk, and watch the Store's stairway. Half a
minute later, at 18:16 on the town's clock, people start to come down it with shopping bags (`$`).
Space pauses the game, and lets it go on again. Late in that minute, the screen looks like this:

```text
 Monday 18:16                              Goodwill 0   Regulars 0/8, next at 3
 Station 1 min          Store 2 min         Offices 4 min         Stadium 6 min
━━━━┫≡≡≡≡≡┣━━━ noodles ━━━┫≡≡o≡≡┣━━ keys cut ━━┫≡≡≡≡≡┣━━━ flowers ━━━┫≡≡≡≡≡┣━━━━
       §o §o o       o      $Λ
        |  | Λ■      |       o      o             o
                            $Λ      |             |
                             o    o
                            $Λ    Λ
                o
                o
                o                  ▄▀▄▀▄▀▄▀▄▀▄
━━ barber ━━━┫≡≡Λ≡≡┣━━━━ books ━━━━█ ▤▤ ☻ ▤▤ █━━━ coffee ━━━┫≡≡≡≡≡┣━━ watches ━━
           Park 2 min              ▀▀ KIOSK ▀▀            Buses 3 min
 Down the stairs, last 10 min ────── Post a notice ─────────────────────────────
 Station §■■■§  §             ■§ │   r Raining              s Sale on
 Store               ·    ·   $$$│   d Dry again
 Offices ·    ·                  │   t Trains stopped
 Stadium                         │   m Trains moving
 Park          ·    ·       ·  ··│   g Game ended early
 Buses   ·              ·        │

 Nobody talks to a stranger. Be right, and be early, to win a regular.
 ☂ wet umbrella  † rolled umbrella  § scarf  $ bag  ■ suitcase  » running
 space pause  f fast  ? guide  q quit          Half-time 19:20, full time 20:25
```

The top half is the floor, where people cross from one stairway to another. Each stairway's sign
gives the walk from the place above it. At the lower left is the tally, which marks what has come
down each stairway, and beside it is the board, with the headlines that you can post.

Bags from the Store mean a sale, so press `s` at 18:16 to post "Sale on". Someone goes up to check,
and at 18:20 the verdict comes back, with 3 goodwill and your first regular:

```text
Sale on 18:16 a scoop! +3
18:20 Mrs. Ito, who comes from the Park, is now a regular.
```

## How to play
| Key | What it does |
|-|-|
| `r`, `d` | Post "Raining", or "Dry again" |
| `t`, `m` | Post "Trains stopped", or "Trains moving" |
| `g`, `s` | Post "Game ended early", or "Sale on" |
| `a`, `c`, `w` | Post "Fire alarm", "Coach canceled" or "Swan loose", once it's on the board |
| Space, `f` | Pause, or run the clock fast |
| `?`, Enter, `q` | Read the guide, go on from a page, or quit |
| ←, → | Turn the pages of the guide, or of a long report |

A week is five evenings of about five minutes each, and isn't saved. After each one, a report shows
what was really going on. Its chart marks a wrong notice ✗, one that wasn't news =, and any other ✓.

### What a notice earns
A verdict comes back four of the town's minutes after the notice, or at closing if that's sooner.
Until then, you can't post that headline again.

A correct notice earns 3 goodwill within 5 of the town's minutes, 2 within 10 and 1 within 20. Those
minutes start when a clue could first have walked to you. After that it earns nothing, but is free.
A wrong notice costs 2. A true one that isn't news costs 1, whether it has been so all evening or
you've posted that news before.

You start with no goodwill, and keep your total from one evening to the next, except that a negative
total goes back to 0. The first regular takes 3 goodwill, and the last takes 115.

Friday from 20:00 until closing is the late edition, when a notice that earns anything earns 1 more:
4, 3 or 2. It never pays to hold news back for it, since news from before 20:00 earns no more than
it would have just before then.

### Rushes
Three evenings each bring a new headline. Its news has a lookalike, and either one sends a rush of
people who leave the same marks in the tally. So you have to watch where they go.

| From | Headline | Who comes down | Where they go | The lookalike |
|-|-|-|-|-|
| Tuesday | "Fire alarm" | Runners from the Offices | The Park | A meeting that overran: the Buses |
| Wednesday | "Coach canceled" | Suitcases from the Buses | The Station | A delayed coach: the Store |
| Thursday | "Swan loose" | Runners from the Park | The Store | The running club: the Stadium |

Runners to the Park always mean an alarm. But a meeting can overrun during one, so runners to the
Buses don't rule it out.

## What's proved, and what's only tested
The game is meant to be fair. The compiler proves some of that for every seed and every way of
playing. The rest is only tested, on chosen and random examples. It isn't proved that the program
never crashes, and the board checks as it runs that nothing is posted after closing.

### Can I trust the clues?
It's proved that no clue is made up. Whatever a passerby carries or says comes from an event of a
fitting kind, which was going on where and when they set off. Nobody arrives sooner than the walk
from there, and the screen is told of everyone who has arrived and of nobody else. Anyone who looks
like part of a rush is bound for one of its two stairways in the table above, and the news or
lookalike that this points to was going on as they set off.

Those proofs take on trust where each event can be seen, and how long each walk is. Tests check
both. It's also only tested that anyone comes down at all, where they go if they aren't in a rush,
and how they cross the floor. So is the town itself: it never contradicts itself, and a train or a
crowd that's due never goes missing before its cause.

Tests also check that each piece of news reaches you in time to be posted. The crowd is random, so
that is very likely and not certain.

The rest of what makes a rush is only tested. That covers when rushes come, how many people they
send, how often they're news, and that they leave a seed's other events alone. Tests check that the
tally would have been the same, mark for mark, had any news been its lookalike or the reverse, and
that the guide rules out a rush's news only where the town does.

### Is my notice judged fairly?
It's proved that a notice is refused exactly if the kiosk has closed, its headline isn't on the
board, or you posted the same one in the last four minutes. Any other is taken, with the time on the
clock. It's marked wrong exactly if it was false at that time, in the same town that the clues came
from. Time passing never changes a notice or its verdict.

It's proved that each notice earns or costs just what "What a notice earns" says, with the walk
taken from the nearest place where the news can be seen. So the same news never pays twice, and your
first true report of a change never costs anything. While a headline stays true, waiting to post it
never earns more. To keep that so, the late edition's extra is withheld wherever it would beat
posting just before 20:00, even if no clue had arrived by then.

It's also proved that each notice counts once toward your goodwill and regulars, only when its
verdict is back, and that your total carries over as described above.

Those proofs take on trust which events make each headline true, which headlines are on each
evening's board, and how much goodwill each regular needs. Tests check all three.

### Can I trust my regulars?
It's proved that you hear a remark only from someone who is a regular at that moment, and is in
front of the kiosk. A regular who has something to say always says it as they pass, while the kiosk
is open.

It's only tested that each regular does come down with something to say. Tests check that one who
was away when a rush started tells of it on their next trip, and that each regular from its place
brings word of it while posting would still earn. They also check that a remark's words mean what
its topic is, and say nothing untrue besides. But they know only a list of phrases, so a person has
to read any new wording too.

### Can I trust the screen?
Two things are proved about it. Only your regulars' names are drawn on the floor, and the places
that are chosen for them keep a space between any two on a row, and cover no regular's face. And the
minutes that the report works out for a delay earn the same on the scale as the exact delay does.
Drawing those names, and printing those minutes beside the right notice, is only tested.

So is everything else that you see. Tests check that the floor and the tally show just the people
and clues that are there, and that only regulars have faces. Each name has to be whole and by its
owner, and at least one has to be shown, unless all the regulars are just under the north wall. A
remark has to appear as its speaker reaches the kiosk, or soon after if others are talking, and stay
for at least one of the town's minutes.

Tests also check that nothing gives away a verdict before it's back, or the town before closing, and
that the top line says "late edition" just when it is. The amounts on the board, in the newest
verdict and in the report have to add up to the change in goodwill. Each cell of the chart has to
show the worst notice in it, and the longest report has to fit two pages of 80 by 24. The seed, the
keys, the other pages and the example above are tested too.

### Does watching beat guessing?
This is only tested, with the simple players below on 20 to 100 weeks, so better play of either kind
isn't ruled out. A careful watcher has to win all eight regulars in at least 19 weeks of 20, and a
reader of the tally in under half. No player who never looks may average a fifth of the watcher's
goodwill. slow/rule_7.sh tries the watcher and the planner on 2,000 weeks.

The players are in src/balance/, and were measured on seeds 0 to 1,999. The watcher knows where
someone is going only from the stairways that they've seen them pass or take. The next five rows
read the tally as it's drawn, the clock and their own score. The rest never look. Nobody listens to
the regulars, which would count as looking.

| Player | Average goodwill | Best week | Regulars |
|-|-:|-:|-|
| A careful watcher | 136 | 175 | All eight in 98% of weeks |
| One who reads only the tally, and leaves rushes alone | 100 | 122 | All eight in 2% of weeks |
| The same, but taking every rush for news | 100 | 154 | All eight in 16% of weeks |
| The planner, who reads the tally more closely, and takes a rush for news only while on course for under 115 | 106 | 132 | All eight in 37% of weeks |
| The same, but aiming at 110, or at 120 | 106, 106 | 135 | All eight in 25%, or 31% |
| The same, but never gambling, or always | 107, 107 | 158 | All eight in 9%, or 29% |
| "Dry again" and "Trains moving" at 19:05 and 20:35, and again 7 minutes after a wrong verdict | 8.7 | 29 | Usually one or two, and four at most |
| The same, but again after 3 minutes, or at once | 8.8, 7.3 | 29 | Usually one or two, and four at most |
| The one who waits 3 minutes, with the new headlines too at 15, 25 or 35 past each hour | -5, 4.7, -4 | 42 | Most often none, and five at most |
| "Dry again" and "Trains moving" every 60, 30 or 10 minutes | -5, -8, -32 | 7 | Almost never one |
| Those two until one is wrong, then its opposite, and a rest of 4 to 40 minutes | -54 to -107 | -30 | None |
| Every headline on the board every 60, 20 or 4 minutes | -38, -99, -624 | -27 | None |

## The code
NOTES.md has the rules that any change has to keep. To check one, run `stet prove --thorough`, and
then `stet test --thorough --scripts`.

| Files in src/ | What they have |
|-|-|
| hours, places, town, schedule, rushes | The hidden town, and what happens there |
| crowd, floor, regulars, trips | Who comes down and when, where they walk, and what they say |
| news, board | What a notice can say, and how it's judged |
| evening, week, app | The state of a game, and which page is open |
| view, main | The keys, the layout of each page, and the terminal |
| stage, concourse, figures, name_tags, counter, talk, report, farewell, guide | Drawing |
| screens/ | Tests that play by the keys and read the screen, with a file for each subject |
| balance/ | The simple players, and the tests of how well they do |
| witnesses.tests | The tests that all news can be spotted in time |
| helpers.tests | What the other tests share |

Any other .tests file has the tests of the module with its name.
