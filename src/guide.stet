// Draws the pages that explain the game: the guide, which is shown first and whenever the player
// asks, and the page that opens an evening with a new headline.
import extra/tui { Frame, Run }
import ./counter
import ./crowd { Clue }
import ./figures
import ./rushes { Rush }
import ./stage

const introduction = "You keep a kiosk underground, and you can't leave it. Watch the people who "
  + "pass, work out what's going on above, and post it before it's old news. Each stairway's sign "
  + "gives the walk from the place that it leads to, so what you see is always a little out of date."

const scoring =
  "A notice is judged by the town at the moment that you post it. Beyond the walk, you "
    + "have 5 minutes for +3 goodwill, 10 for +2 and 20 for +1. A wrong one costs 2. A true one "
    + "costs 1 if it's been so all evening, or if you've posted that news before. Goodwill "
    + "wins regulars, who tell you what they've seen."

const late_edition = "Friday from 20:00 is the late edition: a notice that earns anything earns 1 "
  + "more, unless that would beat posting the same news sooner."

const hints: List<(Clue, Text)> = [
  (:wet_umbrella, "Rain wets all but the Station and Store. The fountain wets only the Park."),
  (:rolled_umbrella, "It's dry, under a doubtful sky. Rain may be coming, or has just gone."),
  (:suitcase, "A train has come in, if it's from the Station. One is due every ten minutes."),
  (:running, "Station to Buses, and no luggage coming? The trains may have stopped."),
  (:running, "Buses to Station? They may be moving again, or a bus was just late."),
  (:scarf, "At half-time, fans go to the Store. A few may give up and go home early."),
  (:scarf, "A flood of them to the Station means that the game is over. Check the time."),
  (:bag, "There's a sale, if it came from the Store. The Park has a flea market."),
]

const rush_introduction = "Tuesday, Wednesday and Thursday each bring a new headline, which stays "
  + "on the board for the rest of the week. Its news has a lookalike."

const rush_advice = "Either one sends a rush of about nine people, and the tally is the same for "
  + "both. So watch where they go, or listen to a regular from that place. The news stays true for "
  + "30 minutes from the start of its rush."

table explanation(rush: Rush) -> Str {
  :alarm => "Runners from the Offices to the Park always mean a fire alarm. If they go to the Buses, it's a meeting that overran. But a meeting can overrun during an alarm, so runners to the Buses don't rule it out."
  :coach => "Suitcases from the Buses go to the Station if the coach is canceled. If they go to the Store, it's only a delayed coach."
  :swan  => "Runners from the Park go to the Store if there's a swan loose. If they go to the Stadium, it's only the running club."
}

pub const page_count = 2

pub fn draw(edit frame: Frame, page: Int) {
  stage.put_centered(edit frame, stage.columns / 2, 1, "WHAT'S HAPPENING UPSTAIRS", stage.warm)
  if page == 0 { draw_basics(edit frame) } else { draw_rushes(edit frame) }
}

pub fn draw_new_headline(edit frame: Frame, rush: Rush) {
  stage.put_centered(edit frame, stage.columns / 2, 5, "A NEW HEADLINE TONIGHT", stage.warm)
  row = put_rush(edit frame, 8, rush)
  put_paragraph(edit frame, row, rush_advice)
}

fn draw_rushes(edit frame: Frame) {
  put_paragraph(edit frame, 3, rush_introduction)
  var row = 6
  for rush in Rush.all { row = put_rush(edit frame, row, rush) }
  put_paragraph(edit frame, row, rush_advice)
}

// Returns the row for whatever comes next, after a blank one.
fn put_rush(edit frame: Frame, row: Int, rush: Rush) -> Int {
  frame.put(1, row, figures.mark(rush.clue), figures.style(rush.clue))
  frame.append(" “{rush.headline.title}”", stage.strong)
  frame.append(", posted with ", stage.plain)
  frame.append("{counter.key(rush.headline)}", stage.warm)
  put_paragraph(edit frame, row + 1, explanation(rush))
  row + wrapped(explanation(rush)).size + 2
}

fn draw_basics(edit frame: Frame) {
  put_paragraph(edit frame, 3, introduction)
  for index, (clue, hint) in hints {
    frame.put(1, 8 + index, figures.mark(clue), figures.style(clue))
    frame.append(" {hint}", stage.plain)
  }

  put_paragraph(edit frame, 17, scoring)
  put_paragraph(edit frame, 21, late_edition)
}

fn put_paragraph(edit frame: Frame, row: Int, text: Str) {
  for index, line in wrapped(text) { frame.put_row(1, row + index, line) }
}

fn wrapped(text: Str) -> List<List<Run>> { tui.wrap([Run { text }], stage.columns - 2) }
