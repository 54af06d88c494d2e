// Draws the page that explains the game, which is shown first and whenever the player asks.
import extra/tui { Frame, Run }
import ./crowd { Clue }
import ./figures
import ./stage

const introduction = "You keep a kiosk underground, and you can't leave it. Watch the people who "
  + "pass, work out what's going on above, and post it before it's old news. Each stairway's sign "
  + "gives the walk from the place that it leads to, so what you see is always a little out of date."

const scoring =
  "A notice is judged by the town at the moment that you post it. Beyond the walk, you "
    + "have 5 minutes for +3 goodwill, 10 for +2 and 20 for +1. A wrong one costs 2. A true one "
    + "costs 1 if it's been so all evening, or if you've posted that news before. Goodwill "
    + "wins regulars, who tell you what they've seen."

const hints: List<(Clue, Text)> = [
  (:wet_umbrella, "Rain wets all but the Station and Store. The fountain wets only the Park."),
  (:rolled_umbrella, "It's dry, under a doubtful sky. Rain may be coming, or has just gone."),
  (:suitcase, "A train has come in. One is due every ten minutes."),
  (:running, "Station to Buses, and no luggage coming? The trains may have stopped."),
  (:running, "Buses to Station? They may be moving again, or a bus was just late."),
  (:scarf, "At half-time, fans go to the Store. A few may give up and go home early."),
  (:scarf, "A flood of them to the Station means that the game is over. Check the time."),
  (:bag, "There's a sale, if it came from the Store. The Park has a flea market."),
]

pub fn draw(edit frame: Frame) {
  stage.put_centered(edit frame, stage.columns / 2, 1, "WHAT'S HAPPENING UPSTAIRS", stage.warm)
  put_paragraph(edit frame, 3, introduction)
  for index, (clue, hint) in hints {
    frame.put(1, 8 + index, figures.mark(clue), figures.style(clue))
    frame.append(" {hint}", stage.plain)
  }

  put_paragraph(edit frame, 17, scoring)
}

fn put_paragraph(edit frame: Frame, row: Int, text: Str) {
  for index, line in tui.wrap([Run { text }], stage.columns - 2) {
    frame.put_row(1, row + index, line)
  }
}

test "none of the guide is cut off or written over" {
  var frame = Frame.new((stage.columns, stage.rows - 1))
  draw(edit frame)
  page = frame.text().words().list().join(" ")
  expect page.contains(introduction) and page.contains(scoring)
  expect hints.all(((_, hint)) => page.contains(hint))
}
