// Draws the end of the week: who became a regular, and what the street makes of the kiosk.
import extra/tui { Frame }
import ./regulars { Regular }
import ./stage
import ./week { Week }

table reputation(regular_count: Int) -> Str {
  0     => "People hurry past. They'll find out for themselves."
  1..=2 => "A face or two slows down at your board."
  3..=4 => "The barber has started asking you about the weather."
  5..=6 => "People read your board before they choose a stairway."
  7     => "The stationmaster comes down to ask you about his trains."
  else  => "Nobody believes that you've never been upstairs."
}

pub fn draw(edit frame: Frame, week: Week) {
  middle = stage.columns / 2
  won = regulars.won_by(week.evening.goodwill())
  stage.put_centered(edit frame, middle, 3, "The shutters come down for the week.", stage.strong)
  stage.put_centered(edit frame, middle, 5, reputation(won.size), stage.warm)

  for index, customer in Regular.all {
    row = 8 + index
    if won.has(customer) {
      frame.put(24, row, "☺ ", stage.warm)
      frame.append("{customer.title}, from the {customer.haunt.title}", stage.plain)
    } else {
      frame.put(24, row, "o a stranger, won at {customer.goodwill_needed} goodwill", stage.muted)
    }
  }

  again = "To play this week again, start with --seed {week.seed}."
  stage.put_centered(edit frame, middle, 19, again, stage.muted)
}
