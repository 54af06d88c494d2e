// What the screen shows, and what each key does.
import extra/term_ui as ui
import extra/tui { Frame }
import ./app { App }
import ./concourse
import ./counter
import ./hours
import ./news { Headline }
import ./report
import ./schedule
import ./regulars { Regular }
import ./stage
import ./talk

// This runs again after every key or timer, so the state changes only inside a handler.
pub fn show(edit app: App) {
  ui.with_size((columns, rows) => {
    if columns < stage.columns or rows < stage.rows {
      // The town waits, since the player can't watch it.
      ui.text("The concourse needs {stage.columns} columns and {stage.rows} rows.")
      ui.text("Enlarge the terminal to go on, or press q to quit.")
      if ui.is_pressed(:char('q')) { ui.quit() }
    } else {
      handle_events(edit app)
      ui.canvas((edit frame) => draw_centered(edit frame, app))
    }
  })
}

fn handle_events(edit app: App) {
  if ui.is_pressed(:char('q')) { ui.quit() }
  if app.evening.is_over() { return }
  if ui.is_pressed(:char(' ')) { app.is_paused = not app.is_paused }
  if ui.is_pressed(:char('f')) { app.is_fast = not app.is_fast }
  for headline in Headline.all {
    if ui.is_pressed(:char(counter.key(headline))) { app.evening.post(headline) }
  }

  if not app.is_paused and ui.every("tick", app.tick_period()) { app.evening.tick() }
}

fn draw_centered(edit screen: Frame, app: App) {
  var frame = Frame.new((stage.columns, stage.rows))
  draw_header(edit frame, app)
  if app.evening.revealed_town() is some(town) {
    report.draw(edit frame, town, app.evening.notices())
  } else {
    concourse.draw(edit frame, app.evening)
    counter.draw(edit frame, app.evening)
    talk.draw(edit frame, app.evening)
    draw_footer(edit frame)
  }

  left = max(screen.columns - stage.columns, 0) / 2
  top = max(screen.rows - stage.rows, 0) / 2
  screen.put_frame(left, top, frame)
}

fn draw_header(edit frame: Frame, app: App) {
  frame.put(1, 0, hours.text(app.evening.now), stage.strong)
  frame.append(
    if app.is_paused { " paused" } else if app.is_fast { " fast" } else { "" },
    stage.warm,
  )
  stage.put_right(edit frame, 0, standing(app.evening.goodwill()), stage.strong)
}

fn standing(goodwill: Int) -> Text {
  count = regulars.won_by(goodwill).size
  next = if Regular.all.get(count) is some(customer) { ", next at {customer.goodwill}" } else { "" }
  "Goodwill {goodwill}   Regulars {count}/{Regular.all.size}{next}"
}

fn draw_footer(edit frame: Frame) {
  row = stage.rows - 1
  stage.put_keys(edit frame, row, [("space", "pause"), ("f", "fast"), ("q", "quit")])
  fixture = "Half-time {hours.text(schedule.half_time)}, full time {hours.text(schedule.full_time)}"
  stage.put_right(edit frame, row, fixture, stage.plain)
}
