// What the screen shows, and what each key does.
import extra/term_ui as ui
import extra/tui { Frame }
import ./app { App }
import ./concourse
import ./counter
import ./farewell
import ./guide
import ./hours
import ./news { Headline }
import ./report
import ./schedule
import ./regulars { Regular }
import ./stage
import ./talk

// This runs again after every key or timer, so the state changes only inside a handler.
pub fn show(edit app: App) {
  ui.with_size((columns, rows) => {
    if columns < stage.columns or rows < stage.rows {
      // The town waits, since the player can't watch it.
      ui.text("The concourse needs {stage.columns} columns and {stage.rows} rows.")
      ui.text("Enlarge the terminal to go on, or press q to quit.")
    } else {
      handle_events(edit app)
      ui.canvas((edit frame) => draw_centered(edit frame, app))
    }

    if app.is_confirming_quit {
      confirm_quit(edit app)
    } else if ui.is_pressed(:char('q')) {
      if app.has_progress() { app.is_confirming_quit = true } else { ui.quit() }
    }
  })
}

fn handle_events(edit app: App) {
  if app.is_confirming_quit { return }
  page = app.page()
  if page is not :guide and ui.is_pressed(:char('?')) {
    app.is_reading_guide = true
    app.guide_page = 0
    return
  }

  match page {
    :guide => {
      turn_page(edit app.guide_page, guide.page_count)
      if is_any_pressed([:enter, :escape, :char(' '), :char('?')]) { app.is_reading_guide = false }
    }
    :briefing(_) => if ui.is_pressed(:enter) { app.briefing = none }
    :kiosk => keep_kiosk(edit app)
    :report(town) => {
      evening = app.week.evening
      turn_page(edit app.report_page, report.page_count(town, evening.notices(), evening.headlines))
      if ui.is_pressed(:enter) { app.leave_report() }
    }
    :farewell => {}
  }
}

fn turn_page(edit page: Int, count: Int) {
  if ui.is_pressed(:left) and page > 0 { page -= 1 }
  if ui.is_pressed(:right) and page < count - 1 { page += 1 }
}

fn is_any_pressed(keys: [tui.Key]) -> Bool { keys.any(key => ui.is_pressed(key)) }

// Nothing is saved, and q is close to the keys that post notices.
fn confirm_quit(edit app: App) {
  ui.dialog("quit", "Shut the kiosk?", () => {
    ui.text("This week won't be saved.")
    if ui.is_pressed(:char('y'), help: "quit") { ui.quit() }
    if ui.is_pressed(:char('n'), help: "keep playing") or ui.is_pressed(:escape) {
      app.is_confirming_quit = false
    }

    ui.key_help()
  })
}

fn keep_kiosk(edit app: App) {
  if ui.is_pressed(:char(' ')) { app.is_paused = not app.is_paused }
  if ui.is_pressed(:char('f')) { app.is_fast = not app.is_fast }
  for headline in Headline.all {
    if ui.is_pressed(:char(counter.key(headline))) { app.week.evening.post(headline) }
  }

  if not app.is_paused and ui.every("tick", app.tick_period()) { app.week.evening.tick() }
}

fn draw_centered(edit screen: Frame, app: App) {
  var frame = Frame.new((stage.columns, stage.rows))
  draw(edit frame, app)
  left = max(screen.columns - stage.columns, 0) / 2
  top = max(screen.rows - stage.rows, 0) / 2
  screen.put_frame(left, top, frame)
}

fn draw(edit frame: Frame, app: App) {
  evening = app.week.evening
  page = app.page()
  if page is not :guide { draw_header(edit frame, app) }
  match page {
    :guide => {
      guide.draw(edit frame, app.guide_page)
      stage.put_keys(edit frame, [("enter", "go to the kiosk"), ("q", "quit")])
      draw_page_number(edit frame, app.guide_page, guide.page_count)
    }
    :briefing(rush) => {
      guide.draw_new_headline(edit frame, rush)
      stage.put_keys(edit frame, [("enter", "open the kiosk"), ("q", "quit")])
    }
    :kiosk => {
      concourse.draw(edit frame, evening)
      counter.draw(edit frame, evening)
      talk.draw(edit frame, evening)
      draw_footer(edit frame)
    }
    :report(town) => {
      report.draw(edit frame, town, evening.notices(), evening.headlines, app.report_page)
      next = if app.week.tomorrow() is some(day) { "open on {day.title}" } else { "end the week" }
      stage.put_keys(edit frame, [("enter", next), ("q", "quit")])
      page_count = report.page_count(town, evening.notices(), evening.headlines)
      draw_page_number(edit frame, app.report_page, page_count)
    }
    :farewell => {
      farewell.draw(edit frame, app.week)
      stage.put_keys(edit frame, [("q", "quit")])
    }
  }
}

// This goes on from the keys in the last row.
fn draw_page_number(edit frame: Frame, page: Int, count: Int) {
  if count == 1 { return }
  frame.append("← →", stage.warm)
  frame.append(" turn the page ({page + 1} of {count})", stage.plain)
}

fn draw_header(edit frame: Frame, app: App) {
  evening = app.week.evening
  frame.put(1, 0, "{app.week.day.title} {hours.text(evening.now)} ", stage.strong)
  if evening.is_late_edition() { frame.append("late edition ", stage.good) }
  frame.append(clock_status(app), stage.warm)
  stage.put_right(edit frame, 0, standing(evening.goodwill()), stage.strong)
}

fn clock_status(app: App) -> Str {
  if app.week.evening.is_over() { return "closed" }
  if app.is_paused { return "paused" }
  if app.is_fast { "fast" } else { "" }
}

fn standing(goodwill: Int) -> Text {
  count = regulars.won_by(goodwill).size
  goal = Regular.all.get(count)?.goodwill_needed
  next = if goal is some(needed) { ", next at {needed}" } else { "" }
  "Goodwill {goodwill}   Regulars {count}/{Regular.all.size}{next}"
}

fn draw_footer(edit frame: Frame) {
  stage.put_keys(edit frame, [("space", "pause"), ("f", "fast"), ("?", "guide"), ("q", "quit")])
  fixture = "Half-time {hours.text(schedule.half_time)}, full time {hours.text(schedule.full_time)}"
  stage.put_right(edit frame, stage.rows - 1, fixture, stage.plain)
}
