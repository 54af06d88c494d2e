// The tests in this folder play the whole game by its keys and read its screen, with no terminal.
// This is the player that they share, and how they read each part of a screen.
import random
import extra/term_ui as ui
import extra/tui { Frame, Style }
import ../app { App }
import ../evening { Evening }
import ../helpers { in_one_line, run_until }
import ../hours { Tick }
import ../news { Headline, Verdict }
import ../town { Event, Town }
import ../view
import ../week { Day }

pub const left: Text = "\x1b[D"
pub const right: Text = "\x1b[C"

pub data Player { app: App, session: ui.Session = ui.Session.new((80, 24)) }

// Has just started the program, and is looking at the guide.
pub fn Player.launch(seed: Int = 1) -> Player { Player { app: App.new(seed) } }

// Has just opened the kiosk on that day, and has posted nothing all week.
pub fn Player.new(seed: Int = 1, day: Day = :monday) -> Player {
  var player = Player.launch(seed)
  _ = player.press("\r")
  while player.app.week.day != day {
    player.skip_to_closing()
    _ = player.press("\r\r")
  }

  player
}

// Has just opened the kiosk on an evening with only these events, and every headline on the board.
pub fn Player.during(
  events: [Event],
  goodwill: Int = 0,
  day: Day = :monday,
  crowd_seed: Int = 1,
) -> Player {
  var player = Player.new(day: day), rng = random.new(crowd_seed)
  player.app.week.evening =
    Evening.new(Town { events }, edit rng, goodwill, Headline.all, day.has_late_edition)
  player
}

pub fn Player.frame(edit self) -> Frame {
  @session.render((edit provider) => with ui.View = edit provider { view.show(edit @app) })
}

pub fn Player.screen(edit self) -> Text { @frame().text() }

pub fn Player.press(edit self, keys: Str) -> Text {
  @session.send_keys(keys)
  @screen()
}

// Presses those keys at those times, which are in order.
pub fn Player.press_at(edit self, presses: [(Str, Tick)]) {
  for (keys, time) in presses {
    _ = @skip_to(time)
    _ = @press(keys)
  }
}

// Lets the real time pass that the town would need for one tick.
pub fn Player.tick(edit self) {
  @session.advance(@app.tick_period())
  _ = @frame()
}

// Lets the real time pass that the town would need for these minutes.
pub fn Player.wait(edit self, minutes: Int) -> Text {
  for _ in 0..minutes * hours.minute { @tick() }
  @screen()
}

// Moves the town's clock on, even if it would have waited. It's much quicker than `wait`.
pub fn Player.skip_to(edit self, time: Tick) -> Text {
  run_until(edit @app.week.evening, time)
  @screen()
}

pub fn Player.skip_to_closing(edit self) { _ = @skip_to(hours.closing) }

// Skips to closing, and returns the report's first page and then its second, as one line.
pub fn Player.read_report(edit self) -> Text {
  in_one_line(@skip_to(hours.closing)) + in_one_line(@press(right))
}

// Where a player can be in a week that has begun.
pub type Situation = guide | kiosk | paused | report | briefing | last_report | farewell

// Goes on from Monday's opening, by playing for a minute and then as far as it takes.
pub fn Player.get_to(edit self, situation: Situation) {
  _ = @wait(1)
  match situation {
    :guide => _ = @press("?")
    :kiosk => {}
    :paused => _ = @press(" ")
    :report => @skip_to_closing()
    :briefing => {
      @skip_to_closing()
      _ = @press("\r")
    }
    :last_report | :farewell => {
      for _ in Day.all {
        _ = @press("\r\r")
        @skip_to_closing()
      }

      if situation is :farewell { _ = @press("\r") }
    }
  }
}

// Tonight's, including those that aren't back yet.
pub fn Player.verdicts(self) -> List<Verdict> {
  @app.week.evening.notices().map(notice => notice.verdict)
}

// The style of the first place where the screen has that text, all in one style.
pub fn style_of(frame: Frame, text: Str) -> Style {
  runs = frame.runs().flat_map(row => row)
  runs.first_where(run => run.text.contains(text))?.style else panic("no {text} in {frame.text()}")
}

// What the top line says to the left of the goodwill.
pub fn clock_of(screen: Str) -> Text { copy screen.cut_text("Goodwill").0.trim() }

pub fn goodwill_on(screen: Str) -> Int {
  screen.cut_text("Goodwill ").1?.cut(' ').0.to_int() else panic("no goodwill in {screen}")
}

// The part of the screen that has the tally.
pub fn tally_of(screen: Str) -> List<Text> {
  screen.lines()[14..20].map(line => copy line.cut_text("│").0)
}

// The part of the screen that has the notice board.
pub fn board_of(screen: Str) -> List<Text> {
  screen.lines()[14..20].map(line => copy line.cut_text("│").1?.trim() else "")
}

// What the report's chart has on that bar, in the cell for that time.
pub fn chart_cell(screen: Str, bar: Str, time: Tick) -> Char {
  row = screen.lines().first_where(line => line.starts_with(" {bar} ")) else panic("no bar")
  row.char_list()[18 + (time - hours.opening) / (3 * hours.minute)]
}
