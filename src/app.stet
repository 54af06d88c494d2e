// The state of the interface, and what the player can do to it.
import ./hours
import ./rushes { Rush }
import ./town { Town }
import ./week { Week }

pub data App {
  week: Week,
  is_reading_guide: Bool = true,
  guide_page: Int = 0,
  // The rush whose page is open, on the evening that brings it.
  briefing: Rush? = none,
  is_confirming_quit: Bool = false,
  is_paused: Bool = false,
  is_fast: Bool = false,
  report_page: Int = 0,
  // The player has read the last evening's report.
  is_finished: Bool = false,
}

// What fills the screen. The question about quitting goes on top of any of these.
pub type Page = guide | briefing(Rush) | kiosk | report(Town) | farewell

pub fn App.new(seed: Int) -> App { App { week: Week.new(seed) } }

pub fn App.page(self) -> Page {
  if @is_reading_guide { return :guide }
  if @is_finished { return :farewell }
  if @briefing is some(rush) { return :briefing(rush) }
  if @week.evening.revealed_town() is some(town) { :report(town) } else { :kiosk }
}

// How much real time one of the town's ticks takes.
pub fn App.tick_period(self) -> Duration {
  if @is_fast { 40ms } else { 150ms }
}

// Whether quitting would lose anything.
pub fn App.has_progress(self) -> Bool {
  has_begun = @week.day is not :monday or @week.evening.now > hours.opening
  has_begun and not @is_finished
}

pub fn App.leave_report(edit self) {
  // Turning the page neither earns goodwill nor loses any.
  claim max(@week.evening.goodwill(), 0) == max((old @week).evening.goodwill(), 0)

  @is_finished = @week.tomorrow() is none
  @briefing = @week.tomorrow()?.new_rush
  @is_fast = false
  @report_page = 0
  @week.open_tomorrow()
}
