// What the tests of several modules share.
import random { Rng }
import extra/tui { Frame }
import ./crowd { Passerby }
import ./evening { Evening }
import ./hours { Tick, at, minute }
import ./regulars { Regular }
import ./rushes { Rush }
import ./schedule
import ./stage
import ./town { Event, Happening, Town }

// Just enough to win all eight, so that one wrong notice loses the last.
pub const goodwill_for_everyone = Regular.noor.goodwill_needed

pub fn half_hour_of(what: Happening, from: Tick) -> Event {
  Event { what, from, until: from + 30 * minute }
}

// A town with as much going on as on a Friday.
pub fn busy_town(edit rng: Rng) -> Town {
  town = schedule.plan(edit rng, 7)
  rushes.add_to(town, Rush.all, edit rng)
}

// The longest report that an evening without rushes can have: nine pieces of news, and seven of the
// false lead with the longest title.
pub fn fullest_without_rushes() -> List<Event> {
  var events: List<Event> = [Event { what: :called_off, from: at(19, 0), until: at(19, 22) }]
  for hour in [18, 20] {
    for what in [Happening.rain, :stoppage] { events.push(half_hour_of(what, at(hour, 10))) }
  }

  for index in 0..7 {
    from = at(19, 30 + 4 * index)
    events.push(Event { what: :ordinary_meeting, from, until: from + 4 * minute })
  }

  events
}

// Runs the clock on to that time.
pub fn run_until(edit evening: Evening, time: Tick) {
  require time <= hours.closing

  while evening.now < time { evening.tick() }
}

// Runs the clock on to closing, and returns the town that's then revealed.
pub fn run_to_closing(edit evening: Evening) -> Town {
  run_until(edit evening, hours.closing)
  evening.revealed_town() else panic("it's closed")
}

// Runs the clock for as long as that's so. The test fails if it's still so at closing.
pub fn run_while(edit evening: Evening, is_waiting: fn(Evening) -> Bool) {
  while is_waiting(evening) {
    expect not evening.is_over()
    evening.tick()
  }
}

// Runs the clock on to `end`, with a turn now and after every `period` ticks, but none at `end`.
pub fn play_until(edit evening: Evening, end: Tick, period: Int, turn: fn(edit Evening)) {
  while evening.now < end {
    turn(edit evening)
    run_until(edit evening, min(evening.now + period, end))
  }
}

pub fn trips_of(customer: Regular, people: [Passerby]) -> List<Passerby> {
  people.filter(person => person.remark?.by == customer)
}

// The text that one part of the kiosk's screen draws on an empty stage.
pub fn picture(draw: fn(edit Frame, Evening), evening: Evening) -> Text {
  var frame = Frame.new((stage.columns, stage.rows))
  draw(edit frame, evening)
  frame.text()
}

// Its words with one space between each two, however they were laid out.
pub fn in_one_line(screen: Str) -> Text { screen.words().list().join(" ") }
