import random
import ./helpers { busy_town, goodwill_for_everyone, picture, play_until, run_until }
import ./hours { at }
import ./news { Verdict }
import ./rushes
import ./town { Event, Town }

// In the order of the legend.
const marks = "☂†§$■»"

// What a cell may show: nothing if nobody came, a dot if they had no clues, or else one of those.
fn fitting_marks(people: [Passerby]) -> List<Char> {
  if people.is_empty() { return [' '] }
  clues = people.flat_map(person => person.clues)
  if clues.is_empty() { ['·'] } else { clues.map(clue => marks.char_list()[Int(clue)]) }
}

// The last of the 24 cells is the one that the clock is in, and each is five ticks long.
fn cell_of(time: Tick, now: Tick) -> Int { 23 - (now / 5 - time / 5) }

test "each cell of the tally shows just who came down that stairway at that time" (seed: Int) {
  var rng = random.new(seed)
  var busy = Evening.new(busy_town(edit rng), edit rng)

  // 37 isn't a multiple of five, so the newest cell is seen at each stage of filling.
  play_until(edit busy, hours.closing, 37, (edit evening) => {
    screen = picture(draw, evening)
    recent = evening.passersby(evening.now - 15 * hours.minute)
    for name in ["Station", "Store", "Offices", "Stadium", "Park", "Buses"] {
      row = screen.lines().first_where(line => line.starts_with(" {name} ")) else panic("no row")
      people = recent.filter(person => person.from.name == name.lower_ascii())
      for cell, mark in row.char_list()[9..33] {
        came = people.filter(person => cell_of(person.arrival, evening.now) == cell)
        expect fitting_marks(came).has(mark)
      }
    }
  })
}

// The same town, but with the news of those rushes swapped for their lookalikes, and the reverse.
fn with_others(town: Town, is_swapped: fn(Event) -> Bool) -> Town {
  events = town.events.map(event => {
    rush = rushes.caused_by(event.what) else return event
    other = if event.what == rush.news { rush.lookalike } else { rush.news }
    if is_swapped(event) { Event { ..event, what: other } } else { event }
  })

  Town { events }
}

// The tally covers ten minutes, so a look every `period` ticks can see every mark. It has colors.
fn expect_same_tally(town: Town, other: Town, seed: Int, period: Int) {
  var evenings = [town, other].map(upstairs => {
    var rng = random.new(seed)
    Evening.new(upstairs, edit rng, goodwill_for_everyone)
  })

  for time in hours.opening..=hours.closing by period {
    for edit evening in evenings { run_until(edit evening, time) }
    var frames = evenings.map(_ => Frame.new((stage.columns, stage.rows)))
    for index, evening in evenings { draw_tally(edit frames[index], evening) }
    expect frames[0].runs() == frames[1].runs()
  }
}

test "had any rushes been the other, the tally would have been the same" (seed: Int) {
  var rng = random.new(seed)
  town = busy_town(edit rng)
  expect_same_tally(town, with_others(town, _ => rng.chance(0.5)), seed, 5 * hours.minute)
}

test "an alarm and a meeting leave the same tally at every moment, whatever they overlap" {
  alarm = Event { what: :fire_alarm, from: at(19, 10), until: at(19, 40) }
  before: List<Event> = each(
    [],
    [Event { what: :ordinary_meeting, from: at(19, 9), until: at(19, 13) }],
    [Event { what: :rain, from: at(19, 5), until: at(19, 30) }],
  )

  town = Town { events: before + [alarm] }
  expect_same_tally(town, with_others(town, _ => true), 1, 1)
}

test "each verdict is shown with what it earned" {
  notices = Verdict.all.map(verdict => {
    Notice { headline: :raining, posted: 0, checked: 0, verdict, pay: verdict.base_pay }
  })

  expect notices.map(notice => verdict_text(notice)) == [
    "a scoop! +3",
    "early +2",
    "just in time +1",
    "true, but late",
    "posted before -1",
    "true, not news -1",
    "wrong -2",
  ]
}
