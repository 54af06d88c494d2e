import random
import ./schedule

// In the order of the legend.
const marks = "☂†§$■»"

// What a cell may show: nothing if nobody came, a dot if they had no clues, or else one of those.
fn fitting_marks(people: [Passerby]) -> List<Char> {
  if people.is_empty() { return [' '] }
  clues = people.flat_map(person => person.clues)
  if clues.is_empty() { ['·'] } else { clues.map(clue => marks.char_list()[Int(clue)]) }
}

// The last of the 24 cells is the one that the clock is in, and each is five ticks long.
fn cell_of(time: Tick, now: Tick) -> Int { 23 - (now / 5 - time / 5) }

test "each cell of the tally shows just who came down that stairway at that time" (seed: Int) {
  var rng = random.new(seed)
  var evening = Evening.new(schedule.plan(edit rng, 7), edit rng)
  while not evening.is_over() {
    var frame = Frame.new((stage.columns, stage.rows))
    draw(edit frame, evening)
    screen = frame.text()
    recent = evening.passersby(evening.now - 15 * hours.minute)
    for name in ["Station", "Store", "Offices", "Stadium", "Park", "Buses"] {
      row = screen.lines().first_where(line => line.starts_with(" {name} ")) else panic("no row")
      people = recent.filter(person => person.from.name == name.lower_ascii())
      for cell, mark in row.char_list()[9..33] {
        came = people.filter(person => cell_of(person.arrival, evening.now) == cell)
        expect fitting_marks(came).has(mark)
      }
    }

    // This isn't a multiple of five, so the newest cell is seen at each stage of filling.
    for _ in 0..37 { evening.tick() }
  }
}

test "each verdict is shown with what it earned" {
  expect Verdict.all.map(verdict => verdict_text(verdict)) == [
    "a scoop! +3",
    "early +2",
    "just in time +1",
    "true, but late",
    "posted before -1",
    "true, not news -1",
    "wrong -2",
  ]
}
