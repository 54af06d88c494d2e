// Decides what will happen upstairs in an evening. Nothing that the player does can change it.
import random { Rng }
import ./hours { Tick, at, minute }
import ./town { Event, Happening, Town }

// The town is already busy when the kiosk opens.
pub const start = hours.opening - 15 * minute

// The game's fixed times, which the player is told.
pub const half_time = at(19, 20)
pub const full_time = at(20, 25)

const kick_off = at(18, 30)
const train_interval = 10 * minute

type Story = rain | stoppage | sale

// Things that aren't news, but whose clues look like it.
pub const red_herrings: List<Happening> = [
  :clouds,
  :fountain_show,
  :late_train,
  :late_bus,
  :ordinary_meeting,
  :rout,
  :flea_market,
]

pub fn plan(edit rng: Rng, red_herring_count: Int) -> Town {
  var events = List<Event>()

  // Each half of the evening has two of the three stories, which end in time for a lull.
  for earliest in [at(18, 5), at(19, 35)] {
    for story in rng.sample(Story.all, 2) {
      from = rng.between(earliest, earliest + 40 * minute)
      events += story_events(edit rng, story, from, from + some_minutes(edit rng, 20, 35))
    }
  }

  events += trains(events)
  events += game(edit rng, events)

  // These are added one at a time, so that two of a kind can't run into each other.
  goal = events.size + red_herring_count
  while events.size < goal {
    candidate = red_herring(edit rng)
    if is_possible(candidate, events) { events.push(candidate) }
  }

  Town { events: events.sorted_by(event => event.from) }
}

fn some_minutes(edit rng: Rng, least: Int, most: Int) -> Int {
  rng.between(least * minute, most * minute)
}

fn lasting(what: Happening, from: Tick, minutes: Int) -> Event {
  Event { what, from, until: from + minutes * minute }
}

fn story_events(edit rng: Rng, story: Story, from: Tick, until: Tick) -> List<Event> {
  match story {
    :rain => [
      Event { what: :clouds, from: from - some_minutes(edit rng, 3, 10), until: from },
      Event { what: :rain, from, until },
      lasting(:clearing, until, 8),
    ]
    :stoppage => [
      Event { what: :stoppage, from, until },
      lasting(:first_train, until, 6),
      lasting(:recall, until, 8),
    ]
    :sale => [Event { what: :sale, from, until }]
  }
}

// The timetable, less what a stoppage cancels. Fans come in on the trains before the game.
fn trains(stories: [Event]) -> List<Event> {
  var timetable = List<Event>()
  for due in start..hours.closing by train_interval {
    timetable.push(lasting(:train, due, 2))
    if due < kick_off - 10 * minute { timetable.push(lasting(:fans_arrive, due, 4)) }
  }

  timetable.filter_map(train => until_stopped(train, stories))
}

// As much of it as comes before a stoppage. To cancel that too would give the stoppage away early.
fn until_stopped(train: Event, stories: [Event]) -> Event? {
  stoppage = stories.first_where(story => story.what is :stoppage and story.overlaps(train))
    else return train
  if train.from < stoppage.from { Event { ..train, until: stoppage.from } } else { none }
}

fn game(edit rng: Rng, stories: [Event]) -> List<Event> {
  interval = lasting(:half_time, half_time, 12)
  end = early_end(edit rng, stories) else return [interval, lasting(:full_time, full_time, 22)]
  called_off = lasting(:called_off, end, 22)
  if end <= half_time { return [called_off] }
  [Event { ..interval, until: min(interval.until, end) }, called_off]
}

// A quarter of an hour of rain may flood the pitch, and the floodlights can fail in any weather.
fn early_end(edit rng: Rng, stories: [Event]) -> Tick? {
  earliest = kick_off + 15 * minute
  latest = full_time - 30 * minute
  for rain in stories.filter(event => event.what is :rain) {
    flooded = rain.from + 15 * minute
    if earliest <= flooded <= latest and rng.chance(0.5) { return flooded }
  }

  if rng.chance(0.45) { rng.between(earliest, latest) } else { none }
}

fn red_herring(edit rng: Rng) -> Event {
  what = red_herrings[rng.below(red_herrings.size)]
  from = rng.between(hours.opening, hours.closing - 20 * minute)
  lasting(what, from, if what is :late_train | :late_bus | :ordinary_meeting { 4 } else { 12 })
}

fn is_possible(candidate: Event, events: [Event]) -> Bool {
  if clashes(candidate, candidate.what, events) { return false }
  match candidate.what {
    :clouds => not clashes(candidate, :rain, events) and not clashes(candidate, :clearing, events)
    :late_train => not clashes(candidate, :stoppage, events)
    :rout => candidate.from >= kick_off + 15 * minute
      and not clashes(candidate, :half_time, events)
      and events.any(end => end.what is :called_off | :full_time and candidate.until <= end.from)
    else => true
  }
}

fn clashes(candidate: Event, what: Happening, events: [Event]) -> Bool {
  events.any(event => event.what == what and event.overlaps(candidate))
}
