import crc
import ./crowd { Passerby }
import ./helpers { play_until, run_to_closing, run_until }
import ./hours
import ./town { Town }

test "a week is five different evenings, which can't be skipped" (seed: Int) {
  var week = Week.new(seed), towns = List<Town>()
  for day in Day.all {
    week.open_tomorrow()
    expect week.day == day and week.evening.now == hours.opening
    week.open_tomorrow()
    expect week.day == day
    town = run_to_closing(edit week.evening)
    expect not towns.has(town)
    towns.push(town)
  }

  week.open_tomorrow()
  expect week.day is :friday and week.evening.is_over()
}

test "goodwill carries over to the next evening, but ill will doesn't" {
  (at_closing, next_day) = each((9, 9), (-4, 0))
  var week = Week { seed: 1, day: :monday, evening: open_evening(1, :monday, at_closing) }
  run_until(edit week.evening, hours.closing)
  week.open_tomorrow()
  expect week.evening.goodwill() == next_day
}

test "what the player posts doesn't change the town" {
  var idle = Week.new(5), busy = Week.new(5)
  busy.evening.post(:sale_on)
  for _ in 0..2 {
    expect run_to_closing(edit idle.evening) == run_to_closing(edit busy.evening)
    idle.open_tomorrow()
    busy.open_tomorrow()
  }
}

test "there are more false leads each evening, from two to seven" (seed: Int) {
  var week = Week.new(seed), counts = List<Int>()
  for _ in Day.all {
    week.open_tomorrow()
    events = run_to_closing(edit week.evening).events

    // Each shower has clouds of its own, which aren't a false lead.
    showers = events.count(event => event.what is :rain)
    counts.push(events.count(event => schedule.red_herrings.has(event.what)) - showers)
  }

  expect counts == [2, 4, 5, 6, 7]
}

test "a seed gives the same five evenings again, and the next seed gives five others" (seed: i32) {
  var weeks = [0, 0, 1].map(offset => Week.new(Int(seed) + offset))
  for _ in Day.all {
    for edit week in weeks { week.open_tomorrow() }
    expect weeks[0].evening == weeks[1].evening and weeks[0].evening != weeks[2].evening
    for edit week in weeks { run_until(edit week.evening, hours.closing) }
  }
}

// A checksum of everything that happens in a seed's week, and of everyone who comes down.
fn checksum_of(seed: Int) -> u32 {
  var text = ""
  for day in Day.all {
    var evening = open_evening(seed, day, 0)
    for event in run_to_closing(edit evening).events {
      text.add("{event.what.title} {event.from} {event.until}\n")
    }

    for person in evening.passersby(0) {
      text.add("{person.from} {person.to} {person.set_off} {person.arrival} {person.clues}\n")
      if person.remark is some(remark) { text.add("{remark.by} {remark.text()}\n") }
    }
  }

  crc.crc32(0, text)
}

// Players pass seeds on. Any random number that's drawn sooner, later or not at all changes these.
test "a seed's week never changes, person for person" {
  expect [0, 3, 41, 7283].map(seed => checksum_of(seed))
    == [1361131762, 1075367911, 3928983885, 1613228627]
}

test "Tuesday, Wednesday and Thursday each bring a headline, and three rushes for it" (seed: Int) {
  var week = Week.new(seed)
  for count in [0, 1, 2, 3, 3] {
    week.open_tomorrow()
    events = run_to_closing(edit week.evening).events
    expect week.evening.headlines == Headline.all[..6 + count]
    for index, rush in [Rush.alarm, :coach, :swan] {
      came = events.count(event => rushes.caused_by(event.what) == rush)
      expect came == if index < count { 3 } else { 0 }
    }
  }
}

// Those who are neither in a rush nor have anything to say.
fn ordinary_people(evening: Evening) -> List<Passerby> {
  evening.passersby(0).filter(person => {
    person.remark is none
      and not Rush.all.any(rush => person.from == rush.from and person.clues.has(rush.clue))
  })
}

test "rushes come on top of the evening that a seed would have without them" (seed: Int) {
  day = each(Day.all)
  var rng = random.stream(seed, Int(day))
  town = schedule.plan(edit rng, day.red_herrings)
  var without = Week { seed, day, evening: Evening.new(town, edit rng) }
  var week = Week { seed, day, evening: open_evening(seed, day, 0) }
  run_until(edit without.evening, hours.closing)
  events = run_to_closing(edit week.evening).events
  expect events.filter(event => rushes.caused_by(event.what) is none) == town.events
  expect ordinary_people(week.evening) == ordinary_people(without.evening)
  if day is :monday {
    expect week.evening.passersby(0) == without.evening.passersby(0)
  }
}

test "only Friday pays extra" (seed: Int) {
  day = each(Day.all)
  var evening = open_evening(seed, day, 0)
  play_until(edit evening, hours.closing, 1, (edit so_far) => {
    for headline in Headline.all { so_far.post(headline) }
  })

  for notice in evening.notices() {
    if day is not :friday or notice.posted < hours.at(20, 0) {
      expect notice.pay == notice.verdict.base_pay
    }
  }
}
