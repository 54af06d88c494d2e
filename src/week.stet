// A whole game: five evenings, with the kiosk's goodwill carried from each to the next.
import random
import ./evening { Evening }
import ./news { Headline }
import ./rushes { Rush }
import ./schedule

// There are more false leads as the week goes on, and more regulars to see through them.
pub table Day | title: Str  | red_herrings: Int | new_rush: Rush? | has_late_edition: Bool {
  monday      | "Monday"    | 2                 | none            | false
  tuesday     | "Tuesday"   | 4                 | :alarm          | false
  wednesday   | "Wednesday" | 5                 | :coach          | false
  thursday    | "Thursday"  | 6                 | :swan           | false
  friday      | "Friday"    | 7                 | none            | true
}

// Each kind comes every evening from its first.
fn Day.rushes(self) -> List<Rush> { Day.all[..Int(self) + 1].filter_map(day => day.new_rush) }

fn Day.headlines(self) -> List<Headline> {
  to_come = Rush.all.filter(rush => not @rushes().has(rush)).map(rush => rush.headline)
  Headline.all.filter(headline => not to_come.has(headline))
}

pub type Week { pub readonly seed: Int, pub readonly day: Day, pub evening: Evening }

pub fn Week.new(seed: Int) -> Week {
  claim result.seed == seed and result.day is :monday
  claim result.evening.notices().is_empty() and result.evening.goodwill() == 0
  claim not result.evening.has_late_edition()

  Week { seed, day: :monday, evening: open_evening(seed, :monday, 0) }
}

// That evening of a seed's week, for a kiosk that opens it with that much goodwill.
pub fn open_evening(seed: Int, day: Day, goodwill: Int) -> Evening {
  var rng = random.stream(seed, Int(day))
  town = schedule.plan(edit rng, day.red_herrings)

  // The rushes have a stream of their own, so that the rest of the evening doesn't depend on them.
  var rush_rng = random.stream(seed, Day.all.size + Int(day))
  with_rushes = rushes.add_to(town, day.rushes(), edit rush_rng)
  Evening.new(with_rushes, edit rng, goodwill, day.headlines(), day.has_late_edition)
}

pub fn Week.tomorrow(self) -> Day? { Day.all.get(Int(@day) + 1) }

// Does nothing before closing, or on the last day.
pub fn Week.open_tomorrow(edit self) {
  // Yesterday's notices aren't counted again: only their total is kept.
  claim if (old @evening).is_over() and old @day is not :friday {
    Int(@day) == Int(old @day) + 1
      and @evening.notices().is_empty()
      and @evening.goodwill() == max((old @evening).goodwill(), 0)
      and @evening.has_late_edition() == (@day is :friday)
  } else {
    identical(self, old self)
  }

  if @evening.is_over() and @tomorrow() is some(day) {
    // Ill will is forgotten overnight, so that one bad evening can't spoil the week.
    @evening = open_evening(@seed, day, max(@evening.goodwill(), 0))
    @day = day
  }
}
