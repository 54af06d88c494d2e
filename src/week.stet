// A whole game: five evenings, with the kiosk's goodwill carried from each to the next.
import random
import ./evening { Evening }
import ./schedule

// There are more false leads as the week goes on, and more regulars to see through them.
pub table Day | title: Str  | red_herrings: Int {
  monday      | "Monday"    | 2
  tuesday     | "Tuesday"   | 4
  wednesday   | "Wednesday" | 5
  thursday    | "Thursday"  | 6
  friday      | "Friday"    | 7
}

pub type Week { pub readonly seed: Int, pub readonly day: Day, pub evening: Evening }

pub fn Week.new(seed: Int) -> Week {
  claim result.seed == seed and result.day is :monday
  claim result.evening.notices().is_empty() and result.evening.goodwill() == 0

  Week { seed, day: :monday, evening: open(seed, :monday, 0) }
}

fn open(seed: Int, day: Day, goodwill: Int) -> Evening {
  var rng = random.stream(seed, Int(day))
  town = schedule.plan(edit rng, day.red_herrings)
  Evening.new(town, edit rng, goodwill)
}

pub fn Week.tomorrow(self) -> Day? { Day.all.get(Int(@day) + 1) }

// Does nothing before closing, or on the last day.
pub fn Week.open_tomorrow(edit self) {
  // Yesterday's notices aren't counted again: only their total is kept.
  claim if (old @evening).is_over() and old @day is not :friday {
    Int(@day) == Int(old @day) + 1
      and @evening.notices().is_empty()
      and @evening.goodwill() == max((old @evening).goodwill(), 0)
  } else {
    identical(self, old self)
  }

  if @evening.is_over() and @tomorrow() is some(day) {
    // Ill will is forgotten overnight, so that one bad evening can't spoil the week.
    @evening = open(@seed, day, max(@evening.goodwill(), 0))
    @day = day
  }
}
