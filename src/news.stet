// What a notice can say, when that's true of the town, and what it's worth to say so.
import ./hours { Tick, minute }
import ./places { Place }
import ./town { Happening, Town }

// `source` is the nearest place that the news can come from.
pub table Headline | title: Str         | source: Place {
  raining          | "Raining"          | :park
  dry_again        | "Dry again"        | :park
  trains_stopped   | "Trains stopped"   | :station
  trains_moving    | "Trains moving"    | :station
  game_ended_early | "Game ended early" | :stadium
  sale_on          | "Sale on"          | :store
  fire_alarm       | "Fire alarm"       | :offices
  coach_canceled   | "Coach canceled"   | :buses
  swan_loose       | "Swan loose"       | :park
}

// `base_pay` leaves out the late edition's extra, so what's really paid is a notice's `pay`.
pub table Verdict | base_pay: Int | title: Str {
  scoop           | 3             | "a scoop!"
  early           | 2             | "early"
  in_time         | 1             | "just in time"
  late            | 0             | "true, but late"
  repeated        | -1            | "posted before"
  not_news        | -1            | "true, not news"
  wrong           | -2            | "wrong"
}

// A wrong notice costs 2, one that isn't news costs 1, and no other costs anything.
claim every verdict: Verdict {
  match verdict {
    :wrong => verdict.base_pay == -2
    :repeated | :not_news => verdict.base_pay == -1
    :scoop | :early | :in_time | :late => verdict.base_pay >= 0
  }
}

pub fn Headline.is_true(self, town: Town, time: Tick) -> Bool {
  match self {
    :raining => town.is_on(:rain, time)
    :dry_again => not town.is_on(:rain, time)
    :trains_stopped => town.is_on(:stoppage, time)
    :trains_moving => not town.is_on(:stoppage, time)
    :game_ended_early => town.has_begun(:called_off, time)
    :sale_on => town.is_on(:sale, time)
    :fire_alarm => town.is_on(:fire_alarm, time)
    :coach_canceled => town.is_on(:coach_canceled, time)
    :swan_loose => town.is_on(:swan_loose, time)
  }
}

// The headline became true at `broke`, while the kiosk was open, and has been true ever since.
pub spec fn is_news_from(headline: Headline, town: Town, broke: Tick, now: Tick) -> Bool {
  hours.opening < broke <= now
    and not headline.is_true(town, broke - 1)
    and every time in broke..=now { headline.is_true(town, time) }
}

// When a true headline became true, which is what tells one piece of news from another. Is none if
// it has been true all evening.
pub fn Headline.broke_at(self, town: Town, now: Tick) -> Tick? {
  proved require @is_true(town, now)
  claim if result is some(broke) { is_news_from(self, town, broke, now) }
  claim if result is none {
    every time in hours.opening..=now { @is_true(town, time) }
  }

  var broke = now
  while broke > hours.opening {
    if not @is_true(town, broke - 1) { return broke }
    broke -= 1
  }

  none
}

pub data News { headline: Headline, broke: Tick }

// All that there was to report in an evening, in order.
pub fn all_in(town: Town) -> List<News> {
  var found = List<News>()
  for time in hours.opening + 1..hours.closing {
    for headline in Headline.all {
      if headline.is_true(town, time) and not headline.is_true(town, time - 1) {
        found.push(News { headline, broke: time })
      }
    }
  }

  found
}

// What people see when a headline comes true.
spec fn sign_of(headline: Headline) -> Happening {
  match headline {
    :raining => :rain
    :dry_again => :clearing
    :trains_stopped => :stoppage
    :trains_moving => :first_train
    :game_ended_early => :called_off
    :sale_on => :sale
    :fire_alarm => :fire_alarm
    :coach_canceled => :coach_canceled
    :swan_loose => :swan_loose
  }
}

// The time that's allowed for the walk is that of the nearest place where the news can be seen.
pub proof fn source_is_the_nearest_witness(headline: Headline, place: Place) {
  claim sign_of(headline).is_seen_from(headline.source)
  claim if sign_of(headline).is_seen_from(place) {
    headline.source.walk_minutes <= place.walk_minutes
  }
}

// The scale that README.md and the guide promise, for news that's `age` ticks old.
pub spec fn reward(headline: Headline, age: Int) -> Int {
  delay = age - headline.source.walk_minutes * minute
  [5, 10, 20].count(limit => delay <= limit * minute)
}

// Grades news that's `age` ticks old. The time that it took to walk here isn't held against it.
pub fn Headline.promptness(self, age: Int) -> Verdict {
  claim result is :scoop | :early | :in_time | :late
  claim (result.base_pay > 0) == (age <= (@source.walk_minutes + 20) * minute)
  claim result.base_pay == reward(self, age)

  walk = @source.walk_minutes * minute
  if age <= walk + 5 * minute {
    :scoop
  } else if age <= walk + 10 * minute {
    :early
  } else if age <= walk + 20 * minute {
    :in_time
  } else {
    :late
  }
}

// This is only about the scale. `board.sooner_never_pays_less` is about what's paid.
pub proof fn base_pay_never_rises_with_age(headline: Headline, sooner: Int, later: Int) {
  require sooner <= later
  claim headline.promptness(sooner).base_pay >= headline.promptness(later).base_pay
}
