// The stories that only a passerby's direction gives away. Each comes as a rush of people, who look
// the same whether it's the news or its lookalike that has sent them.
import random { Rng }
import ./crowd { Clue }
import ./hours { minute }
import ./news { Headline }
import ./places { Place }
import ./town { Event, Happening, Town }

pub table Rush | headline: Headline | from: Place | clue: Clue | news: Happening
    | lookalike: Happening {
  alarm | :fire_alarm     | :offices | :running  | :fire_alarm     | :meeting_rush
  coach | :coach_canceled | :buses   | :suitcase | :coach_canceled | :coach_delayed
  swan  | :swan_loose     | :park    | :running  | :swan_loose     | :running_club
}

// Each kind of rush starts once in each hour, between these times past it.
const earliest_start = 5 * minute
const latest_start = 25 * minute

// Two rushes in five are news, and the rest are lookalikes.
const news_chances = 2
const all_chances = 5

// A lookalike lasts as long as the news would have, or a regular who came down late to tell of it
// would give the news away in the tally.
const duration = 30 * minute

// How many people a rush sends. They've all set off by `leaving_time` after it starts.
pub const fewest_people = 8
pub const most_people = 10
pub const leaving_time = 4 * minute

pub table destination(rush: Rush, is_news: Bool) -> Place {
  :alarm | true  => :park
  :alarm | false => :buses
  :coach | true  => :station
  :coach | false => :store
  :swan  | true  => :store
  :swan  | false => :stadium
}

// The rush that a happening starts with, if it has one.
pub fn caused_by(what: Happening) -> Rush? {
  Rush.all.first_where(rush => what == rush.news or what == rush.lookalike)
}

// That town, with an evening's rushes of those kinds on top of whatever else happens there.
pub fn add_to(town: Town, kinds: [Rush], edit rng: Rng) -> Town {
  var events = town.events
  for rush in kinds {
    for hour in hours.opening..hours.closing by hours.hour {
      from = hour + rng.between(earliest_start, latest_start)
      what = if rng.below(all_chances) < news_chances { rush.news } else { rush.lookalike }
      events.push(Event { what, from, until: from + duration })
    }
  }

  Town { events: events.sorted_by(event => event.from) }
}
