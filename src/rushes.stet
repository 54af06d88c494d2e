// The stories that only a passerby's direction gives away. Each comes as a rush of people, who look
// the same whether it's the news or its lookalike that has sent them.
import ./crowd { Clue }
import ./hours { minute }
import ./news { Headline }
import ./places { Place }
import ./town { Happening }

pub table Rush | headline: Headline | from: Place | clue: Clue | news: Happening
    | lookalike: Happening {
  alarm | :fire_alarm     | :offices | :running  | :fire_alarm     | :late_meeting
  coach | :coach_canceled | :buses   | :suitcase | :coach_canceled | :coach_delayed
  swan  | :swan_loose     | :park    | :running  | :swan_loose     | :running_club
}

// Everyone in a rush has set off by this long after it starts.
pub const leaving_time = 4 * minute

pub table destination(rush: Rush, is_news: Bool) -> Place {
  :alarm | true  => :park
  :alarm | false => :buses
  :coach | true  => :station
  :coach | false => :store
  :swan  | true  => :store
  :swan  | false => :stadium
}

// The rush that a happening starts with, if it has one.
pub fn caused_by(what: Happening) -> Rush? {
  Rush.all.first_where(rush => what == rush.news or what == rush.lookalike)
}
