// The hidden town overhead: everything that happens there in one evening.
import ./hours { Tick }
import ./places { Place }

// Where something can be seen.
pub type Scene = at(Place) | outdoors

pub table Happening | scene: Scene  | title: Str {
  clouds            | :outdoors     | "dark clouds"
  rain              | :outdoors     | "rain"
  clearing          | :outdoors     | "clearing skies"
  fountain_show     | :at(:park)    | "the fountain show"
  train             | :at(:station) | "a train"
  late_train        | :at(:station) | "a late train"
  stoppage          | :at(:station) | "trains stopped"
  first_train       | :at(:station) | "the first train after a stoppage"
  recall            | :at(:buses)   | "a call back to the trains"
  late_bus          | :at(:buses)   | "a late bus"
  ordinary_meeting  | :at(:offices) | "a meeting that overran"
  fans_arrive       | :at(:station) | "fans arriving"
  half_time         | :at(:stadium) | "half-time"
  rout              | :at(:stadium) | "fans giving up"
  called_off        | :at(:stadium) | "the game called off"
  full_time         | :at(:stadium) | "full time"
  sale              | :at(:store)   | "a sale"
  flea_market       | :at(:park)    | "the flea market"
  fire_alarm        | :at(:offices) | "a fire alarm"
  // The alarm's lookalike. A player can't tell it from `ordinary_meeting`, which it may overlap.
  meeting_rush      | :at(:offices) | "a meeting that overran"
  coach_canceled    | :at(:buses)   | "a canceled coach"
  coach_delayed     | :at(:buses)   | "a delayed coach"
  swan_loose        | :at(:park)    | "a swan on the loose"
  running_club      | :at(:park)    | "the running club"
}

pub fn Happening.is_seen_from(self, place: Place) -> Bool {
  match @scene {
    :at(only) => place == only
    :outdoors => place.is_outdoors
  }
}

// It's over by `until`.
pub data Event { what: Happening, from: Tick, until: Tick }

pub fn Event.is_on(self, time: Tick) -> Bool { @from <= time < @until }

pub fn Event.overlaps(self, other: Event) -> Bool { @from < other.until and other.from < @until }

pub data Town { events: List<Event> = [] }

pub fn Town.is_on(self, what: Happening, time: Tick) -> Bool {
  claim result == any event in @events { event.what == what and event.from <= time < event.until }

  @events.any(event => event.what == what and event.is_on(time))
}

// Whether someone at that place could see it going on.
pub fn Town.shows(self, what: Happening, place: Place, time: Tick) -> Bool {
  what.is_seen_from(place) and @is_on(what, time)
}

pub fn Town.has_begun(self, what: Happening, time: Tick) -> Bool {
  claim result == any event in @events { event.what == what and event.from <= time }

  @events.any(event => event.what == what and event.from <= time)
}

test "an event is on from its first tick, and is over at its `until`" {
  town = Town { events: [Event { what: :rain, from: 10, until: 20 }] }
  expect [9, 10, 19, 20].map(time => town.is_on(:rain, time)) == [false, true, true, false]
  expect not town.is_on(:sale, 15)
  expect town.has_begun(:rain, 25) and not town.has_begun(:rain, 9)
}

expect Happening.rain.is_seen_from(:park) and not Happening.rain.is_seen_from(:station)
expect Happening.sale.is_seen_from(:store) and not Happening.sale.is_seen_from(:park)
