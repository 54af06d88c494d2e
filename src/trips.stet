// The order of a regular's trips down to the concourse: what each is about, and when it starts.
import random { Rng }
import ./hours { Tick, minute }
import ./regulars { Regular }
import ./rushes
import ./schedule
import ./town { Event, Town }

// A customer is ready to set off within this long of something starting at their haunt.
const longest_delay = 3 * minute

// After they reach the concourse, they're away from their haunt for this much longer.
const time_to_return = 8 * minute

// Most of them see the weather, and they'd drown each other out if they all came to say so.
const chance_of_telling_weather = 0.6

pub data Trip { topic: Event, set_off: Tick }

// How far one customer has got through an evening.
pub type Agenda {
  pub readonly town: read Town,
  pub readonly customer: Regular,
  // How many of the town's events they've considered, which they do in the order that those began.
  considered: Size = 0,
  // The trip that they'd make about the last of those, if they weren't away.
  intended: Trip? = none,
  told: List<Event> = [],
  back_at: Tick = schedule.start,
}
  claim if @intended is some(trip) {
    @town.events.has(trip.topic) and trip.topic.what.is_seen_from(@customer.haunt)
  }

pub fn Agenda.new(town: Town, customer: Regular) -> Agenda { Agenda { town, customer } }

// They take things in the order that they began, except that a rush which they've come back to
// goes first. What it displaces keeps its turn for the trip after.
pub fn Agenda.next_trip(edit self, edit rng: Rng) -> Trip? {
  claim @town == old @town and @customer == old @customer
  claim if result is some(trip) { @town.shows(trip.topic.what, @customer.haunt, trip.set_off) }

  in_turn = try @next_in_turn(edit rng)
  Trip { ..in_turn, topic: @missed_rush(in_turn.set_off) else in_turn.topic }
}

pub fn Agenda.record(edit self, trip: Trip, arrival: Tick) {
  @told.push(trip.topic)
  @back_at = arrival + time_to_return
}

// The earliest thing that they mean to tell of, and that's still going on when they can set off.
fn Agenda.next_in_turn(edit self, edit rng: Rng) -> Trip? {
  loop {
    if @intended is some(trip) {
      set_off = max(trip.set_off, @back_at)
      if @is_left_to_tell(trip.topic, set_off) { return Trip { ..trip, set_off } }
    }

    event = try @town.events.get(@considered)
    @considered += 1
    @intended = consider(event, @customer, edit rng)
  }
}

// A rush at their haunt that had started by the time that they got back. It mustn't matter whether
// it's the news or its lookalike, or the tally would tell the two apart.
fn Agenda.missed_rush(self, set_off: Tick) -> Event? {
  @town.events.first_where(event => {
    rushes.caused_by(event.what)?.from == @customer.haunt
      and event.from <= @back_at
      and @is_left_to_tell(event, set_off)
  })
}

fn Agenda.is_left_to_tell(self, event: Event, time: Tick) -> Bool {
  event.is_on(time) and not @told.has(event)
}

// The trip that the customer would make about that event, if they'd make one at all.
fn consider(event: Event, customer: Regular, edit rng: Rng) -> Trip? {
  // These are drawn even for an event that they can't see or wouldn't mention. The whole crowd
  // comes from one `rng`, so to skip a draw would change everyone after it, and with that each
  // seed's week.
  set_off = event.from + rng.between(0, longest_delay)
  bothers = event.what.scene is not :outdoors or rng.chance(chance_of_telling_weather)

  is_topic = event.what.is_seen_from(customer.haunt) and regulars.is_worth_a_remark(event.what)
  if is_topic and bothers { Trip { topic: event, set_off } } else { none }
}
