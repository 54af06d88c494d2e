// Everyone who comes down the stairs in an evening, and the marks that the town has left on them.
import random { Rng }
import ./hours { Tick, minute }
import ./places { Place, kiosk_column }
import ./regulars { Regular, Remark }
import ./rushes
import ./schedule
import ./town { Event, Happening, Town }
import ./trips { Agenda }

pub type Clue = wet_umbrella | rolled_umbrella | scarf | bag | suitcase | running

pub data Passerby {
  from: Place,
  to: Place,
  set_off: Tick,
  // When they reach the foot of the stairs.
  arrival: Tick,
  clues: List<Clue>,
  // They keep it to themselves unless the kiosk has won them as a regular.
  remark: Remark? = none,
}

// Why people leave a place, and how many do in an hour. With no `to`, they may be going anywhere.
table Errand     | cause: Happening  | from: Place | to: Place? | clues: [Clue]         | hourly: Int {
  commute        | :train            | :station    | none       | [:suitcase]           | 150
  connection     | :late_train       | :station    | :buses     | [:suitcase, :running] | 80
  dash           | :late_train       | :station    | :buses     | [:running]            | 50
  detour         | :stoppage         | :station    | :buses     | [:running]            | 90
  backlog        | :first_train      | :station    | none       | [:suitcase]           | 120
  return_to_rail | :recall           | :buses      | :station   | [:running]            | 110
  transfer       | :late_bus         | :buses      | :station   | [:running]            | 100
  late_home      | :ordinary_meeting | :offices    | :buses     | [:running]            | 130
  to_the_game    | :fans_arrive      | :station    | :stadium   | [:scarf]              | 110
  snack          | :half_time        | :stadium    | :store     | [:scarf]              | 80
  given_up       | :rout             | :stadium    | :station   | [:scarf]              | 25
  sent_home      | :called_off       | :stadium    | :station   | [:scarf]              | 150
  after_the_game | :full_time        | :stadium    | :station   | [:scarf]              | 150
  bargain        | :sale             | :store      | none       | [:bag]                | 80
  bric_a_brac    | :flea_market      | :park       | none       | [:bag]                | 70
}

// How many people leave each place in an hour for no special reason.
table hourly_strollers(place: Place) -> Int {
  :park              => 36
  :buses or :offices => 24
  :station or :store => 14
  :stadium           => 6
}

// What could honestly explain a clue on this person. It's written apart from `Errand` so that each
// checks the other.
pub spec fn is_explained(clue: Clue, town: Town, from: Place, set_off: Tick) -> Bool {
  any event in town.events {
    could_cause(event.what, clue)
      and event.what.is_seen_from(from)
      and event.from <= set_off < event.until
  }
}

spec fn could_cause(what: Happening, clue: Clue) -> Bool {
  match clue {
    :wet_umbrella => what is :rain | :fountain_show
    :rolled_umbrella => what is :clouds | :clearing
    :scarf => what is :fans_arrive | :half_time | :rout | :called_off | :full_time
    :bag => what is :sale | :flea_market
    :suitcase => what is :train | :late_train | :first_train | :coach_canceled | :coach_delayed
    :running => what is :stoppage | :recall | :late_train | :late_bus | :ordinary_meeting
      or what is :fire_alarm | :meeting_rush | :swan_loose | :running_club
  }
}

// Someone who looks like part of a rush never misleads by where they go. This is written apart from
// `rushes.destination` so that each checks the other.
spec fn goes_with_reason(town: Town, time: Tick, from: Place, to: Place, clues: [Clue]) -> Bool {
  if from is :offices and clues.has(:running) {
    (to is :park and town.is_on(:fire_alarm, time))
      or (to is :buses and (town.is_on(:meeting_rush, time) or town.is_on(:ordinary_meeting, time)))
  } else if from is :buses and clues.has(:suitcase) {
    (to is :station and town.is_on(:coach_canceled, time))
      or (to is :store and town.is_on(:coach_delayed, time))
  } else if from is :park and clues.has(:running) {
    (to is :store and town.is_on(:swan_loose, time))
      or (to is :stadium and town.is_on(:running_club, time))
  } else {
    true
  }
}

pub spec fn is_honest(person: Passerby, town: Town) -> Bool {
  person.arrival >= person.set_off + person.from.walk_minutes * minute
    and every clue in person.clues { is_explained(clue, town, person.from, person.set_off) }
    and goes_with_reason(town, person.set_off, person.from, person.to, person.clues)
    and if person.remark is some(remark) {
      person.from == remark.by.haunt
        and town.shows(remark.about, person.from, person.set_off)
        and strolls_past_kiosk(person)
    }
}

// The kiosk is between their two stairways, and they aren't in a hurry.
pub spec fn strolls_past_kiosk(person: Passerby) -> Bool {
  (person.from.column < kiosk_column) != (person.to.column < kiosk_column)
    and not person.clues.has(:running)
}

// The people are private, so that the only way to see one is to wait for them.
pub type Crowd { pub readonly town: Town, people: List<Passerby> }
  // No clue is made up, and nobody is quicker than the walk.
  claim every person in @people { is_honest(person, @town) }

pub fn Crowd.new(town: Town, edit rng: Rng) -> Crowd {
  claim result.town == town

  var people = List<Passerby>()
  for time in schedule.start..hours.closing {
    invariant every person in people { is_honest(person, town) }

    people += departures(town, time, edit rng)
  }

  for regular in Regular.all { people += visits(town, regular, edit rng) }
  for event in town.events { people += rush_from(town, event, edit rng) }

  Crowd { town, people: people.sorted_by(person => person.arrival) }
}

// Only claims can see those who are still on their way.
pub spec fn Crowd.everyone(self) -> [Passerby] { @people }

// Those who reached the concourse after `since` and no later than `now`, in that order.
pub fn Crowd.arrivals(self, since: Tick, now: Tick) -> List<Passerby> {
  claim every person in result { is_honest(person, @town) and person.arrival <= now }
  claim result == @everyone().filter(person => since < person.arrival <= now)

  @people.filter(person => since < person.arrival <= now)
}

fn departures(town: Town, time: Tick, edit rng: Rng) -> List<Passerby> {
  claim every person in result { is_honest(person, town) }

  var people = List<Passerby>()
  for place in Place.all {
    if is_due(hourly_strollers(place), edit rng) {
      people.push(set_off(town, time, place, anywhere_but(place, edit rng), [], edit rng))
    }
  }

  for errand in Errand.all {
    if town.is_on(errand.cause, time) and is_due(errand.hourly, edit rng) {
      to = errand.to else anywhere_but(errand.from, edit rng)
      people.push(set_off(town, time, errand.from, to, errand.clues, edit rng))
    }
  }

  people
}

// Whether it's the news or its lookalike decides where they go. It mustn't decide anything else, or
// any draw from `rng`, since then the tally would tell the two apart.
fn rush_from(town: Town, event: Event, edit rng: Rng) -> List<Passerby> {
  proved require town.events.has(event)
  claim every person in result { is_honest(person, town) }

  rush = rushes.caused_by(event.what) else return []
  to = rushes.destination(rush, event.what == rush.news)
  var people = List<Passerby>()
  for _ in 0..rng.between(rushes.fewest_people, rushes.most_people) {
    time = event.from + rng.below(rushes.leaving_time)
    if event.is_on(time) {
      people.push(set_off(town, time, rush.from, to, [rush.clue], edit rng))
    }
  }

  people
}

// A customer comes down once for each thing that they have to tell.
fn visits(town: Town, customer: Regular, edit rng: Rng) -> List<Passerby> {
  claim every person in result { is_honest(person, town) }

  from = customer.haunt
  var people = List<Passerby>(), agenda = Agenda.new(town, customer)
  while agenda.next_trip(edit rng) is some(trip) {
    var person = set_off(town, trip.set_off, from, beyond_the_kiosk(from, edit rng), [], edit rng)
    person.remark = Remark {
      by: customer,
      about: trip.topic.what,
      wording: rng.below(regulars.wording_count),
    }

    agenda.record(trip, person.arrival)
    people.push(person)
  }

  people
}

fn beyond_the_kiosk(from: Place, edit rng: Rng) -> Place {
  claim (result.column < kiosk_column) != (from.column < kiosk_column)

  far_side = Place.all.filter(to => (to.column < kiosk_column) != (from.column < kiosk_column))
  rng.choice(far_side) else panic("there are stairways on both sides")
}

fn is_due(hourly: Int, edit rng: Rng) -> Bool { rng.below(hours.hour) < hourly }

fn anywhere_but(place: Place, edit rng: Rng) -> Place {
  rng.choice(Place.all.filter(other => other != place)) else panic("there are other places")
}

fn set_off(
  town: Town,
  time: Tick,
  from: Place,
  to: Place,
  clues: [Clue],
  edit rng: Rng,
) -> Passerby {
  proved require every clue in clues { is_explained(clue, town, from, time) }
  proved require goes_with_reason(town, time, from, to, clues)
  claim is_honest(result, town) and (result.from, result.to, result.set_off) == (from, to, time)
  claim result.clues.has(:running) == clues.has(:running)

  dawdling = if clues.has(:running) { 0 } else { rng.between(0, minute) }
  arrival = time + from.walk_minutes * minute + dawdling
  var person = Passerby { from, to, set_off: time, arrival, clues }

  // Some people have no umbrella, so one dry passerby doesn't show that the rain is over.
  if umbrella(town, from, time) is some(clue) and rng.chance(0.8) { person.clues.push(clue) }
  person
}

fn umbrella(town: Town, place: Place, time: Tick) -> Clue? {
  claim if result is some(clue) { is_explained(clue, town, place, time) }

  if town.shows(:rain, place, time) or town.shows(:fountain_show, place, time) {
    :wet_umbrella
  } else if town.shows(:clouds, place, time) or town.shows(:clearing, place, time) {
    :rolled_umbrella
  } else {
    none
  }
}
