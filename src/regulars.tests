import random
import ./crowd { Crowd, Passerby }
import ./floor
import ./hours { Tick, at }
import ./helpers { busy_town, run_to_closing, trips_of }
import ./rushes
import ./town { Event, Town }
import ./week { Day }

// The proofs stop at a remark's topic. This is what a player would take its words to mean.
table telltales(what: Happening) -> List<Text> {
  :clouds                => ["that sky", "clouds"]
  :rain                  => ["bucketing down", "real rain"]
  :clearing              => ["rain's let up", "stopped raining"]
  :fountain_show         => ["fountain"]
  :late_train            => ["late train", "train's in late"]
  :stoppage              => ["not a thing moving", "board says canceled"]
  :first_train           => ["running again", "line's open"]
  :recall                => ["trains are back on", "trains are going again"]
  :late_bus              => ["bus came in late", "late bus"]
  :ordinary_meeting      => ["meeting overran", "boss kept"]
  :half_time             => ["half-time", "interval"]
  :rout                  => ["still playing", "game goes on"]
  :called_off            => ["called off", "home early"]
  :full_time             => ["full time", "final whistle"]
  :sale                  => ["half price", "a sale"]
  :flea_market           => ["flea market", "stalls"]
  :fire_alarm            => ["fire alarm"]
  :meeting_rush          => ["meeting that overran", "meeting ran over"]
  :coach_canceled        => ["coach is canceled", "canceled the coach"]
  :coach_delayed         => ["only delayed"]
  :swan_loose            => ["swan loose", "swan's loose"]
  :running_club          => ["running club"]
  :train or :fans_arrive => []
}

test "a remark's words tell of what the regular saw, and of nothing else" {
  about = each(Happening.all.filter(what => what is not :train | :fans_arrive))
  remark = Remark { by: each(Regular.all), about, wording: each(0..wording_count) }
  words = remark.text().lower_ascii()
  topics = Happening.all.filter(what => telltales(what).any(phrase => words.contains(phrase)))
  expect topics == [about]
}

test "a remark has a wording for everything but the ordinary trains" {
  expect Happening.all.filter(what => not is_worth_a_remark(what)) == [:train, :fans_arrive]
}

// All that's said about the last of these events, over a few evenings.
fn talk_of_last(events: [Event]) -> Text {
  var words = ""
  for seed in 0..8 {
    var rng = random.new(seed)
    for person in Crowd.new(Town { events }, edit rng).arrivals(0, hours.closing) {
      remark = person.remark else continue
      if remark.about == events.last()?.what { words.add(remark.text()) }
    }
  }

  expect not words.is_empty()
  words
}

test "nobody says that it has been dry so far, after a shower" {
  words = talk_of_last([
    Event { what: :rain, from: at(18, 10), until: at(18, 40) },
    Event { what: :clouds, from: at(19, 30), until: at(19, 40) },
  ])
  expect not words.contains("Dry so far") and not words.contains("Not a drop yet")
}

test "nobody puts the whole rush down to a late bus, when the trains are back on too" {
  words = talk_of_last([
    Event { what: :recall, from: at(19, 0), until: at(19, 30) },
    Event { what: :late_bus, from: at(19, 20), until: at(19, 24) },
  ])
  expect not words.contains("that's all") and not words.contains("they're all")
}

test "nobody puts the bags down to the flea market, when there's a sale too" {
  words = talk_of_last([
    Event { what: :sale, from: at(19, 0), until: at(19, 30) },
    Event { what: :flea_market, from: at(19, 10), until: at(19, 22) },
  ])
  expect not words.contains("Those bags")
}

// The happenings in each group leave the same clue.
const lookalikes: List<List<Happening>> = [
  [:rain, :fountain_show],
  [:stoppage, :recall, :late_train, :late_bus, :ordinary_meeting, :fire_alarm, :meeting_rush],
  [:coach_canceled, :coach_delayed],
  [:swan_loose, :running_club],
  [:fans_arrive, :half_time, :rout, :called_off, :full_time],
  [:sale, :flea_market],
]

fn has_lookalike(what: Happening, town: Town, time: Tick) -> Bool {
  lookalikes.any(
    group => group.has(what) and group.any(other => other != what and town.is_on(other, time))
  )
}

fn says_any(remark: Remark, phrases: [Str]) -> Bool {
  words = " {remark.text().lower_ascii().split_in(ascii_set(" .,!")).list().join(" ")} "
  phrases.any(phrase => words.contains(" {phrase} "))
}

test "whatever a remark says beyond its topic was true too" (seed: Int) {
  var rng = random.new(seed)
  town = busy_town(edit rng)
  for person in Crowd.new(town, edit rng).arrivals(0, hours.closing) {
    said = person.remark else continue
    time = person.set_off
    for wording in 0..wording_count {
      remark = Remark { ..said, wording }
      if says_any(remark, ["all", "only", "those", "nothing but"]) {
        expect not has_lookalike(remark.about, town, time)
      }

      if town.has_begun(:rain, time) { expect not says_any(remark, ["so far", "yet"]) }
      if says_any(remark, ["dry", "no rain", "let up", "stopped raining"]) {
        expect not town.is_on(:rain, time)
      }

      if says_any(remark, ["again", "back on", "line's open"]) {
        expect town.has_begun(:stoppage, time) and not town.is_on(:stoppage, time)
      }

      if says_any(remark, ["no alarm", "no fire"]) { expect not town.is_on(:fire_alarm, time) }
      if says_any(remark, ["no swan"]) { expect not town.is_on(:swan_loose, time) }
      if says_any(remark, ["still playing", "goes on", "final whistle"]) {
        expect not town.has_begun(:called_off, time)
      }
    }
  }
}

test "each regular comes from their own haunt, and tells of all that can be seen there" {
  (name, haunt) = each(
    ("Mrs. Ito", Place.park),
    ("Mr. Osei", :station),
    ("Dot", :stadium),
    ("Marisol", :store),
    ("Wendell", :buses),
    ("Priya", :offices),
    ("Old Tom", :park),
    ("Noor", :station),
  )

  var topics = Set<Happening>()
  for seed in 0..20 {
    var rng = random.new(seed)
    for person in Crowd.new(busy_town(edit rng), edit rng).arrivals(0, hours.closing) {
      if person.remark is some(remark) and remark.by.title == name {
        expect person.from == haunt
        _ = topics.add(remark.about)
      }
    }
  }

  visible = Happening.all.filter(what => what.is_seen_from(haunt) and is_worth_a_remark(what))
  expect topics == Set.of(visible)
}

test "each regular tells of each rush at their haunt, whether it's news or not" {
  var rng = random.new(each(0..100))
  town = busy_town(edit rng)
  people = Crowd.new(town, edit rng).arrivals(0, hours.closing)
  for event in town.events {
    rush = rushes.caused_by(event.what) else continue
    speakers = people
      .filter(person => event.is_on(person.set_off))
      .filter_map(person => person.remark)
      .filter(remark => remark.about == event.what)
      .map(remark => remark.by)
    expect Set.of(speakers) == Set.of(Regular.all.filter(regular => regular.haunt == rush.from))
  }
}

// From setting off until eight minutes after reaching the concourse.
fn is_away(trip: Passerby, time: Tick) -> Bool {
  trip.set_off <= time < trip.arrival + 8 * hours.minute
}

fn is_about(trip: Passerby, event: Event) -> Bool {
  trip.remark?.about == event.what and event.is_on(trip.set_off)
}

// Returns how many times a regular was away for the start of a rush, and set off again during it.
fn expect_rushes_first(town: Town, people: [Passerby]) -> Int {
  var count = 0
  for event in town.events {
    rush = rushes.caused_by(event.what) else continue
    for customer in Regular.all.filter(customer => customer.haunt == rush.from) {
      trips = trips_of(customer, people)
      for index, trip in trips {
        next = trips.get(index + 1) else continue
        if is_away(trip, event.from) and event.is_on(next.set_off) and not is_about(trip, event) {
          expect next.remark?.about == event.what
          count += 1
        }
      }
    }
  }

  count
}

// Priya is away when an alarm starts on the first, and Mrs. Ito when a swan gets loose on the
// other.
test "on two real evenings, nobody puts off telling of a rush that they came back to" {
  (seed, day) = each((0, Day.thursday), (7283, :friday))
  var evening = week.open_evening(seed, day, 0)
  town = run_to_closing(edit evening)
  expect expect_rushes_first(town, evening.passersby(0)) > 0
}

// A Friday's town, with any of the other happenings crowded around the starts of its rushes.
fn hectic_town(edit rng: random.Rng) -> Town {
  var events = busy_town(edit rng).events
  starts = events.filter(event => rushes.caused_by(event.what) is not none).map(event => event.from)
  others = Happening.all.filter(what => rushes.caused_by(what) is none)
  for what in rng.sample(others, rng.below(others.size + 1)) {
    from = starts[rng.below(starts.size)] + rng.between(-12 * hours.minute, 3 * hours.minute)
    events.push(Event { what, from, until: from + rng.between(1, 40 * hours.minute) })
  }

  Town { events: events.sorted_by(event => event.from) }
}

// Looks at ten such evenings, each with everyone who sets off in it.
fn on_hectic_evenings(seed: Int, look: fn(Town, [Passerby])) {
  var rng = random.new(seed)
  for _ in 0..10 {
    town = hectic_town(edit rng)
    look(town, Crowd.new(town, edit rng).arrivals(0, hours.closing + hours.hour))
  }
}

test "whatever happens while a regular is away, a rush that starts then comes first" (seed: Int) {
  var count = 0
  on_hectic_evenings(seed, (town, people) => { count += expect_rushes_first(town, people) })
  expect count > 0
}

test "every regular brings word of each rush at their haunt while posting it would earn" (
  seed: Int,
) {
  on_hectic_evenings(seed, (town, people) => {
    for event in town.events {
      rush = rushes.caused_by(event.what) else continue
      for customer in Regular.all.filter(customer => customer.haunt == rush.from) {
        trips = trips_of(customer, people).filter(trip => is_about(trip, event))
        expect trips.size == 1
        expect rush.headline.promptness(floor.reaches_kiosk(trips[0]) - event.from).base_pay > 0
      }
    }
  })
}

// The weather is left out, since they don't always bother with that.
test "a topic only waits while its regular is away, and is told if it's still going on" (
  seed: Int,
) {
  on_hectic_evenings(seed, (town, people) => {
    for customer in Regular.all {
      trips = trips_of(customer, people)
      for event in town.events {
        if event.what.scene != :at(customer.haunt) or not is_worth_a_remark(event.what) { continue }
        told_at = trips.first_where(trip => is_about(trip, event))?.set_off else event.until
        for time in event.from + 3 * hours.minute..told_at {
          expect trips.any(trip => is_away(trip, time))
        }
      }
    }
  })
}
