import ./hours { at }

const begins = at(19, 0)
const ends = at(19, 30)

// Everyone who passes on an evening when just one thing happens.
fn passersby_during(what: Happening, seed: Int = 1) -> List<Passerby> {
  var rng = random.new(seed)
  town = Town { events: [Event { what, from: begins, until: ends }] }
  Crowd.new(town, edit rng).arrivals(0, hours.closing)
}

fn with_clue(people: [Passerby], clue: Clue) -> List<Passerby> {
  people.filter(person => person.clues.has(clue))
}

test "in a town where nothing happens, people pass with no clues" {
  var rng = random.new(1)
  people = Crowd.new(Town {}, edit rng).arrivals(0, hours.closing)
  expect people.size > 200
  expect people.all(person => person.clues.is_empty() and person.from != person.to)
}

test "rain comes down each outdoor stairway only after its walk" (seed: Int) {
  wet = with_clue(passersby_during(:rain, seed), :wet_umbrella)
  expect wet.size > 10
  for person in wet {
    walk = match person.from {
      :park => 2
      :buses => 3
      :offices => 4
      :stadium => 6
      :station | :store => panic("it doesn't rain indoors")
    }

    expect begins + walk * minute <= person.arrival < ends + (walk + 1) * minute
  }
}

test "about one person in five has no umbrella" {
  caught = [1, 2, 3, 4, 5, 6, 7, 8]
    .flat_map(seed => passersby_during(:rain, seed))
    .filter(person => person.from.is_outdoors and begins <= person.set_off < ends)
  expect 15 <= 100 * caught.count(person => person.clues.is_empty()) / caught.size <= 25
}

test "the fountain wets only the park" {
  wet = with_clue(passersby_during(:fountain_show), :wet_umbrella)
  expect wet.size > 5 and wet.all(person => person.from is :park)
}

test "a stopped train sends people running from the station to the buses" {
  runners = with_clue(passersby_during(:stoppage), :running)
  expect runners.size > 20 and runners.all(person => (person.from, person.to) == (:station, :buses))
}

test "fans go for snacks at half-time, and for their trains when the game is off" {
  for (what, to) in [(Happening.half_time, Place.store), (Happening.called_off, Place.station)] {
    fans = with_clue(passersby_during(what), :scarf)
    expect fans.size > 20 and fans.all(fan => fan.from is :stadium and fan.to == to)
  }
}

test "everything that happens leaves a clue on somebody" {
  expect passersby_during(each(Happening.all)).any(person => not person.clues.is_empty())
}

const outdoors: List<Place> = [:offices, :stadium, :park, :buses]

// The claims share the tables of places and happenings with the code, so this says it all again:
// where each happening is seen, what people carry away from it, and where they take that.
table traces(what: Happening) -> (List<Place>, List<Clue>, Place?) {
  :clouds or :clearing               => (outdoors, [:rolled_umbrella], none)
  :rain                              => (outdoors, [:wet_umbrella], none)
  :fountain_show                     => ([:park], [:wet_umbrella], none)
  :train or :first_train             => ([:station], [:suitcase], none)
  :late_train                        => ([:station], [:suitcase, :running], :buses)
  :stoppage                          => ([:station], [:running], :buses)
  :recall or :late_bus               => ([:buses], [:running], :station)
  :ordinary_meeting                  => ([:offices], [:running], :buses)
  :fans_arrive                       => ([:station], [:scarf], :stadium)
  :half_time                         => ([:stadium], [:scarf], :store)
  :rout or :called_off or :full_time => ([:stadium], [:scarf], :station)
  :sale                              => ([:store], [:bag], none)
  :flea_market                       => ([:park], [:bag], none)
  :fire_alarm                        => ([:offices], [:running], :park)
  :meeting_rush                      => ([:offices], [:running], :buses)
  :coach_canceled                    => ([:buses], [:suitcase], :station)
  :coach_delayed                     => ([:buses], [:suitcase], :store)
  :swan_loose                        => ([:park], [:running], :store)
  :running_club                      => ([:park], [:running], :stadium)
}

test "each happening sends its own clues down its own stairways, and no others" {
  what = each(Happening.all)
  (places, clues, to) = traces(what)
  people = [1, 2, 3, 4].flat_map(seed => passersby_during(what, seed))
  marked = people.filter(person => not person.clues.is_empty())
  expect Set.of(marked.map(person => person.from)) == Set.of(places)
  expect Set.of(marked.flat_map(person => person.clues)) == Set.of(clues)
  expect marked.all(person => begins <= person.set_off < ends and person.to == (to else person.to))
}

test "everyone takes the walk on their stairway's sign, and at most a minute more" {
  (place, walk) =
    each((Place.station, 1), (:store, 2), (:offices, 4), (:stadium, 6), (:park, 2), (:buses, 3))
  people = passersby_during(:late_train).filter(person => person.from == place)
  expect place.walk_minutes == walk and not people.is_empty()
  expect people.all(person => 0 <= person.arrival - person.set_off - walk * minute <= minute)
}

test "nobody is seen before they arrive, and they come in order" {
  var rng = random.new(1)
  crowd = Crowd.new(Town {}, edit rng)
  person = crowd.arrivals(begins, ends)[0]
  expect not crowd.arrivals(0, person.arrival - 1).has(person)
  expect crowd.arrivals(person.arrival - 1, person.arrival).has(person)
  expect crowd.arrivals(0, ends).map(other => other.arrival).is_sorted()
}

test "in a rush, about nine people set off within four minutes" (seed: Int) {
  rush = each(rushes.Rush.all)
  people = with_clue(passersby_during(each(rush.news, rush.lookalike), seed), rush.clue)
  expect 8 <= people.size <= 10
  expect people.all(person => begins <= person.set_off < at(19, 4))
}

test "people in a rush have umbrellas as anyone would" {
  rush = each(rushes.Rush.all)
  (weather, umbrella) = each((Happening.rain, Clue.wet_umbrella), (:clouds, :rolled_umbrella))
  town = Town {
    events: [weather, rush.news].map(what => Event { what, from: begins, until: ends }),
  }

  var rng = random.new(1), people = List<Passerby>()
  for _ in 0..40 {
    people += with_clue(Crowd.new(town, edit rng).arrivals(0, ends), rush.clue)
  }

  expect 72 <= 100 * with_clue(people, umbrella).size / people.size <= 88
}
