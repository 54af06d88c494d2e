// The careful watcher, who reads the clues as the guide says to, and sees only what the screen
// could show. The readers of the tally borrow their reasoning.
import ../crowd { Clue, Passerby }
import ../evening { Evening }
import ../floor
import ../hours { Tick, at, minute }
import ../news { Headline }
import ../places { Place }
import ../rushes { Rush }
import ../schedule

pub fn watch(edit evening: Evening, edit beliefs: Set<Headline>) {
  recent = evening.passersby(evening.now - 3 * minute)
  is_exodus = if is_snack_time(evening.now) {
    count_avoiding(evening, :scarf, :stadium, :store) >= 5
  } else {
    count_with(recent, :scarf, :stadium) >= 5
  }

  act_on((clue, from) => count_with(recent, clue, from), is_exodus, edit evening, edit beliefs)
  for rush in Rush.all {
    if count_avoiding(evening, rush.clue, rush.from, rushes.destination(rush, false)) >= 2 {
      post_once_an_hour(edit evening, rush.headline)
    }
  }
}

// Posts whatever has changed, apart from rushes. `count` says how often a clue has come down a
// stairway in about the last three minutes, and `beliefs` are the stories that seem to be going on.
pub fn act_on(
  count: fn(Clue, Place) -> Int,
  is_exodus: Bool,
  edit evening: Evening,
  edit beliefs: Set<Headline>,
) {
  is_wet = count(:wet_umbrella, :buses) + count(:wet_umbrella, :offices) > 0
  is_clearing = count(:rolled_umbrella, :park) + count(:rolled_umbrella, :buses) > 0
  has_luggage = count(:suitcase, :station) > 0
  is_detour = count(:running, :station) >= 3
  is_early_exodus = is_exodus and evening.now < schedule.full_time
  has_bags = count(:bag, :store) > 0

  var posts = List<Headline>()
  if is_wet and not is_clearing and beliefs.add(:raining) { posts.push(:raining) }
  if is_clearing and not is_wet and beliefs.swap_remove(:raining) { posts.push(:dry_again) }
  if is_detour and not has_luggage and beliefs.add(:trains_stopped) { posts.push(:trains_stopped) }
  if has_luggage and beliefs.swap_remove(:trains_stopped) { posts.push(:trains_moving) }
  if is_early_exodus and beliefs.add(:game_ended_early) { posts.push(:game_ended_early) }
  if has_bags and beliefs.add(:sale_on) { posts.push(:sale_on) }
  if not has_bags { _ = beliefs.swap_remove(:sale_on) }
  for headline in posts { evening.post(headline) }
}

fn count_with(people: [Passerby], clue: Clue, from: Place) -> Int {
  people.count(person => person.from == from and person.clues.has(clue))
}

fn count_avoiding(evening: Evening, clue: Clue, from: Place, place: Place) -> Int {
  evening.passersby(evening.now - floor.longest_crossing).count(person => {
    person.clues.has(clue) and person.from == from and is_seen_to_avoid(person, place, evening.now)
  })
}

// The floor shows that someone isn't going to a place once they're walking away from its stairway,
// or have left by another.
fn is_seen_to_avoid(person: Passerby, place: Place, now: Tick) -> Bool {
  here = floor.spot(person, now) else return person.to != place
  (here.column - person.from.column) * (here.column - place.column) > 0
}

// When the fans who left at half-time may be among those of the last three minutes.
pub fn is_snack_time(now: Tick) -> Bool { at(19, 26) <= now < at(19, 42) }

pub fn post_once_an_hour(edit evening: Evening, headline: Headline) {
  since = evening.now - evening.now % hours.hour
  if not evening.notices().any(notice => notice.headline == headline and notice.posted >= since) {
    evening.post(headline)
  }
}

test "the watcher can't tell where a fan is going until they're past the Store's stairs" {
  fan = Passerby { from: :stadium, to: :station, set_off: 0, arrival: 0, clues: [:scarf] }
  for now in 0..floor.longest_crossing {
    is_past = (floor.spot(fan, now)?.column else 0) < Place.store.column
    expect is_seen_to_avoid(fan, :store, now) == is_past
    expect not is_seen_to_avoid(Passerby { ..fan, to: :store }, :store, now)
  }
}
