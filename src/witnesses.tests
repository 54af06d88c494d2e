// Every piece of news sends enough people down, soon enough, for a watcher to earn by posting it.
import random
import ./board { Board }
import ./crowd { Crowd, Passerby }
import ./floor
import ./helpers { busy_town, run_to_closing, run_until }
import ./hours
import ./news { Headline }
import ./rushes { Rush }
import ./town { Town }
import ./week { Day, Week }

fn is_evidence(person: Passerby, headline: Headline) -> Bool {
  match headline {
    :raining => person.clues.has(:wet_umbrella) and person.from is not :park
    :dry_again => person.from.is_outdoors and not person.clues.has(:wet_umbrella)
    :trains_stopped => person.from is :station and person.clues.has(:running)
    :trains_moving => (person.from is :station and person.clues.has(:suitcase))
      or (person.from is :buses and person.clues.has(:running))
    :game_ended_early => person.from is :stadium and person.clues.has(:scarf)
    :sale_on => person.from is :store and person.clues.has(:bag)
    :fire_alarm => (person.from, person.to) == (:offices, :park) and person.clues.has(:running)
    :coach_canceled =>
      (person.from, person.to) == (:buses, :station) and person.clues.has(:suitcase)
    :swan_loose => (person.from, person.to) == (:park, :store) and person.clues.has(:running)
  }
}

// One wet umbrella from beyond the Park settles it, but other news takes three witnesses, since a
// dry passerby may just have no umbrella, and a runner may just be late.
fn expect_word_in_time(town: Town, people: [Passerby]) {
  for item in news.all_in(town) {
    witnesses =
      people.filter(person => person.set_off >= item.broke and is_evidence(person, item.headline))
    needed = if item.headline is :raining { 1 } else { 3 }
    decisive = witnesses.get(needed - 1) else panic("only {witnesses.size} brought word of {item}")
    var board = Board.new(town)

    // A rush's news isn't sure until its people have crossed the floor.
    is_rush = Rush.all.any(rush => rush.headline == item.headline)
    board.post(item.headline, decisive.arrival + if is_rush { floor.longest_crossing } else { 0 })
    expect board.goodwill(hours.closing) > 0
  }
}

test "each piece of news reaches the concourse while it would still pay to post it" {
  var rng = random.new(each(0..60))
  town = busy_town(edit rng)
  expect_word_in_time(town, Crowd.new(town, edit rng).arrivals(0, hours.closing - 1))
}

// Searches found some thin weeks. A shower sends just two wet umbrellas from beyond the Park in
// time in 3685 and 8066, and just one in 105484. In 64066 and 340734 a shower ends shortly before
// closing. 11957 and 332132 have showers that are thin but for a rush or a regular.
test "all the news of a real week reaches the concourse in time, even in the thinnest weeks" {
  var week = Week.new(each(0, 1, 3685, 8066, 11957, 64066, 105484, 332132, 340734))
  for _ in Day.all {
    week.open_tomorrow()
    run_until(edit week.evening, hours.closing - 1)
    people = week.evening.passersby(0)
    expect_word_in_time(run_to_closing(edit week.evening), people)
  }
}
