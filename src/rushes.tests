import ./hours { at }
import ./schedule

// A seed's town before any rushes are added, and after.
fn towns_for(seed: Int) -> (Town, Town) {
  var town_rng = random.new(seed), rush_rng = random.stream(seed, 1)
  without = schedule.plan(edit town_rng, 6)
  (without, add_to(without, Rush.all, edit rush_rng))
}

fn rushes_of(town: Town, rush: Rush) -> List<Event> {
  town.events.filter(event => event.what == rush.news or event.what == rush.lookalike)
}

test "each kind of rush starts from 5 to 25 past each hour, on top of all else" (seed: Int) {
  (without, town) = towns_for(seed)
  expect town.events.filter(event => caused_by(event.what) is none) == without.events
  events = rushes_of(town, each(Rush.all))
  expect events.size == 3
  for index, event in events {
    expect at(18 + index, 5) <= event.from <= at(18 + index, 25)
    expect event.until == event.from + 30 * minute
  }
}

test "two rushes in five are news, whatever the others were" {
  var evenings = List<List<Bool>>()
  for seed in 0..2000 {
    (_, town) = towns_for(seed)
    evenings.push(Rush.all.flat_map(rush => {
      rushes_of(town, rush).map(event => event.what == rush.news)
    }))
  }

  for index in 0..9 {
    news = evenings.filter(is_news => is_news[index])
    expect 36 <= 100 * news.size / evenings.size < 44
    for other in 0..index {
      expect 34 <= 100 * news.count(is_news => is_news[other]) / news.size < 46
    }
  }
}
