import ./rushes { Rush }

fn town_for(seed: Int) -> Town {
  var rng = random.new(seed)
  plan(edit rng, 6)
}

fn all_of(town: Town, what: Happening) -> List<Event> {
  town.events.filter(event => event.what == what)
}

test "a seed always gives the same evening, and another seed a different one" {
  expect town_for(1) == town_for(1) and town_for(1) != town_for(2)
}

test "every evening has four stories, all within opening hours" (seed: Int) {
  stories = town_for(seed).events.filter(event => event.what is :rain | :stoppage | :sale)
  expect stories.size == 4
  expect stories.all(story => hours.opening < story.from < story.until < hours.closing)
}

test "the town never contradicts itself" (seed: Int) {
  var rng = random.stream(seed, 1)
  town = rushes.add_to(town_for(seed), Rush.all, edit rng)
  for time in start..hours.closing {
    now = town.events.filter(event => event.is_on(time)).map(event => event.what)
    expect Set.of(now).size == now.size
    if now.has(:stoppage) {
      expect not now.any(
        what => what is :train | :late_train | :first_train | :fans_arrive | :recall
      )
    }

    expect not Rush.all.any(rush => now.has(rush.news) and now.has(rush.lookalike))
    if now.has(:rain) { expect not now.has(:clouds) and not now.has(:clearing) }
    if now.has(:clearing) { expect town.has_begun(:rain, time) }
    if now.has(:first_train) or now.has(:recall) { expect town.has_begun(:stoppage, time) }
    if now.has(:half_time) or now.has(:rout) {
      expect not town.has_begun(:called_off, time) and not town.has_begun(:full_time, time)
    }
  }
}

test "the game ends once, either early or at full time" (seed: Int) {
  ends = town_for(seed).events.filter(event => event.what is :called_off | :full_time)
  expect ends.size == 1
  if ends[0].what is :called_off {
    expect kick_off < ends[0].from < full_time
  } else {
    expect ends[0].from == full_time
  }
}

test "games often end early, and often don't" {
  var early = 0
  for seed in 0..200 { early += all_of(town_for(seed), :called_off).size }
  expect 80 <= early <= 140
}

test "red herrings are added to the same news" (seed: Int) {
  var rng = random.new(seed)
  plain = plan(edit rng, 0)
  tricky = town_for(seed)
  expect tricky.events.size == plain.events.size + 6
  expect plain.events.all(event => tricky.events.has(event))
}

test "a train that's due before a stoppage begins still comes in" {
  town = Town {
    events: trains([Event { what: :stoppage, from: at(18, 7) - 1, until: at(18, 30) }]),
  }

  expect town.is_on(:train, at(18, 5)) and town.is_on(:fans_arrive, at(18, 5))
}

// The player knows these times, so a crowd that doesn't come is a clue too. Each fixture is paired
// with what can stop it.
fn fixtures() -> List<(Event, Happening)> {
  var all: List<(Event, Happening)> = [
    (lasting(:half_time, at(19, 20), 12), :called_off),
    (lasting(:full_time, at(20, 25), 22), :called_off),
  ]

  for due in at(17, 45)..at(21, 0) by 10 * minute {
    all.push((lasting(:train, due, 2), :stoppage))
    if due <= at(18, 15) { all.push((lasting(:fans_arrive, due, 4), :stoppage)) }
  }

  all
}

test "what's due goes ahead, until something that has already happened stops it" (seed: Int) {
  town = town_for(seed)
  for (fixture, obstacle) in fixtures() {
    // Trains start again, but a game that's called off stays off.
    obstacles =
      all_of(town, obstacle).filter(event => obstacle is :called_off or fixture.from < event.until)
    for time in fixture.from..fixture.until {
      expect town.is_on(fixture.what, time) == obstacles.all(event => time < event.from)
    }
  }
}
