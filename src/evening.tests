import ./helpers { run_until }
import ./hours { at }
import ./town { Event }

// A sale to win a first regular with, and then plenty for her to see in the park.
const sale_then_park = Town {
  events: [
    Event { what: :fountain_show, from: at(18, 0), until: at(18, 12) },
    Event { what: :sale, from: at(18, 30), until: at(18, 50) },
    Event { what: :flea_market, from: at(19, 0), until: at(19, 12) },
    Event { what: :stoppage, from: at(19, 10), until: at(19, 40) },
    Event { what: :rain, from: at(20, 0), until: at(20, 30) },
  ],
}

// The evening at closing, after those notices, which are in order of time.
fn played(posts: [(Headline, Tick)]) -> Evening {
  var rng = random.new(1)
  var evening = Evening.new(sale_then_park, edit rng)
  for (headline, time) in posts {
    run_until(edit evening, time)
    evening.post(headline)
  }

  run_until(edit evening, hours.closing)
  evening
}

fn topics(evening: Evening) -> List<(Regular, Text)> {
  evening.remarks().map(heard => (heard.remark.by, copy heard.remark.about.name))
}

test "strangers say nothing" { expect topics(played([])).is_empty() }

test "a regular speaks of her own haunt, from when she's won" {
  expect topics(played([(:sale_on, at(18, 33))])) == [(:ito, "flea_market"), (:ito, "rain")]
}

test "a regular who is lost says no more, but what she said stays said" {
  evening = played([(:sale_on, at(18, 33)), (:sale_on, at(19, 30))])
  expect topics(evening) == [(:ito, "flea_market")]
}

test "a regular who is won back speaks again" {
  evening = played([(:sale_on, at(18, 33)), (:raining, at(18, 40)), (:trains_stopped, at(19, 14))])

  expect topics(evening) == [(:ito, "rain")]
}

test "each regular is won at their own goodwill, and not a point before" {
  needs = [3, 8, 15, 24, 35, 48, 63, 115]
  index = each(0..8)
  count = each(index, index + 1)
  goodwill = needs[index] - if count == index { 1 } else { 0 }
  var rng = random.new(1)
  evening = Evening.new(Town {}, edit rng, goodwill)
  won = Regular.all.filter(customer => evening.is_regular(customer, evening.now))
  expect won == Regular.all[..count] and won == regulars.won_by(goodwill)
}

test "at closing the clock stops, and nothing more can be posted" {
  var evening = played([])
  evening.tick()
  evening.post(:dry_again)
  expect evening.now == hours.closing and evening.notices().is_empty()
}
