import random
import ./helpers { busy_town }
import ./hours { at }
import ./town { Event }

const eventful = Town {
  events: [
    Event { what: :rain, from: at(18, 10), until: at(18, 50) },
    Event { what: :stoppage, from: at(18, 20), until: at(18, 45) },
    Event { what: :called_off, from: at(19, 0), until: at(19, 22) },
    Event { what: :rain, from: at(19, 40), until: at(20, 0) },
    Event { what: :sale, from: at(20, 0), until: at(20, 30) },
    Event { what: :fire_alarm, from: at(19, 10), until: at(19, 40) },
    Event { what: :coach_canceled, from: at(18, 20), until: at(18, 50) },
    Event { what: :swan_loose, from: at(20, 25), until: at(20, 55) },
  ],
}

fn verdicts(posts: [(Headline, Tick)], town: Town = eventful) -> List<Verdict> {
  var board = Board.new(town)
  for (headline, time) in posts { board.post(headline, time) }
  board.notices.map(notice => notice.verdict)
}

fn verdict(headline: Headline, time: Tick) -> Verdict { verdicts([(headline, time)])[0] }

test "each headline is wrong just before its news, and a scoop just after" {
  news: List<(Headline, Tick)> = [
    (:raining, at(18, 10)),
    (:dry_again, at(18, 50)),
    (:trains_stopped, at(18, 20)),
    (:trains_moving, at(18, 45)),
    (:game_ended_early, at(19, 0)),
    (:sale_on, at(20, 0)),
    (:fire_alarm, at(19, 10)),
    (:coach_canceled, at(18, 20)),
    (:swan_loose, at(20, 25)),
  ]

  for (headline, time) in news {
    expect verdict(headline, time - 1) is :wrong and verdict(headline, time) is :scoop
  }
}

test "the reward falls with time, which is counted from the end of the walk" {
  expect verdict(:raining, at(18, 17)) is :scoop and verdict(:raining, at(18, 17) + 1) is :early
  expect verdict(:raining, at(18, 22)) is :early and verdict(:raining, at(18, 22) + 1) is :in_time
  expect verdict(:raining, at(18, 32)) is :in_time and verdict(:raining, at(18, 32) + 1) is :late
  expect verdict(:game_ended_early, at(19, 11)) is :scoop
}

test "each headline allows for its own walk, and then pays 3, 2, 1 and nothing" {
  (headline, broke, walk) = each(
    (Headline.raining, at(18, 10), 2),
    (Headline.dry_again, at(18, 50), 2),
    (Headline.trains_stopped, at(18, 20), 1),
    (Headline.trains_moving, at(18, 45), 1),
    (Headline.game_ended_early, at(19, 0), 6),
    (Headline.sale_on, at(20, 0), 2),
    (Headline.fire_alarm, at(19, 10), 4),
    (Headline.coach_canceled, at(18, 20), 3),
    (Headline.swan_loose, at(20, 25), 2),
  )

  for (minutes, goodwill) in [(5, 3), (10, 2), (20, 1)] {
    deadline = broke + (walk + minutes) * minute
    expect verdict(headline, deadline).base_pay == goodwill
    expect verdict(headline, deadline + 1).base_pay == goodwill - 1
  }
}

test "a change upstairs while a notice is being checked doesn't change its verdict" {
  expect verdict(:raining, at(20, 0) - 1) is :in_time
  expect verdict(:raining, at(20, 0)) is :wrong
  expect verdict(:raining, at(19, 39)) is :wrong
}

test "the same news pays once, but a second shower is new" {
  posts = [at(18, 12), at(18, 16), at(19, 42), at(19, 46)].map(time => (Headline.raining, time))
  expect verdicts(posts) == [:scoop, :repeated, :scoop, :repeated]
}

test "posting the opposite in between doesn't make old news new" {
  expect verdicts([(:raining, at(18, 11)), (:dry_again, at(18, 12)), (:raining, at(18, 16))])
    == [:scoop, :wrong, :repeated]
}

test "showers that overlap or touch are one piece of news, in any order" {
  second = Event { what: :rain, from: each(at(18, 15), at(18, 20)), until: at(18, 40) }
  town = Town { events: [second, Event { what: :rain, from: at(18, 10), until: at(18, 20) }] }
  expect verdicts([(:raining, at(18, 12)), (:raining, at(18, 21))], town) == [:scoop, :repeated]
}

test "jumping the gun doesn't spoil the real news" {
  expect verdicts([(:raining, at(18, 8)), (:raining, at(18, 12))]) == [:wrong, :scoop]
}

test "what has been so all evening isn't news" {
  expect verdict(:dry_again, hours.opening) is :not_news
  expect verdicts([(:trains_moving, at(20, 0))], Town {}) == [:not_news]
}

test "a game that reaches full time didn't end early" {
  town = Town { events: [Event { what: :full_time, from: at(20, 25), until: at(20, 47) }] }
  expect verdicts([(:game_ended_early, at(20, 32))], town) == [:wrong]
}

test "a headline can't be posted again while it's being checked" {
  expect verdicts([(:sale_on, at(18, 0)), (:sale_on, at(18, 4) - 1)]) == [:wrong]
}

test "goodwill counts a verdict once it's back, and all are back by closing" {
  var board = Board.new(eventful)
  board.post(:raining, at(18, 12))
  board.post(:sale_on, hours.closing - 1)
  times = [at(18, 16) - 1, at(18, 16), hours.closing - 1, hours.closing]
  expect times.map(time => board.goodwill(time)) == [0, 3, 3, 1]
}

// What that notice comes to, if it's the evening's only one.
fn amount(town: Town, headline: Headline, time: Tick, has_late_edition: Bool = true) -> Int {
  var board = Board.new(town, has_late_edition)
  board.post(headline, time)
  board.goodwill(hours.closing)
}

fn rain_from(from: Tick) -> Town {
  Town { events: [Event { what: :rain, from, until: from + 35 * minute }] }
}

test "the late edition pays 4, 3, 2 and nothing, from its first tick" {
  town = rain_from(at(20, 0))
  expect amount(town, :raining, at(20, 0)) == 4
  for (deadline, before, after) in [(at(20, 7), 4, 3), (at(20, 12), 3, 2), (at(20, 22), 2, 0)] {
    expect amount(town, :raining, deadline) == before
    expect amount(town, :raining, deadline + 1) == after
  }
}

test "the late edition charges the same for a wrong notice, a repeat, and what isn't news" {
  var board = Board.new(eventful, has_late_edition: true)
  for headline in [Headline.sale_on, :raining, :trains_moving] { board.post(headline, at(20, 1)) }
  board.post(:sale_on, at(20, 5))
  expect board.notices.map(notice => notice.pay) == [4, -2, 0, -1]
  expect amount(Town {}, :dry_again, at(20, 1)) == -1
}

test "a notice from before 20:00 gets no extra, though its verdict comes back after" {
  expect amount(rain_from(at(19, 57)), :raining, at(20, 0) - 1) == 3
}

test "news from before 20:00 gets the extra only where waiting for it gains nothing" {
  times = [at(20, 0), at(20, 4), at(20, 4) + 1, at(20, 9) + 1, at(20, 19), at(20, 19) + 1]
  expect times.map(time => amount(rain_from(at(19, 57)), :raining, time)) == [3, 3, 3, 2, 2, 0]
  expect amount(rain_from(at(20, 0) - 1), :raining, at(20, 0)) == 3
  expect amount(rain_from(at(19, 45)), :raining, at(20, 0)) == 1

  // This stops being a scoop just as the late edition begins.
  expect amount(rain_from(at(19, 53) - 1), :raining, at(20, 0)) == 3
}

test "a second shower gets the extra, though the first was still going just before 20:00" {
  first = Event { what: :rain, from: at(19, 45), until: at(20, 1) }
  town = Town { events: rain_from(at(20, 3)).events + [first] }
  expect amount(town, :raining, at(20, 5)) == 4
}

test "the late edition adds 1 to whatever earns, unless posting sooner paid less" (seed: Int) {
  var rng = random.new(seed)
  town = busy_town(edit rng)
  for headline in Headline.all {
    var sooner: Int? = none
    for time in at(19, 30)..hours.closing {
      var expected = amount(town, headline, time, has_late_edition: false)
      if time >= at(20, 0) and expected > 0 { expected += 1 }
      if not headline.is_true(town, time) {
        sooner = none
      } else {
        if sooner is some(paid) { expected = min(expected, paid) }
        sooner = expected
      }

      expect amount(town, headline, time) == expected
    }
  }
}
