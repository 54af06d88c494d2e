// Watching beats guessing, which is rule 7 in NOTES.md. slow/rule_7.sh tries it on more weeks.
import ../helpers { goodwill_for_everyone }
import ../news { Headline }
import ../regulars
import ./players { Strategy, goodwill_after_a_week, blind_strategies }

fn weeks_with_every_regular(strategy: Strategy, week_count: Int, first_seed: Int = 400) -> Int {
  List
    .filled_by(week_count, index => goodwill_after_a_week(strategy, first_seed + index))
    .count(goodwill => regulars.won_by(goodwill).size == 8)
}

fn goodwill_of_many_weeks(strategy: Strategy) -> Int {
  List.filled_by(20, index => goodwill_after_a_week(strategy, 300 + index)).sum()
}

test "a careful watcher wins every regular" {
  expect regulars.won_by(goodwill_after_a_week(:watcher, each(0..8))).size == 8
}

test "over many weeks, the watcher wins every regular in at least 19 of 20" {
  set_time_limit(120s)
  expect weeks_with_every_regular(:watcher, 100) >= 95
}

test "a reader of the tally wins every regular in under half of weeks, gambling on rushes or not" {
  set_time_limit(120s)
  expect weeks_with_every_regular(each(Strategy.tally_reader, :tally_gambler), 30) < 15
}

test "the planner, who gambles only while behind, wins every regular in under half of weeks" {
  set_time_limit(120s)
  expect weeks_with_every_regular(:tally_planner(each(110, 115)), 100, first_seed: 0) < 50
}

// Their aim moves with whatever the last regular needs. The first never gambles, and the last
// always.
test "the planner wins every regular in under half of weeks, however much they gamble" {
  set_time_limit(120s)
  aim = goodwill_for_everyone + each(-1000, 0, 5, 1000)
  expect weeks_with_every_regular(:tally_planner(aim), 100) < 50
}

test "the tally gives away most of the rain, trains, game and sales" {
  set_time_limit(120s)
  expect goodwill_of_many_weeks(:tally_reader) >= 90 * 20
}

test "posting everything wins nobody" {
  strategy = Strategy.guesser(Headline.all, each(4, 20, 60))
  expect goodwill_after_a_week(strategy, each(0..3)) < 0
}

// These two are usually true, so they're the cheapest to guess, and a guess is sometimes lucky.
test "the safest guesses win two regulars at most" {
  strategy = Strategy.guesser([:dry_again, :trains_moving], each(10, 30, 60))
  expect regulars.won_by(goodwill_after_a_week(strategy, each(0..6))).size <= 2
}

// A shower or a stoppage lasts 20 to 35 minutes, so after a rest of 34 its end is usually news.
test "probing with verdicts wins nobody, with a rest of 34 minutes" {
  expect goodwill_after_a_week(:prober(34), each(200..208)) < 0
}

test "probing with verdicts wins nobody, with rests from 4 to 40 minutes" {
  expect goodwill_after_a_week(:prober(each(4, 20, 30, 40)), each(200..203)) < 0
}

test "no player who never looks averages a fifth of a watcher's goodwill" {
  set_time_limit(120s)
  watched = goodwill_of_many_weeks(:watcher)
  for strategy in blind_strategies() { expect 5 * goodwill_of_many_weeks(strategy) < watched }
}

// README.md reports this player's results, so the test fails if they get better or worse.
test "posting at 19:05 and 20:35 averages 8 or 9 goodwill" {
  expect 6 * 20 <= goodwill_of_many_weeks(:timekeeper(7)) <= 10 * 20
}
