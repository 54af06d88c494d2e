// Plays whole weeks with simple players, to see that watching is what wins.
import ./balance/planner { plan }
import ./balance/tally { gamble, read_tally }
import ./balance/watcher { watch }
import ./evening { Evening }
import ./helpers { goodwill_for_everyone, play_until }
import ./hours { at, minute }
import ./news { Headline }
import ./regulars
import ./rushes { Rush }
import ./week { Day, Week }

type Player =
  // Reads the clues as the guide says to, and sees only what the screen could show.
  | watcher
  // Reasons in the same way, but from the tally and the clock alone, and so leaves rushes alone.
  | tally_reader
  // Reads the tally too, and takes every rush for news.
  | tally_gambler
  // Reads the tally more closely, every half minute, and takes a rush for news only while on course
  // for less than that much goodwill.
  | tally_planner(Int)
  // Posts each of these headlines at that interval in minutes, without looking.
  | guesser(List<Headline>, Int)
  // Never looks either, but learns from verdicts. After a wrong one, rests for that many minutes.
  | prober(Int)
  // Posts "Dry again" and "Trains moving" at 19:05 and 20:35, when a shower or a stoppage has
  // usually just ended. Tries again that many minutes after a wrong verdict comes back.
  | timekeeper(Int)
  // Plays as the best timekeeper does, and also posts the headlines of the rushes at that many
  // minutes past each hour.
  | rush_guesser(Int)

fn goodwill_after_a_week(player: Player, seed: Int) -> Int {
  period = if player is :tally_planner(_) { minute / 2 } else { minute }
  var week = Week.new(seed)
  for day in Day.all {
    week.open_tomorrow()
    var beliefs = Set<Headline>()
    play_until(edit week.evening, hours.closing, period, (edit evening) => {
      match player {
        :watcher => watch(edit evening, edit beliefs)
        :tally_reader => read_tally(edit evening, edit beliefs)
        :tally_gambler => gamble(edit evening, edit beliefs)
        :tally_planner(aim) => plan(edit evening, day, aim)
        :guesser(headlines, interval) => if evening.now % (interval * minute) == 0 {
          for headline in headlines { evening.post(headline) }
        }
        :prober(rest) => {
          probe(edit evening, :dry_again, :raining, rest)
          probe(edit evening, :trains_moving, :trains_stopped, rest)
        }
        :timekeeper(rest) => keep_time(edit evening, rest)
        :rush_guesser(minutes) => {
          keep_time(edit evening, 3)
          if evening.now % hours.hour == minutes * minute {
            for rush in Rush.all { evening.post(rush.headline) }
          }
        }
      }
    })
  }

  week.evening.goodwill()
}

// Posting what's usually so works as an alarm for its opposite, at a cost of 1 each time.
fn probe(edit evening: Evening, usual: Headline, opposite: Headline, rest: Int) {
  if evening.notices().last_where(notice => notice.headline == usual) is some(last) {
    if evening.now < last.checked { return }
    if last.verdict is :wrong {
      if evening.now == last.checked { evening.post(opposite) }
      if evening.now < last.posted + rest * minute { return }
    }
  }

  evening.post(usual)
}

fn keep_time(edit evening: Evening, rest: Int) {
  for headline in [Headline.dry_again, :trains_moving] {
    is_retry = evening.notices().last_where(notice => notice.headline == headline) is some(last)
      and last.verdict is :wrong
      and evening.now == last.checked + rest * minute
    if is_retry or [at(19, 5), at(20, 35)].has(evening.now) { evening.post(headline) }
  }
}

// These are the ones in README.md.
fn blind_players() -> List<Player> {
  [0, 3, 7].map(rest => Player.timekeeper(rest))
    + [15, 25, 35].map(minutes => Player.rush_guesser(minutes))
    + [10, 30, 60].map(interval => Player.guesser([:dry_again, :trains_moving], interval))
    + [4, 20, 30, 34, 40].map(rest => Player.prober(rest))
    + [4, 20, 60].map(interval => Player.guesser(Headline.all, interval))
}

test "a careful watcher wins every regular" {
  expect regulars.won_by(goodwill_after_a_week(:watcher, each(0..8))).size == 8
}

fn weeks_with_every_regular(player: Player, week_count: Int, first_seed: Int = 400) -> Int {
  List
    .filled_by(week_count, index => goodwill_after_a_week(player, first_seed + index))
    .count(goodwill => regulars.won_by(goodwill).size == 8)
}

test "over many weeks, the watcher wins every regular in at least 19 of 20" {
  set_time_limit(120s)
  expect weeks_with_every_regular(:watcher, 100) >= 95
}

test "a reader of the tally wins every regular in under half of weeks, gambling on rushes or not" {
  set_time_limit(120s)
  expect weeks_with_every_regular(each(Player.tally_reader, :tally_gambler), 30) < 15
}

test "the planner, who gambles only while behind, wins every regular in under half of weeks" {
  set_time_limit(120s)
  expect weeks_with_every_regular(:tally_planner(each(110, 115)), 100, first_seed: 0) < 50
}

// Their aim moves with whatever the last regular needs. The first never gambles, and the last
// always.
test "the planner wins every regular in under half of weeks, however much they gamble" {
  set_time_limit(120s)
  aim = goodwill_for_everyone + each(-1000, 0, 5, 1000)
  expect weeks_with_every_regular(:tally_planner(aim), 100) < 50
}

test "the tally gives away most of the rain, trains, game and sales" {
  set_time_limit(120s)
  expect goodwill_of_many_weeks(:tally_reader) >= 90 * 20
}

test "posting everything wins nobody" {
  player = Player.guesser(Headline.all, each(4, 20, 60))
  expect goodwill_after_a_week(player, each(0..3)) < 0
}

// These two are usually true, so they're the cheapest to guess, and a guess is sometimes lucky.
test "the safest guesses win two regulars at most" {
  player = Player.guesser([:dry_again, :trains_moving], each(10, 30, 60))
  expect regulars.won_by(goodwill_after_a_week(player, each(0..6))).size <= 2
}

// A shower or a stoppage lasts 20 to 35 minutes, so after a rest of 34 its end is usually news.
test "probing with verdicts wins nobody, with a rest of 34 minutes" {
  expect goodwill_after_a_week(:prober(34), each(200..208)) < 0
}

test "probing with verdicts wins nobody, with rests from 4 to 40 minutes" {
  expect goodwill_after_a_week(:prober(each(4, 20, 30, 40)), each(200..203)) < 0
}

fn goodwill_of_many_weeks(player: Player) -> Int {
  List.filled_by(20, index => goodwill_after_a_week(player, 300 + index)).sum()
}

test "no player who never looks averages a fifth of a watcher's goodwill" {
  set_time_limit(120s)
  watched = goodwill_of_many_weeks(:watcher)
  for player in blind_players() { expect 5 * goodwill_of_many_weeks(player) < watched }
}

// README.md reports this player's results, so the test fails if they get better or worse.
test "posting at 19:05 and 20:35 averages 8 or 9 goodwill" {
  expect 6 * 20 <= goodwill_of_many_weeks(:timekeeper(7)) <= 10 * 20
}
