// Plays whole weeks with simple players, to see that watching is what wins.
import ./counter
import ./crowd { Clue, Passerby }
import ./evening { Evening }
import ./figures
import ./floor
import ./helpers { goodwill_for_everyone, picture, play_until }
import ./hours { Tick, at, minute }
import ./news { Headline }
import ./places { Place }
import ./regulars
import ./rushes { Rush }
import ./schedule
import ./week { Day, Week }

type Player =
  // Reads the clues as the guide says to, and sees only what the screen could show.
  | watcher
  // Reasons in the same way, but from the tally and the clock alone, and so leaves rushes alone.
  | tally_reader
  // Reads the tally too, and takes every rush for news.
  | tally_gambler
  // Reads the tally more closely, every half minute, and takes a rush for news only while on course
  // for less than that much goodwill.
  | tally_planner(Int)
  // Posts each of these headlines at that interval in minutes, without looking.
  | guesser(List<Headline>, Int)
  // Never looks either, but learns from verdicts. After a wrong one, rests for that many minutes.
  | prober(Int)
  // Posts "Dry again" and "Trains moving" at 19:05 and 20:35, when a shower or a stoppage has
  // usually just ended. Tries again that many minutes after a wrong verdict comes back.
  | timekeeper(Int)
  // Plays as the best timekeeper does, and also posts the headlines of the rushes at that many
  // minutes past each hour.
  | rush_guesser(Int)

fn goodwill_after_a_week(player: Player, seed: Int) -> Int {
  period = if player is :tally_planner(_) { minute / 2 } else { minute }
  var week = Week.new(seed)
  for day in Day.all {
    week.open_tomorrow()
    var beliefs = Set<Headline>()
    play_until(edit week.evening, hours.closing, period, (edit evening) => {
      match player {
        :watcher => watch(edit evening, edit beliefs)
        :tally_reader => read_tally(edit evening, edit beliefs)
        :tally_gambler => gamble(edit evening, edit beliefs)
        :tally_planner(aim) => plan(edit evening, day, aim)
        :guesser(headlines, interval) => if evening.now % (interval * minute) == 0 {
          for headline in headlines { evening.post(headline) }
        }
        :prober(rest) => {
          probe(edit evening, :dry_again, :raining, rest)
          probe(edit evening, :trains_moving, :trains_stopped, rest)
        }
        :timekeeper(rest) => keep_time(edit evening, rest)
        :rush_guesser(minutes) => {
          keep_time(edit evening, 3)
          if evening.now % hours.hour == minutes * minute {
            for rush in Rush.all { evening.post(rush.headline) }
          }
        }
      }
    })
  }

  week.evening.goodwill()
}

// The floor shows that someone isn't going to a place once they're walking away from its stairway,
// or have left by another.
fn is_seen_to_avoid(person: Passerby, place: Place, now: Tick) -> Bool {
  here = floor.spot(person, now) else return person.to != place
  (here.column - person.from.column) * (here.column - place.column) > 0
}

fn count_with(people: [Passerby], clue: Clue, from: Place) -> Int {
  people.count(person => person.from == from and person.clues.has(clue))
}

fn count_avoiding(evening: Evening, clue: Clue, from: Place, place: Place) -> Int {
  evening.passersby(evening.now - floor.longest_crossing).count(person => {
    person.clues.has(clue) and person.from == from and is_seen_to_avoid(person, place, evening.now)
  })
}

// When the fans who left at half-time may be among those of the last three minutes.
fn is_snack_time(now: Tick) -> Bool { at(19, 26) <= now < at(19, 42) }

fn watch(edit evening: Evening, edit beliefs: Set<Headline>) {
  recent = evening.passersby(evening.now - 3 * minute)
  is_exodus = if is_snack_time(evening.now) {
    count_avoiding(evening, :scarf, :stadium, :store) >= 5
  } else {
    count_with(recent, :scarf, :stadium) >= 5
  }

  act_on((clue, from) => count_with(recent, clue, from), is_exodus, edit evening, edit beliefs)
  for rush in Rush.all {
    if count_avoiding(evening, rush.clue, rush.from, rushes.destination(rush, false)) >= 2 {
      post_once_an_hour(edit evening, rush.headline)
    }
  }
}

fn post_once_an_hour(edit evening: Evening, headline: Headline) {
  since = evening.now - evening.now % hours.hour
  if not evening.notices().any(notice => notice.headline == headline and notice.posted >= since) {
    evening.post(headline)
  }
}

// The tally as it's drawn, with a strip of cells for each stairway.
type Tally { strips: List<List<Char>> }

fn Tally.new(evening: Evening) -> Tally {
  screen = picture(counter.draw, evening)
  Tally { strips: screen.lines()[14..20].map(row => copy row.char_list()[9..33]) }
}

// How many of that stairway's last cells have the clue's mark. Eight are about three minutes.
fn Tally.count(self, clue: Clue, from: Place, cells: Size = 8) -> Int {
  mark = figures.mark(clue).char_list()[0]
  @strips[Int(from)].last_items(cells).count(cell => cell == mark)
}

fn Tally.shows(self, clue: Clue, from: [Place]) -> Bool {
  from.any(place => @count(clue, place) > 0)
}

fn read_tally(edit evening: Evening, edit beliefs: Set<Headline>) {
  tally = Tally.new(evening)
  is_exodus = tally.count(:scarf, :stadium) >= 4 and not is_snack_time(evening.now)
  act_on((clue, from) => tally.count(clue, from), is_exodus, edit evening, edit beliefs)
}

fn gamble(edit evening: Evening, edit beliefs: Set<Headline>) {
  read_tally(edit evening, edit beliefs)
  if not (5 * minute < evening.now % hours.hour < 35 * minute) { return }
  tally = Tally.new(evening)
  for rush in Rush.all {
    if tally.count(rush.clue, rush.from) >= 2 { post_once_an_hour(edit evening, rush.headline) }
  }
}

// Posts whatever has changed, apart from rushes. `count` says how often a clue has come down a
// stairway in about the last three minutes, and `beliefs` are the stories that seem to be going on.
fn act_on(
  count: fn(Clue, Place) -> Int,
  is_exodus: Bool,
  edit evening: Evening,
  edit beliefs: Set<Headline>,
) {
  is_wet = count(:wet_umbrella, :buses) + count(:wet_umbrella, :offices) > 0
  is_clearing = count(:rolled_umbrella, :park) + count(:rolled_umbrella, :buses) > 0
  has_luggage = count(:suitcase, :station) > 0
  is_detour = count(:running, :station) >= 3
  is_early_exodus = is_exodus and evening.now < schedule.full_time
  has_bags = count(:bag, :store) > 0

  var posts = List<Headline>()
  if is_wet and not is_clearing and beliefs.add(:raining) { posts.push(:raining) }
  if is_clearing and not is_wet and beliefs.swap_remove(:raining) { posts.push(:dry_again) }
  if is_detour and not has_luggage and beliefs.add(:trains_stopped) { posts.push(:trains_stopped) }
  if has_luggage and beliefs.swap_remove(:trains_stopped) { posts.push(:trains_moving) }
  if is_early_exodus and beliefs.add(:game_ended_early) { posts.push(:game_ended_early) }
  if has_bags and beliefs.add(:sale_on) { posts.push(:sale_on) }
  if not has_bags { _ = beliefs.swap_remove(:sale_on) }
  for headline in posts { evening.post(headline) }
}

fn plan(edit evening: Evening, day: Day, aim: Int) {
  tally = Tally.new(evening)
  follow_rain(edit evening, tally)
  follow_trains(edit evening, tally)

  is_exodus = tally.count(:scarf, :stadium) >= if is_snack_time(evening.now) { 8 } else { 4 }
  if is_exodus
      and evening.now < schedule.full_time
      and standing(evening, :game_ended_early) is none {
    evening.post(:game_ended_early)
  }

  if tally.shows(:bag, [:store]) and not was_posted(evening, :sale_on, 42) {
    evening.post(:sale_on)
  }

  for rush in Rush.all {
    past_the_hour = evening.now % hours.hour - rush.from.walk_minutes * minute
    if 5 * minute <= past_the_hour <= 28 * minute
        and tally.count(rush.clue, rush.from) >= 2
        and not was_posted(evening, rush.headline, 30)
        and course(evening, day) < aim {
      evening.post(rush.headline)
    }
  }
}

fn follow_rain(edit evening: Evening, tally: Tally) {
  if open_for(evening, :raining, :dry_again) is some(ticks) {
    if ticks > 8 * minute and tally.shows(:rolled_umbrella, [:park, :buses, :offices, :stadium]) {
      evening.post(:dry_again)
    }
  } else if tally.shows(:wet_umbrella, [:buses, :offices, :stadium])
      and not was_posted(evening, :dry_again, 8) {
    evening.post(:raining)
  }
}

fn follow_trains(edit evening: Evening, tally: Tally) {
  has_luggage = tally.shows(:suitcase, [:station])
  if open_for(evening, :trains_stopped, :trains_moving) is some(ticks) {
    if ticks > 5 * minute and has_luggage { evening.post(:trains_moving) }
    return
  }

  is_due = at(18, 6) <= evening.now <= at(18, 56) or at(19, 36) <= evening.now <= at(20, 26)
  is_steady_detour = tally.count(:running, :station, 10) >= 3
    and tally.count(:running, :station, 3) > 0
    and tally.count(:running, :station, 12) > tally.count(:running, :station, 6)
  if is_due
      and is_steady_detour
      and not has_luggage
      and not was_posted(evening, :trains_moving, 8) {
    evening.post(:trains_stopped)
  }
}

fn was_posted(evening: Evening, headline: Headline, minutes: Int) -> Bool {
  since = evening.now - minutes * minute
  evening.notices().any(notice => notice.headline == headline and notice.posted > since)
}

// When that headline was last posted, unless it has come back wrong.
fn standing(evening: Evening, headline: Headline) -> Tick? {
  last = try evening.notices().last_where(notice => notice.headline == headline)
  if last.checked <= evening.now and last.verdict is :wrong { none } else { last.posted }
}

// How long a story has been open. It opens with its first headline, and closes with its second.
fn open_for(evening: Evening, first: Headline, second: Headline) -> Int? {
  opened = try standing(evening, first)
  is_closed = evening.notices().any(notice => notice.headline == second and notice.posted > opened)
  if is_closed { none } else { evening.now - opened }
}

// What the planner expects to earn, in round numbers. They count on a scoop for each headline.
const scoop_pay = 3

// Each half of an evening has two of the three stories. Rain and a stoppage each have two headlines
// and a sale has one, so a story averages five thirds of a scoop.
const stories_per_half = 2
const story_pay = 5

// The game ends early only on some evenings, and is counted with the second half.
const game_pay = 1
const second_half_pay = stories_per_half * story_pay + game_pay
const evening_pay = stories_per_half * story_pay + second_half_pay

// A couple of Friday's notices will have the late edition's extra. It's counted only until Friday.
const late_edition_pay = 2

// The goodwill that the week is likely to end with, if the rushes are left alone from now on.
fn course(evening: Evening, day: Day) -> Int {
  open_stories = [(Headline.raining, Headline.dry_again), (:trains_stopped, :trains_moving)].count(
    ((first, second)) => open_for(evening, first, second) is not none
  )
  being_checked = evening.notices().count(notice => {
    evening.now < notice.checked and not Rush.all.any(rush => rush.headline == notice.headline)
  })

  is_first_half = evening.now < at(19, 30)
  half_began = if is_first_half { hours.opening } else { at(19, 30) }
  stories_posted = [Headline.raining, :trains_stopped, :sale_on].count(
    headline => standing(evening, headline) is some(posted) and posted >= half_began
  )

  evening.goodwill()
    + evening_pay * (Int(Day.friday) - Int(day))
    + scoop_pay * (open_stories + being_checked)
    + story_pay * max(stories_per_half - stories_posted, 0)
    + (if is_first_half { second_half_pay } else { 0 })
    + (if day is :friday { 0 } else { late_edition_pay })
}

// Posting what's usually so works as an alarm for its opposite, at a cost of 1 each time.
fn probe(edit evening: Evening, usual: Headline, opposite: Headline, rest: Int) {
  if evening.notices().last_where(notice => notice.headline == usual) is some(last) {
    if evening.now < last.checked { return }
    if last.verdict is :wrong {
      if evening.now == last.checked { evening.post(opposite) }
      if evening.now < last.posted + rest * minute { return }
    }
  }

  evening.post(usual)
}

fn keep_time(edit evening: Evening, rest: Int) {
  for headline in [Headline.dry_again, :trains_moving] {
    is_retry = evening.notices().last_where(notice => notice.headline == headline) is some(last)
      and last.verdict is :wrong
      and evening.now == last.checked + rest * minute
    if is_retry or [at(19, 5), at(20, 35)].has(evening.now) { evening.post(headline) }
  }
}

// These are the ones in README.md.
fn blind_players() -> List<Player> {
  [0, 3, 7].map(rest => Player.timekeeper(rest))
    + [15, 25, 35].map(minutes => Player.rush_guesser(minutes))
    + [10, 30, 60].map(interval => Player.guesser([:dry_again, :trains_moving], interval))
    + [4, 20, 30, 34, 40].map(rest => Player.prober(rest))
    + [4, 20, 60].map(interval => Player.guesser(Headline.all, interval))
}

test "a careful watcher wins every regular" {
  expect regulars.won_by(goodwill_after_a_week(:watcher, each(0..8))).size == 8
}

fn weeks_with_every_regular(player: Player, week_count: Int, first_seed: Int = 400) -> Int {
  List
    .filled_by(week_count, index => goodwill_after_a_week(player, first_seed + index))
    .count(goodwill => regulars.won_by(goodwill).size == 8)
}

test "over many weeks, the watcher wins every regular in at least 19 of 20" {
  set_time_limit(120s)
  expect weeks_with_every_regular(:watcher, 100) >= 95
}

test "a reader of the tally wins every regular in under half of weeks, gambling on rushes or not" {
  set_time_limit(120s)
  expect weeks_with_every_regular(each(Player.tally_reader, :tally_gambler), 30) < 15
}

test "the planner, who gambles only while behind, wins every regular in under half of weeks" {
  set_time_limit(120s)
  expect weeks_with_every_regular(:tally_planner(each(110, 115)), 100, first_seed: 0) < 50
}

// Their aim moves with whatever the last regular needs. The first never gambles, and the last
// always.
test "the planner wins every regular in under half of weeks, however much they gamble" {
  set_time_limit(120s)
  aim = goodwill_for_everyone + each(-1000, 0, 5, 1000)
  expect weeks_with_every_regular(:tally_planner(aim), 100) < 50
}

test "the watcher can't tell where a fan is going until they're past the Store's stairs" {
  fan = Passerby { from: :stadium, to: :station, set_off: 0, arrival: 0, clues: [:scarf] }
  for now in 0..floor.longest_crossing {
    is_past = (floor.spot(fan, now)?.column else 0) < Place.store.column
    expect is_seen_to_avoid(fan, :store, now) == is_past
    expect not is_seen_to_avoid(Passerby { ..fan, to: :store }, :store, now)
  }
}

test "the tally gives away most of the rain, trains, game and sales" {
  set_time_limit(120s)
  expect goodwill_of_many_weeks(:tally_reader) >= 90 * 20
}

test "posting everything wins nobody" {
  player = Player.guesser(Headline.all, each(4, 20, 60))
  expect goodwill_after_a_week(player, each(0..3)) < 0
}

// These two are usually true, so they're the cheapest to guess, and a guess is sometimes lucky.
test "the safest guesses win two regulars at most" {
  player = Player.guesser([:dry_again, :trains_moving], each(10, 30, 60))
  expect regulars.won_by(goodwill_after_a_week(player, each(0..6))).size <= 2
}

// A shower or a stoppage lasts 20 to 35 minutes, so after a rest of 34 its end is usually news.
test "probing with verdicts wins nobody, with a rest of 34 minutes" {
  expect goodwill_after_a_week(:prober(34), each(200..208)) < 0
}

test "probing with verdicts wins nobody, with rests from 4 to 40 minutes" {
  expect goodwill_after_a_week(:prober(each(4, 20, 30, 40)), each(200..203)) < 0
}

fn goodwill_of_many_weeks(player: Player) -> Int {
  List.filled_by(20, index => goodwill_after_a_week(player, 300 + index)).sum()
}

test "no player who never looks averages a fifth of a watcher's goodwill" {
  set_time_limit(120s)
  watched = goodwill_of_many_weeks(:watcher)
  for player in blind_players() { expect 5 * goodwill_of_many_weeks(player) < watched }
}

// README.md reports this player's results, so the test fails if they get better or worse.
test "posting at 19:05 and 20:35 averages 8 or 9 goodwill" {
  expect 6 * 20 <= goodwill_of_many_weeks(:timekeeper(7)) <= 10 * 20
}
