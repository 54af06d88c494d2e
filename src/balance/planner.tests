// The planner, who is the best reader of the tally that's known. They also go by the clock and
// their own notices, and take a rush for news only while on course for less goodwill than their
// aim.
import ../evening { Evening }
import ../hours { Tick, at, minute }
import ../news { Headline }
import ../rushes { Rush }
import ../schedule
import ../week { Day }
import ./tally { Tally }
import ./watcher { is_snack_time }

pub fn plan(edit evening: Evening, day: Day, aim: Int) {
  tally = Tally.new(evening)
  follow_rain(edit evening, tally)
  follow_trains(edit evening, tally)

  is_exodus = tally.count(:scarf, :stadium) >= if is_snack_time(evening.now) { 8 } else { 4 }
  if is_exodus
      and evening.now < schedule.full_time
      and standing(evening, :game_ended_early) is none {
    evening.post(:game_ended_early)
  }

  if tally.shows(:bag, [:store]) and not was_posted(evening, :sale_on, 42) {
    evening.post(:sale_on)
  }

  for rush in Rush.all {
    past_the_hour = evening.now % hours.hour - rush.from.walk_minutes * minute
    if 5 * minute <= past_the_hour <= 28 * minute
        and tally.count(rush.clue, rush.from) >= 2
        and not was_posted(evening, rush.headline, 30)
        and course(evening, day) < aim {
      evening.post(rush.headline)
    }
  }
}

fn follow_rain(edit evening: Evening, tally: Tally) {
  if open_for(evening, :raining, :dry_again) is some(ticks) {
    if ticks > 8 * minute and tally.shows(:rolled_umbrella, [:park, :buses, :offices, :stadium]) {
      evening.post(:dry_again)
    }
  } else if tally.shows(:wet_umbrella, [:buses, :offices, :stadium])
      and not was_posted(evening, :dry_again, 8) {
    evening.post(:raining)
  }
}

fn follow_trains(edit evening: Evening, tally: Tally) {
  has_luggage = tally.shows(:suitcase, [:station])
  if open_for(evening, :trains_stopped, :trains_moving) is some(ticks) {
    if ticks > 5 * minute and has_luggage { evening.post(:trains_moving) }
    return
  }

  is_due = at(18, 6) <= evening.now <= at(18, 56) or at(19, 36) <= evening.now <= at(20, 26)
  is_steady_detour = tally.count(:running, :station, 10) >= 3
    and tally.count(:running, :station, 3) > 0
    and tally.count(:running, :station, 12) > tally.count(:running, :station, 6)
  if is_due
      and is_steady_detour
      and not has_luggage
      and not was_posted(evening, :trains_moving, 8) {
    evening.post(:trains_stopped)
  }
}

fn was_posted(evening: Evening, headline: Headline, minutes: Int) -> Bool {
  since = evening.now - minutes * minute
  evening.notices().any(notice => notice.headline == headline and notice.posted > since)
}

// When that headline was last posted, unless it has come back wrong.
fn standing(evening: Evening, headline: Headline) -> Tick? {
  last = try evening.notices().last_where(notice => notice.headline == headline)
  if last.checked <= evening.now and last.verdict is :wrong { none } else { last.posted }
}

// How long a story has been open. It opens with its first headline, and closes with its second.
fn open_for(evening: Evening, first: Headline, second: Headline) -> Int? {
  opened = try standing(evening, first)
  is_closed = evening.notices().any(notice => notice.headline == second and notice.posted > opened)
  if is_closed { none } else { evening.now - opened }
}

// What the planner expects to earn, in round numbers. They count on a scoop for each headline.
const scoop_pay = 3

// Each half of an evening has two of the three stories. Rain and a stoppage each have two headlines
// and a sale has one, so a story averages five thirds of a scoop.
const stories_per_half = 2
const story_pay = 5

// The game ends early only on some evenings, and is counted with the second half.
const game_pay = 1
const second_half_pay = stories_per_half * story_pay + game_pay
const evening_pay = stories_per_half * story_pay + second_half_pay

// A couple of Friday's notices will have the late edition's extra. It's counted only until Friday.
const late_edition_pay = 2

// The goodwill that the week is likely to end with, if the rushes are left alone from now on.
fn course(evening: Evening, day: Day) -> Int {
  open_stories = [(Headline.raining, Headline.dry_again), (:trains_stopped, :trains_moving)].count(
    ((first, second)) => open_for(evening, first, second) is not none
  )
  being_checked = evening.notices().count(notice => {
    evening.now < notice.checked and not Rush.all.any(rush => rush.headline == notice.headline)
  })

  is_first_half = evening.now < at(19, 30)
  half_began = if is_first_half { hours.opening } else { at(19, 30) }
  stories_posted = [Headline.raining, :trains_stopped, :sale_on].count(
    headline => standing(evening, headline) is some(posted) and posted >= half_began
  )

  evening.goodwill()
    + evening_pay * (Int(Day.friday) - Int(day))
    + scoop_pay * (open_stories + being_checked)
    + story_pay * max(stories_per_half - stories_posted, 0)
    + (if is_first_half { second_half_pay } else { 0 })
    + (if day is :friday { 0 } else { late_edition_pay })
}
