// The players who never look. They go by the clock, and by the verdicts on their own notices.
import ../evening { Evening }
import ../hours { at, minute }
import ../news { Headline }
import ../rushes { Rush }

pub fn guess(edit evening: Evening, headlines: [Headline], interval: Int) {
  if evening.now % (interval * minute) != 0 { return }
  for headline in headlines { evening.post(headline) }
}

pub fn probe(edit evening: Evening, rest: Int) {
  probe_for(edit evening, :dry_again, :raining, rest)
  probe_for(edit evening, :trains_moving, :trains_stopped, rest)
}

// Posting what's usually so works as an alarm for its opposite, at a cost of 1 each time.
fn probe_for(edit evening: Evening, usual: Headline, opposite: Headline, rest: Int) {
  if evening.notices().last_where(notice => notice.headline == usual) is some(last) {
    if evening.now < last.checked { return }
    if last.verdict is :wrong {
      if evening.now == last.checked { evening.post(opposite) }
      if evening.now < last.posted + rest * minute { return }
    }
  }

  evening.post(usual)
}

pub fn keep_time(edit evening: Evening, rest: Int) {
  for headline in [Headline.dry_again, :trains_moving] {
    is_retry = evening.notices().last_where(notice => notice.headline == headline) is some(last)
      and last.verdict is :wrong
      and evening.now == last.checked + rest * minute
    if is_retry or [at(19, 5), at(20, 35)].has(evening.now) { evening.post(headline) }
  }
}

// The rest that does a timekeeper the most good.
const best_rest = 3

pub fn guess_rushes(edit evening: Evening, minutes: Int) {
  keep_time(edit evening, best_rest)
  if evening.now % hours.hour != minutes * minute { return }
  for rush in Rush.all { evening.post(rush.headline) }
}
