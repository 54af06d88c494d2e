// The kiosk's notice board: what was posted, and how each notice was judged.
import ./hours { Tick, minute }
import ./news { Headline, Verdict, is_news_from }
import ./town { Town }

// How long it takes for someone to go up, look, and come back with a verdict.
pub const checking_time = 4 * minute

// The verdict is fixed when the notice is posted, but the player doesn't learn it until `checked`.
// `pay` is the goodwill that it earns or costs: the verdict's base pay, and any extra.
pub data Notice { headline: Headline, posted: Tick, checked: Tick, verdict: Verdict, pay: Int }

fn Notice.new(headline: Headline, posted: Tick, verdict: Verdict, extra: Int = 0) -> Notice {
  checked = if posted < hours.closing - checking_time {
    posted + checking_time
  } else {
    hours.closing
  }

  Notice { headline, posted, checked, verdict, pay: verdict.base_pay + extra }
}

pub type Board {
  pub readonly town: Town,
  pub readonly has_late_edition: Bool,
  pub readonly notices: List<Notice> = [],
}
  // A notice is called wrong exactly if it was false when it was posted.
  claim every notice in @notices {
    (notice.verdict is :wrong) == not notice.headline.is_true(@town, notice.posted)
  }

  // Only a notice that earns something in the late edition gets more than its verdict's base pay.
  claim every notice in @notices {
    if @has_late_edition and notice.posted >= hours.at(20, 0) and notice.verdict.base_pay > 0 {
      notice.verdict.base_pay <= notice.pay <= notice.verdict.base_pay + 1
    } else {
      notice.pay == notice.verdict.base_pay
    }
  }

  // A notice that pays gets what the scale gives for the age of its news, and any extra that's due.
  claim every notice in @notices {
    if notice.pay > 0 {
      is_on_scale(@town, @has_late_edition, notice.headline, notice.posted, notice.pay)
    }
  }

  // A verdict takes four minutes, unless the kiosk closes first.
  claim every notice in @notices {
    notice.checked == min(notice.posted + 4 * minute, hours.closing)
  }

  // The same news never pays twice, and it's never free to post it again.
  claim every later in 0..@notices.size {
    every earlier in 0..later {
      if @notices[later].pay >= 0 {
        is_other_news(@town, @notices[earlier], @notices[later].headline, @notices[later].posted)
      }
    }
  }

  // Nobody is charged for the truth, unless it had been so all evening or they'd already said so.
  claim every later, notice in @notices {
    if notice.pay < 0 and notice.headline.is_true(@town, notice.posted) {
      is_so_all_evening(@town, notice.headline, notice.posted) or any earlier in 0..later {
        not is_other_news(@town, @notices[earlier], notice.headline, notice.posted)
      }
    }
  }

spec fn is_so_all_evening(town: Town, headline: Headline, now: Tick) -> Bool {
  every time in hours.opening..=now { headline.is_true(town, time) }
}

// Either the earlier notice said something else, or it has been false at some time since.
spec fn is_other_news(town: Town, earlier: Notice, headline: Headline, now: Tick) -> Bool {
  earlier.headline != headline
    or any time in earlier.posted..now { not headline.is_true(town, time) }
}

spec fn is_on_scale(
  town: Town,
  has_late_edition: Bool,
  headline: Headline,
  now: Tick,
  pay: Int,
) -> Bool {
  any broke: Tick {
    is_news_from(headline, town, broke, now)
      and pay
        == news.reward(headline, now - broke)
          + if has_late_edition and is_due_extra(headline, broke, now) { 1 } else { 0 }
  }
}

// It's 20:00 or later, and 1 more wouldn't beat posting that news at any time before 20:00.
spec fn is_due_extra(headline: Headline, broke: Tick, now: Tick) -> Bool {
  now >= hours.at(20, 0) and every sooner in broke..hours.at(20, 0) {
    news.reward(headline, now - broke) + 1 <= news.reward(headline, sooner - broke)
  }
}

// It's news, it's within 20 minutes of when a clue could first arrive, and it hasn't been posted.
spec fn is_first_and_early(board: Board, headline: Headline, now: Tick) -> Bool {
  any broke: Tick {
    is_news_from(headline, board.town, broke, now)
      and now <= broke + (headline.source.walk_minutes + 20) * minute
      and every notice in board.notices { notice.headline != headline or notice.posted < broke }
  }
}

// It's news, however old, and it hasn't been posted.
spec fn is_first_report(board: Board, headline: Headline, now: Tick) -> Bool {
  any broke: Tick {
    is_news_from(headline, board.town, broke, now)
      and every notice in board.notices { notice.headline != headline or notice.posted < broke }
  }
}

// The first true report of a change is free, any other true notice costs 1, and a false one 2.
spec fn is_charged_fairly(board: Board, headline: Headline, now: Tick, pay: Int) -> Bool {
  if is_first_report(board, headline, now) {
    pay >= 0
  } else {
    pay == if headline.is_true(board.town, now) { -1 } else { -2 }
  }
}

// That headline was posted less than four minutes ago.
pub spec fn awaits_verdict(board: Board, headline: Headline, now: Tick) -> Bool {
  any notice in board.notices {
    notice.headline == headline and now < notice.posted + 4 * minute
  }
}

// The board has gained just that notice, which pays exactly if it's first and early, and costs
// exactly if it isn't a first report.
pub spec fn adds_notice(before: Board, after: Board, headline: Headline, now: Tick) -> Bool {
  after.notices.last() is some(notice)
    and after.notices == before.notices + [notice]
    and (notice.headline, notice.posted) == (headline, now)
    and (notice.pay > 0) == is_first_and_early(before, headline, now)
    and notice.pay == before.judge(headline, now).pay
    and is_charged_fairly(before, headline, now, notice.pay)
}

pub fn Board.new(town: Town, has_late_edition: Bool = false) -> Board {
  Board { town, has_late_edition }
}

pub fn Board.is_late_edition(self, now: Tick) -> Bool {
  @has_late_edition and now >= hours.late_edition
}

pub fn Board.is_checking(self, headline: Headline, now: Tick) -> Bool {
  @notices.any(notice => notice.headline == headline and now < notice.checked)
}

// Does nothing while the same headline is being checked, so a held key posts once for each verdict.
pub fn Board.post(edit self, headline: Headline, now: Tick) {
  require now < hours.closing

  claim @town == old @town and @has_late_edition == old @has_late_edition
  claim if awaits_verdict(old self, headline, now) {
    @notices == old @notices
  } else {
    adds_notice(old self, self, headline, now)
  }

  if not @is_checking(headline, now) { @notices.push(@judge(headline, now)) }
}

// The notice that posting that headline now would make, with its verdict and what it pays.
fn Board.judge(self, headline: Headline, now: Tick) -> Notice {
  claim (result.verdict is :wrong) == not headline.is_true(@town, now)
  claim (result.pay > 0) == is_first_and_early(self, headline, now)
  claim is_charged_fairly(self, headline, now, result.pay)
  claim if result.pay > 0 {
    is_on_scale(@town, false, headline, now, result.verdict.base_pay)
  }

  claim if result.pay >= 0 {
    every notice in @notices { is_other_news(@town, notice, headline, now) }
  }

  if not headline.is_true(@town, now) { return Notice.new(headline, now, :wrong) }
  broke = headline.broke_at(@town, now) else return Notice.new(headline, now, :not_news)
  if @notices.any(notice => notice.headline == headline and notice.posted >= broke) {
    return Notice.new(headline, now, :repeated)
  }

  verdict = headline.promptness(now - broke)
  extra = if @is_late_edition(now) { late_edition_extra(headline, broke, verdict) } else { 0 }
  Notice.new(headline, now, verdict, extra)
}

// A notice that earns anything earns 1 more, unless it would then pay to hold news back for this.
fn late_edition_extra(headline: Headline, broke: Tick, verdict: Verdict) -> Int {
  if verdict.base_pay <= 0 { return 0 }
  just_before = hours.late_edition - 1
  would_beat_sooner =
    broke <= just_before and verdict.base_pay >= headline.promptness(just_before - broke).base_pay
  if would_beat_sooner { 0 } else { 1 }
}

// While a headline stays true, waiting to post it never earns more, even in the late edition.
pub proof fn sooner_never_pays_less(board: Board, headline: Headline, sooner: Tick, later: Tick) {
  require hours.opening <= sooner <= later
  require every time in sooner..=later { headline.is_true(board.town, time) }
  claim board.judge(headline, sooner).pay >= board.judge(headline, later).pay
}

// What the verdicts that have come back by then add up to.
pub fn Board.goodwill(self, time: Tick) -> Int {
  claim result == earned_by(self, time)

  @notices.sum(notice => if notice.checked <= time { notice.pay } else { 0 })
}

// Each notice counts once, from four minutes after it was posted or from closing.
pub spec fn earned_by(board: Board, time: Tick) -> Int {
  board.notices
    .filter(notice => time >= notice.posted + 4 * minute or time >= hours.closing)
    .sum(notice => notice.pay)
}
