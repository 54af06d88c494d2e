// The kiosk's notice board: what was posted, and how each notice was judged.
import ./hours { Tick, minute }
import ./news { Headline, Verdict, is_news_from }
import ./town { Town }

// How long it takes for someone to go up, look, and come back with a verdict.
pub const checking_time = 4 * minute

// The verdict is fixed when the notice is posted, but the player doesn't learn it until `checked`.
// `goodwill` is what it earns or costs.
pub data Notice { headline: Headline, posted: Tick, checked: Tick, verdict: Verdict, goodwill: Int }

pub type Board { pub readonly town: Town, pub readonly notices: List<Notice> = [] }
  // A notice is called wrong exactly if it was false when it was posted.
  claim every notice in @notices {
    (notice.verdict is :wrong) == not notice.headline.is_true(@town, notice.posted)
  }

  claim every notice in @notices { notice.goodwill == notice.verdict.goodwill }

  // A notice that pays gets what the scale gives for the age of its news.
  claim every notice in @notices {
    if notice.verdict.goodwill > 0 {
      is_on_scale(@town, notice.headline, notice.posted, notice.verdict)
    }
  }

  // A verdict takes four minutes, unless the kiosk closes first.
  claim every notice in @notices {
    notice.checked == min(notice.posted + 4 * minute, hours.closing)
  }

  // The same news never pays twice, and it's never free to post it again.
  claim every later in 0..@notices.size {
    every earlier in 0..later {
      if @notices[later].verdict.goodwill >= 0 {
        is_other_news(@town, @notices[earlier], @notices[later].headline, @notices[later].posted)
      }
    }
  }

  // Nobody is charged for the truth, unless it had been so all evening or they'd already said so.
  claim every later, notice in @notices {
    if notice.verdict.goodwill < 0 and notice.headline.is_true(@town, notice.posted) {
      is_so_all_evening(@town, notice.headline, notice.posted) or any earlier in 0..later {
        not is_other_news(@town, @notices[earlier], notice.headline, notice.posted)
      }
    }
  }

spec fn is_so_all_evening(town: Town, headline: Headline, now: Tick) -> Bool {
  every time in hours.opening..=now { headline.is_true(town, time) }
}

// Either the earlier notice said something else, or it has been false at some time since.
spec fn is_other_news(town: Town, earlier: Notice, headline: Headline, now: Tick) -> Bool {
  earlier.headline != headline
    or any time in earlier.posted..now { not headline.is_true(town, time) }
}

spec fn is_on_scale(town: Town, headline: Headline, now: Tick, verdict: Verdict) -> Bool {
  any broke: Tick {
    is_news_from(headline, town, broke, now)
      and verdict.goodwill == news.reward(headline, now - broke)
  }
}

// It's news, it's within 20 minutes of when a clue could first arrive, and it hasn't been posted.
spec fn is_first_and_early(board: Board, headline: Headline, now: Tick) -> Bool {
  any broke: Tick {
    is_news_from(headline, board.town, broke, now)
      and now <= broke + (headline.source.walk_minutes + 20) * minute
      and every notice in board.notices { notice.headline != headline or notice.posted < broke }
  }
}

// It's news, however old, and it hasn't been posted.
spec fn is_first_report(board: Board, headline: Headline, now: Tick) -> Bool {
  any broke: Tick {
    is_news_from(headline, board.town, broke, now)
      and every notice in board.notices { notice.headline != headline or notice.posted < broke }
  }
}

// The first true report of a change is free, any other true notice costs 1, and a false one 2.
spec fn is_charged_fairly(board: Board, headline: Headline, now: Tick, verdict: Verdict) -> Bool {
  if is_first_report(board, headline, now) {
    verdict.goodwill >= 0
  } else {
    verdict.goodwill == if headline.is_true(board.town, now) { -1 } else { -2 }
  }
}

// That headline was posted less than four minutes ago.
pub spec fn awaits_verdict(board: Board, headline: Headline, now: Tick) -> Bool {
  any notice in board.notices {
    notice.headline == headline and now < notice.posted + 4 * minute
  }
}

// The board has gained just that notice, which pays exactly if it's first and early, and costs
// exactly if it isn't a first report.
pub spec fn adds_notice(before: Board, after: Board, headline: Headline, now: Tick) -> Bool {
  after.notices.last() is some(notice)
    and after.notices == before.notices + [notice]
    and (notice.headline, notice.posted) == (headline, now)
    and (notice.verdict.goodwill > 0) == is_first_and_early(before, headline, now)
    and is_charged_fairly(before, headline, now, notice.verdict)
}

pub fn Board.new(town: Town) -> Board { Board { town } }

pub fn Board.is_checking(self, headline: Headline, now: Tick) -> Bool {
  @notices.any(notice => notice.headline == headline and now < notice.checked)
}

// Does nothing while the same headline is being checked, so a held key posts once for each verdict.
pub fn Board.post(edit self, headline: Headline, now: Tick) {
  require now < hours.closing

  claim @town == old @town
  claim if awaits_verdict(old self, headline, now) {
    @notices == old @notices
  } else {
    adds_notice(old self, self, headline, now)
  }

  if @is_checking(headline, now) { return }
  verdict = @judge(headline, now)
  checked = min(now + checking_time, hours.closing)
  @notices.push(Notice { headline, posted: now, checked, verdict, goodwill: verdict.goodwill })
}

fn Board.judge(self, headline: Headline, now: Tick) -> Verdict {
  claim (result is :wrong) == not headline.is_true(@town, now)
  claim (result.goodwill > 0) == is_first_and_early(self, headline, now)
  claim is_charged_fairly(self, headline, now, result)
  claim if result.goodwill > 0 { is_on_scale(@town, headline, now, result) }
  claim if result.goodwill >= 0 {
    every notice in @notices { is_other_news(@town, notice, headline, now) }
  }

  if not headline.is_true(@town, now) { return :wrong }
  broke = headline.broke_at(@town, now) else return :not_news
  if @notices.any(notice => notice.headline == headline and notice.posted >= broke) {
    return :repeated
  }

  headline.promptness(now - broke)
}

// While a headline stays true, waiting to post it never earns more.
pub proof fn waiting_never_pays(board: Board, headline: Headline, sooner: Tick, later: Tick) {
  require hours.opening <= sooner <= later
  require every time in sooner..=later { headline.is_true(board.town, time) }
  claim board.judge(headline, sooner).goodwill >= board.judge(headline, later).goodwill
}

// What the verdicts that have come back by then add up to.
pub fn Board.goodwill(self, time: Tick) -> Int {
  claim result == earned_by(self, time)

  @notices.sum(notice => if notice.checked <= time { notice.goodwill } else { 0 })
}

// Each notice counts once, from four minutes after it was posted or from closing.
pub spec fn earned_by(board: Board, time: Tick) -> Int {
  board.notices
    .filter(notice => time >= notice.posted + 4 * minute or time >= hours.closing)
    .sum(notice => notice.goodwill)
}
