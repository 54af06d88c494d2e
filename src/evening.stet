// One evening at the kiosk, from opening to closing.
import random { Rng }
import ./board { Board, Notice }
import ./crowd { Crowd, Passerby }
import ./floor
import ./hours { Tick }
import ./news { Headline }
import ./regulars { Regular, Remark }
import ./town { Town }

pub type Evening {
  pub readonly now: Tick,
  // Those that are on the board tonight.
  pub readonly headlines: List<Headline>,
  opening_goodwill: Int,
  crowd: Crowd,
  board: Board,
}
  // Notices are judged against the same town that the clues come from.
  claim @crowd.town == @board.town

  claim hours.opening <= @now <= hours.closing

  // No notice is dated ahead of the clock.
  claim every notice in @board.notices { hours.opening <= notice.posted <= @now }

  // Nothing is paid or charged for a headline that isn't on the board.
  claim every notice in @board.notices { @headlines.has(notice.headline) }

pub fn Evening.new(
  town: Town,
  edit rng: Rng,
  opening_goodwill: Int = 0,
  headlines: List<Headline> = Headline.all,
  has_late_edition: Bool = false,
) -> Evening {
  claim result.board.town == town and result.notices().is_empty()
  claim result.now == hours.opening and result.opening_goodwill == opening_goodwill
  claim result.headlines == headlines and result.has_late_edition() == has_late_edition

  Evening {
    now: hours.opening,
    headlines,
    opening_goodwill,
    crowd: Crowd.new(town, edit rng),
    board: Board.new(town, has_late_edition),
  }
}

pub fn Evening.is_over(self) -> Bool { @now >= hours.closing }

pub spec fn Evening.has_late_edition(self) -> Bool { @board.has_late_edition }

pub fn Evening.is_late_edition(self) -> Bool { @board.is_late_edition(@now) and not @is_over() }

// The town stays hidden until closing.
pub fn Evening.revealed_town(self) -> Town? {
  claim (result is none) == (@now < hours.closing)
  claim if result is some(town) { town == @crowd.town }

  if @is_over() { @board.town } else { none }
}

pub fn Evening.tick(edit self) {
  claim @now == min(old @now + 1, hours.closing)

  // Time passing changes no notice, no verdict and nothing upstairs.
  claim identical(self, Evening { ..old self, now: @now })

  if not @is_over() { @now += 1 }
}

// Those who have come down the stairs after that time. The screen learns of people only from here.
pub fn Evening.passersby(self, since: Tick) -> List<Passerby> {
  claim every person in result {
    crowd.is_honest(person, @crowd.town) and person.arrival <= @now
  }

  claim result == @crowd.everyone().filter(person => since < person.arrival <= @now)

  @crowd.arrivals(since, @now)
}

pub fn Evening.post(edit self, headline: Headline) {
  claim identical(self, Evening { ..old self, board: @board })
  claim @board.has_late_edition == old @board.has_late_edition

  // It's refused only after closing, if the headline isn't on the board, or while it's being
  // checked. Otherwise one notice is added, which bears the time on the clock.
  claim if @now >= hours.closing
      or not @headlines.has(headline)
      or board.awaits_verdict(old @board, headline, @now) {
    @board.notices == old @board.notices
  } else {
    board.adds_notice(old @board, @board, headline, @now)
  }

  if not @is_over() and @headlines.has(headline) { @board.post(headline, @now) }
}

pub fn Evening.notices(self) -> [Notice] { @board.notices }

pub fn Evening.goodwill(self) -> Int {
  claim result == @opening_goodwill + board.earned_by(@board, @now)

  @goodwill_at(@now)
}

// Nobody may ask about a later time, since that would give away a verdict that isn't back yet.
pub fn Evening.goodwill_at(self, time: Tick) -> Int {
  proved require time <= @now
  claim result == @opening_goodwill + board.earned_by(@board, time)

  @opening_goodwill + @board.goodwill(time)
}

pub fn Evening.is_regular(self, customer: Regular, time: Tick) -> Bool {
  proved require time <= @now
  claim result == (@opening_goodwill + board.earned_by(@board, time) >= customer.goodwill_needed)

  @goodwill_at(time) >= customer.goodwill_needed
}

pub data Heard { remark: Remark, at: Tick }

// The remarks that have been dropped at the kiosk so far.
pub fn Evening.remarks(self) -> List<Heard> {
  claim every heard in result {
    hours.opening <= heard.at <= @now
      and @is_regular(heard.remark.by, heard.at)
      and any person in @crowd.everyone() {
        is_speaker(person, heard) and was_witnessed(person, heard, @crowd.town)
      }
  }

  // No regular walks by without a word.
  claim every person in @crowd.everyone() {
    if person.remark is some(remark) {
      at = floor.reaches_kiosk(person)
      if hours.opening <= at <= @now and @is_regular(remark.by, at) {
        result.has(Heard { remark, at })
      }
    }
  }

  var remarks = List<Heard>()
  for person in @passersby(0) {
    remark = person.remark else continue
    at = floor.reaches_kiosk(person)
    if hours.opening <= at <= @now and @is_regular(remark.by, at) {
      remarks.push(Heard { remark, at })
    }
  }

  remarks
}

// It's this person's remark, and they were in front of the kiosk when it was heard.
spec fn is_speaker(person: Passerby, heard: Heard) -> Bool {
  person.remark == heard.remark and floor.spot(person, heard.at) == floor.kiosk_front
}

// What it's about was going on in sight of their haunt as they set off from there, which was at
// least the walk before it was heard.
spec fn was_witnessed(person: Passerby, heard: Heard, town: Town) -> Bool {
  haunt = heard.remark.by.haunt
  person.from == haunt
    and person.set_off + haunt.walk_minutes * hours.minute <= heard.at
    and any event in town.events {
      event.what == heard.remark.about
        and event.what.is_seen_from(haunt)
        and event.from <= person.set_off < event.until
    }
}
