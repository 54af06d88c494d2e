// One evening at the kiosk, from opening to closing.
import random { Rng }
import ./board { Board, Notice }
import ./crowd { Crowd, Passerby }
import ./hours { Tick }
import ./news { Headline }
import ./town { Town }

pub type Evening { pub readonly now: Tick, crowd: Crowd, board: Board }
  // Notices are judged against the same town that the clues come from.
  claim @crowd.town == @board.town

pub fn Evening.new(town: Town, edit rng: Rng) -> Evening {
  Evening { now: hours.opening, crowd: Crowd.new(town, edit rng), board: Board.new(town) }
}

pub fn Evening.is_over(self) -> Bool { @now >= hours.closing }

pub fn Evening.tick(edit self) {
  if not @is_over() { @now += 1 }
}

// Those who have come down the stairs after that time. The screen learns of people only from here.
pub fn Evening.passersby(self, since: Tick) -> List<Passerby> {
  claim every person in result {
    crowd.is_honest(person, @crowd.town) and person.arrival <= @now
  }

  @crowd.arrivals(since, @now)
}

pub fn Evening.post(edit self, headline: Headline) {
  // A new notice bears the time on the clock.
  claim @board.notices == old @board.notices
    or (@board.notices.last() is some(notice)
      and (notice.headline, notice.posted) == (headline, @now))

  if not @is_over() { @board.post(headline, @now) }
}

pub fn Evening.notices(self) -> [Notice] { @board.notices }

pub fn Evening.goodwill(self) -> Int { @board.goodwill(@now) }
