// One evening at the kiosk, from opening to closing.
import random { Rng }
import ./crowd { Crowd, Passerby }
import ./hours { Tick }
import ./town { Town }

pub type Evening { pub readonly now: Tick, crowd: Crowd }

pub fn Evening.new(town: Town, edit rng: Rng) -> Evening {
  Evening { now: hours.opening, crowd: Crowd.new(town, edit rng) }
}

pub fn Evening.is_over(self) -> Bool { @now >= hours.closing }

pub fn Evening.tick(edit self) {
  if not @is_over() { @now += 1 }
}

// Those who have come down the stairs after that time. The screen learns of people only from here.
pub fn Evening.passersby(self, since: Tick) -> List<Passerby> {
  claim every person in result {
    crowd.is_honest(person, @crowd.town) and person.arrival <= @now
  }

  @crowd.arrivals(since, @now)
}
