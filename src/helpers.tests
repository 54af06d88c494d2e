import random { Rng }
import ./rushes { Rush }
import ./schedule
import ./town { Town }

// A town with as much going on as on a Friday.
pub fn busy_town(edit rng: Rng) -> Town {
  town = schedule.plan(edit rng, 7)
  schedule.with_rushes(town, Rush.all, edit rng)
}
