// What the tests of several modules share.
import random { Rng }
import ./evening { Evening }
import ./hours { Tick }
import ./rushes { Rush }
import ./schedule
import ./town { Town }

// A town with as much going on as on a Friday.
pub fn busy_town(edit rng: Rng) -> Town {
  town = schedule.plan(edit rng, 7)
  schedule.with_rushes(town, Rush.all, edit rng)
}

// Runs the clock on to that time.
pub fn run_until(edit evening: Evening, time: Tick) {
  require time <= hours.closing

  while evening.now < time { evening.tick() }
}

// Runs the clock on to closing, and returns the town that's then revealed.
pub fn run_to_closing(edit evening: Evening) -> Town {
  run_until(edit evening, hours.closing)
  evening.revealed_town() else panic("it's closed")
}

// Runs the clock for as long as that's so. The test fails if it's still so at closing.
pub fn run_while(edit evening: Evening, is_waiting: fn(Evening) -> Bool) {
  while is_waiting(evening) {
    expect not evening.is_over()
    evening.tick()
  }
}

// Runs the clock on to `end`, with a turn now and after every `period` ticks, but none at `end`.
pub fn play_until(edit evening: Evening, end: Tick, period: Int, turn: fn(edit Evening)) {
  while evening.now < end {
    turn(edit evening)
    run_until(edit evening, min(evening.now + period, end))
  }
}
