// The state of the interface, and what the player can do to it.
import random
import ./evening { Evening }
import ./schedule

pub data App { evening: Evening, is_paused: Bool = false, is_fast: Bool = false }

pub fn App.new(seed: Int) -> App {
  var rng = random.new(seed)
  town = schedule.plan(edit rng, 3)
  App { evening: Evening.new(town, edit rng) }
}

// How much real time one of the town's ticks takes.
pub fn App.tick_period(self) -> Duration {
  if @is_fast { 40ms } else { 150ms }
}
