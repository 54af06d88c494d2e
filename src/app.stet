// The state of the interface, and what the player can do to it.
import ./hours { Tick }

pub data App { now: Tick = hours.opening, is_paused: Bool = false, is_fast: Bool = false }

// How much real time one of the town's ticks takes.
pub fn App.tick_period(self) -> Duration {
  if @is_fast { 40ms } else { 150ms }
}

pub fn App.tick(edit self) {
  if @now < hours.closing { @now += 1 }
}
