// The town's time, and the kiosk's opening hours.

// Ticks since midnight. A tick is five of the town's seconds, or one step across the concourse.
pub type Tick = Int

pub const minute = 12
pub const hour = 60 * minute
pub const opening = at(18, 0)
pub const closing = at(21, 0)

// When the late edition begins, on an evening that has one.
pub const late_edition = at(20, 0)

pub fn at(hours: Int, minutes: Int) -> Tick { hours * hour + minutes * minute }

pub fn text(time: Tick) -> Text { "{time / hour}:{(time % hour / minute).zero_pad(2)}" }

expect text(at(18, 5)) == "18:05"
expect text(closing - 1) == "20:59"
