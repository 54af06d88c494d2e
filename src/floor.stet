// Where on the concourse floor a passerby is. They step off one stairway into a lane, follow it,
// and leave by another stairway.
import ./crowd { Passerby }
import ./hours { Tick }
import ./places { Place, kiosk_column }

pub const north_row = 2
pub const south_row = 11

// Nobody takes longer than this to cross.
pub const longest_crossing = 8 * hours.minute

// A terminal's cell is about twice as tall as it's wide.
const steps_per_row = 2

// Where someone's feet are. Their head is on the row above.
pub data Spot { column: Int, row: Int }

pub const kiosk_front = Spot { column: kiosk_column, row: south_row - 2 }

pub fn is_eastbound(person: Passerby) -> Bool { person.from.column < person.to.column }

// Is none before they arrive and after they've left.
pub fn spot(person: Passerby, now: Tick) -> Spot? {
  claim if now < person.arrival { result is none }

  if now < person.arrival { return none }
  var steps = (now - person.arrival) * if person.clues.has(:running) { 2 } else { 1 }
  var here = doorway(person.from)
  exit = doorway(person.to)
  row = lane(person)
  for corner in [Spot { ..here, row }, Spot { ..exit, row }, exit] {
    length = distance(here, corner)
    if steps <= length { return toward(here, corner, steps) }
    steps -= length
    here = corner
  }

  none
}

// When someone with a remark is in front of the kiosk.
pub fn reaches_kiosk(person: Passerby) -> Tick {
  claim result >= person.arrival
  claim if person.remark is not none and crowd.strolls_past_kiosk(person) {
    spot(person, result) == kiosk_front
  }

  person.arrival + distance(doorway(person.from), kiosk_front)
}

fn doorway(place: Place) -> Spot {
  Spot { column: place.column, row: if place.wall is :north { north_row + 1 } else { south_row } }
}

// The two directions keep to their own sides, so that a stream of people is easy to read.
// Anyone with something to say walks along the front of the kiosk.
fn lane(person: Passerby) -> Int {
  if person.remark is not none { return kiosk_front.row }
  first = if is_eastbound(person) { north_row + 2 } else { north_row + 5 }
  first + person.set_off % 3
}

fn distance(a: Spot, b: Spot) -> Int {
  (a.column - b.column).abs() + (a.row - b.row).abs() * steps_per_row
}

// The two spots share a row or a column.
fn toward(from: Spot, to: Spot, steps: Int) -> Spot {
  Spot {
    column: from.column + (to.column - from.column).sign() * steps,
    row: from.row + (to.row - from.row).sign() * (steps / steps_per_row),
  }
}
