// The places upstairs. Each has its own stairway down to the concourse.

pub type Wall = north | south

pub const kiosk_column = 40

// `walk_minutes` is the least time that anyone takes from the place to the foot of its stairway.
// `column` is where along the wall that stairway is.
pub table Place | title: Str | walk_minutes: Int | is_outdoors: Bool | wall: Wall | column: Int {
  station       | "Station"  | 1                 | false             | :north     | 7
  store         | "Store"    | 2                 | false             | :north     | 29
  offices       | "Offices"  | 4                 | true              | :north     | 50
  stadium       | "Stadium"  | 6                 | true              | :north     | 72
  park          | "Park"     | 2                 | true              | :south     | 16
  buses         | "Buses"    | 3                 | true              | :south     | 63
}
