// Draws the concourse from above: its walls, shops and stairways, and the player's kiosk.
import extra/tui { Frame, Style }
import ./places { Place, Wall }
import ./stage

const north_row = 2
const south_row = 11
const kiosk_column = 40

const shops: [(Wall, Int, Str)] = [
  (:north, 18, "noodles"),
  (:north, 40, "keys cut"),
  (:north, 61, "flowers"),
  (:south, 6, "barber"),
  (:south, 27, "books"),
  (:south, 53, "coffee"),
  (:south, 73, "watches"),
]

fn wall_row(wall: Wall) -> Int {
  if wall is :north { north_row } else { south_row }
}

pub fn draw(edit frame: Frame) {
  for wall in Wall.all {
    frame.put(0, wall_row(wall), "━".repeat(stage.columns), stage.muted)
  }

  for (wall, column, name) in shops {
    stage.put_centered(edit frame, column, wall_row(wall), " {name} ", stage.muted)
  }

  for place in Place.all { draw_stairway(edit frame, place) }
  draw_kiosk(edit frame)
}

fn draw_stairway(edit frame: Frame, place: Place) {
  stage.put_centered(edit frame, place.column, wall_row(place.wall), "┫≡≡≡≡≡┣", stage.plain)

  sign = " {place.title} {place.walk_minutes} min "
  sign_row = if place.wall is :north { north_row - 1 } else { south_row + 1 }
  color: tui.Color = if place.is_outdoors { :green } else { :usual }
  stage.put_centered(edit frame, place.column, sign_row, sign, Style { color, reverse: true })
}

fn draw_kiosk(edit frame: Frame) {
  for row, line in ["▄▀▄▀▄▀▄▀▄▀▄", "█ ▤▤ ☻ ▤▤ █", "▀▀ KIOSK ▀▀"] {
    stage.put_centered(edit frame, kiosk_column, south_row - 1 + row, line, stage.warm)
  }
}
