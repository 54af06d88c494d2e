// Draws the concourse from above: its walls, shops and stairways, the kiosk and the crowd.
import extra/tui { Frame, Style }
import ./evening { Evening }
import ./figures
import ./floor { Spot, north_row, south_row }
import ./name_tags { Face }
import ./places { Place, Wall, kiosk_column }
import ./regulars { Regular }
import ./stage

const shops: [(Wall, Int, Str)] = [
  (:north, 18, "noodles"),
  (:north, 40, "keys cut"),
  (:north, 61, "flowers"),
  (:south, 6, "barber"),
  (:south, 27, "books"),
  (:south, 53, "coffee"),
  (:south, 73, "watches"),
]

fn wall_row(wall: Wall) -> Int {
  if wall is :north { north_row } else { south_row }
}

pub fn draw(edit frame: Frame, evening: Evening) {
  for wall in Wall.all {
    frame.put(0, wall_row(wall), "━".repeat(stage.columns), stage.muted)
  }

  for (wall, column, name) in shops {
    stage.put_centered(edit frame, column, wall_row(wall), " {name} ", stage.muted)
  }

  for place in Place.all { draw_stairway(edit frame, place) }
  draw_kiosk(edit frame)
  draw_crowd(edit frame, evening)
}

fn draw_crowd(edit frame: Frame, evening: Evening) {
  // Only a regular is picked out by name.
  claim before figures.draw_name(_, name, _) {
    any customer: Regular {
      customer.title == name and evening.goodwill() >= customer.goodwill_needed
    }
  }

  now = evening.now
  people = evening.passersby(now - floor.longest_crossing)
  for person in people { figures.draw_drips(edit frame, person, now) }

  // Those with clues are drawn last, so that nobody without one hides them.
  for person in people.sorted_by(person => person.clues.size) {
    if floor.spot(person, now) is some(spot) { figures.draw(edit frame, person, spot, now) }
  }

  var faces = List<Face>()
  for person in people {
    remark = person.remark else continue
    if evening.is_regular(remark.by, now) and floor.spot(person, now) is some(feet) {
      faces.push(Face { owner: remark.by, spot: Spot { ..feet, row: feet.row - 1 } })
    }
  }

  for face in faces { figures.draw_face(edit frame, face.spot) }
  for tag in name_tags.for_faces(faces) {
    figures.draw_name(edit frame, tag.owner.title, tag.start)
  }
}

fn draw_stairway(edit frame: Frame, place: Place) {
  stage.put_centered(edit frame, place.column, wall_row(place.wall), "┫≡≡≡≡≡┣", stage.plain)

  sign = " {place.title} {place.walk_minutes} min "
  sign_row = if place.wall is :north { north_row - 1 } else { south_row + 1 }
  color: tui.Color = if place.is_outdoors { :green } else { :usual }
  stage.put_centered(edit frame, place.column, sign_row, sign, Style { color, reverse: true })
}

fn draw_kiosk(edit frame: Frame) {
  for row, line in ["▄▀▄▀▄▀▄▀▄▀▄", "█ ▤▤ ☻ ▤▤ █", "▀▀ KIOSK ▀▀"] {
    stage.put_centered(edit frame, kiosk_column, south_row - 1 + row, line, stage.warm)
  }
}
