import random
import ./crowd { Passerby }
import ./floor
import ./places { Place }
import ./regulars { Remark }
import ./stage

fn face_at(owner: Regular, column: Int, row: Int) -> Face {
  Face { owner, spot: Spot { column, row } }
}

test "two names are both shown as long as there's a space between them" {
  (gap, count) = each((8, 1), (9, 2))
  expect for_faces([face_at(:ito, 30, 8), face_at(:osei, 30 + gap, 8)]).size == count
}

test "a name moves beside its owner, rather than hide a face that's just under the north wall" {
  (column, start) = each((7, 10), (72, 62))
  expect for_faces([face_at(:osei, column, 4), face_at(:noor, column, 3)])
    == [Tag { owner: :osei, start: Spot { column: start, row: 4 } }]
}

// Every cell that a regular's face passes through, on any way across the concourse.
fn face_spots() -> List<Spot> {
  remark = Remark { by: :ito, about: :rain, wording: 0 }
  var spots = Set<Spot>()
  for from in Place.all {
    for to in Place.all.filter(to => (to.column < kiosk_column) != (from.column < kiosk_column)) {
      person = Passerby { from, to, set_off: 0, arrival: 0, clues: [], remark }
      for time in 0..floor.longest_crossing {
        if floor.spot(person, time) is some(feet) {
          _ = spots.add(Spot { ..feet, row: feet.row - 1 })
        }
      }
    }
  }

  spots.keys()
}

test "however many crowd around a stairway, a name is shown, and all are on the floor" (seed: Int) {
  var rng = random.new(seed)
  stairway = each(Place.all).column
  spots = face_spots().filter(spot => (spot.column - stairway).abs() <= 2)
  for _ in 0..100 {
    faces = rng.sample(Regular.all, rng.between(1, 8))
      .map(owner => Face { owner, spot: spots[rng.below(spots.size)] })
    tags = for_faces(faces)
    expect tags.is_empty() == faces.all(face => face.spot.row <= north_row + 1)
    for tag in tags {
      expect north_row < tag.start.row < floor.south_row - 1
      expect 0 < tag.start.column < stage.columns - tag.owner.title.size
    }
  }
}
