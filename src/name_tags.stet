// Decides where the regulars' names go on the floor, so that each one that's shown can be read.
import ./floor { Spot, north_row }
import ./places { kiosk_column }
import ./regulars { Regular }

pub data Face { owner: Regular, spot: Spot }

// `start` is the cell for the first letter of the owner's name.
pub data Tag { owner: Regular, start: Spot }

// Whether the name, or the space on either side of it, is in that cell.
fn Tag.takes_up(self, cell: Spot) -> Bool {
  cell.row == @start.row and @start.column - 1 <= cell.column <= @start.column + @owner.title.size
}

fn Tag.touches(self, other: Tag) -> Bool { @takes_up(other.start) or other.takes_up(@start) }

// The column after the name's last letter.
spec fn end_of(tag: Tag) -> Int { tag.start.column + tag.owner.title.size }

spec fn are_apart(a: Tag, b: Tag) -> Bool {
  a.start.row != b.start.row or end_of(a) < b.start.column or end_of(b) < a.start.column
}

// Where names don't all fit, those of the earlier faces are kept.
pub fn for_faces(faces: [Face]) -> List<Tag> {
  claim every tag in result {
    any face in faces { face.owner == tag.owner }
  }

  // No name hides a face, and there's a space between any two names on a row.
  claim every tag in result {
    every face in faces {
      face.spot.row != tag.start.row or not (tag.start.column <= face.spot.column < end_of(tag))
    }
  }

  claim every later in 0..result.size {
    every earlier in 0..later { are_apart(result[earlier], result[later]) }
  }

  var tags = List<Tag>()
  for face in faces {
    for tag in choices(face) {
      if not faces.any(other => tag.takes_up(other.spot))
          and not tags.any(other => tag.touches(other)) {
        tags.push(tag)
        break
      }
    }
  }

  tags
}

// Where a name may go, best first.
fn choices(face: Face) -> List<Tag> {
  Face { owner, spot } = face
  width = owner.title.size
  above = Spot { column: spot.column - width / 2, row: spot.row - 1 }
  if above.row <= north_row { return [] }
  if above.row > north_row + 1 { return [Tag { owner, start: above }] }

  // A face that's in the way here is too near the wall to have a name, so to leave this one out
  // could leave none. It moves to the side that has more room, beyond any umbrella.
  beside = if spot.column < kiosk_column { spot.column + 3 } else { spot.column - 2 - width }
  [Tag { owner, start: above }, Tag { owner, start: Spot { ..spot, column: beside } }]
}
