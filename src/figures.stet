// Draws a passerby, two rows tall, with whatever they carry. Each clue has a mark of its own, so
// the game can be played without color.
import extra/tui { Frame, Style }
import ./crowd { Clue, Passerby }
import ./floor { Spot }
import ./hours { Tick }
import ./stage

pub table mark(clue: Clue) -> Str {
  :wet_umbrella    => "☂"
  :rolled_umbrella => "†"
  :scarf           => "§"
  :bag             => "$"
  :suitcase        => "■"
  :running         => "»"
}

pub table style(clue: Clue) -> Style {
  :wet_umbrella    => Style { color: :cyan, bold: true }
  :rolled_umbrella => Style { color: :cyan }
  :scarf           => Style { color: :red, bold: true }
  :bag             => Style { color: :magenta, bold: true }
  :suitcase        => Style { color: :green }
  :running         => Style { color: :yellow, bold: true }
}

// A wet umbrella leaves drips, which lead back to the stairway that it came down.
pub fn draw_drips(edit frame: Frame, person: Passerby, now: Tick) {
  if not person.clues.has(:wet_umbrella) { return }
  for time in now - 16..now {
    if (time - person.arrival) % 4 == 0
        and floor.spot(person, time) is some(spot)
        and spot.row < floor.south_row {
      frame.put(spot.column, spot.row, ".", Style { color: :cyan })
    }
  }
}

pub fn draw(edit frame: Frame, person: Passerby, spot: Spot, now: Tick) {
  ahead = if floor.is_eastbound(person) { 1 } else { -1 }
  Spot { column, row } = spot
  frame.put(column, row - 1, "o", stage.plain)
  frame.put(column, row, if (now - person.arrival) / 2 % 2 == 0 { "Λ" } else { "|" }, stage.plain)
  for clue in person.clues {
    (across, up) = match clue {
      :wet_umbrella | :rolled_umbrella => (ahead, 1)
      :scarf => (-ahead, 1)
      :bag | :suitcase => (ahead, 0)
      :running => (-ahead, 0)
    }

    text = if clue is :running and ahead < 0 { "«" } else { mark(clue) }
    frame.put(column + across, row - up, text, style(clue))
  }
}

// Picks a regular out from the crowd.
pub fn draw_face(edit frame: Frame, spot: Spot) {
  frame.put(spot.column, spot.row, "☺", stage.warm)
}

// It has a space on each side, or a passerby's head could be read as one of its letters.
pub fn draw_name(edit frame: Frame, name: Str, start: Spot) {
  frame.put(start.column - 1, start.row, " {name} ", stage.warm)
}

test "a figure carries its clues, and faces the way that it's going" {
  clues: List<Clue> = [:suitcase, :running, :wet_umbrella]
  east = Passerby { from: :station, to: :buses, set_off: 0, arrival: 0, clues }
  var frame = Frame.new((7, 2))
  draw(edit frame, east, Spot { column: 1, row: 1 }, 0)
  draw(edit frame, Passerby { ..east, from: :stadium }, Spot { column: 5, row: 1 }, 0)
  expect frame.text().lines().map(line => copy line.trim_end()) == [" o☂ ☂o", "»Λ■ ■Λ«"]
}
