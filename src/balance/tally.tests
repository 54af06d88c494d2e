// The tally as a player reads it from the screen, and the two simple players who go by it alone.
import ../counter
import ../crowd { Clue }
import ../evening { Evening }
import ../figures
import ../helpers { picture }
import ../hours { minute }
import ../news { Headline }
import ../places { Place }
import ../rushes { Rush }
import ./watcher { act_on, is_snack_time, post_once_an_hour }

// The tally as it's drawn, with a strip of cells for each stairway.
pub type Tally { strips: List<List<Char>> }

pub fn Tally.new(evening: Evening) -> Tally {
  screen = picture(counter.draw, evening)
  Tally { strips: screen.lines()[14..20].map(row => copy row.char_list()[9..33]) }
}

// How many of that stairway's last cells have the clue's mark. Eight are about three minutes.
pub fn Tally.count(self, clue: Clue, from: Place, cells: Size = 8) -> Int {
  mark = figures.mark(clue).char_list()[0]
  @strips[Int(from)].last_items(cells).count(cell => cell == mark)
}

pub fn Tally.shows(self, clue: Clue, from: [Place]) -> Bool {
  from.any(place => @count(clue, place) > 0)
}

pub fn read_tally(edit evening: Evening, edit beliefs: Set<Headline>) {
  tally = Tally.new(evening)
  is_exodus = tally.count(:scarf, :stadium) >= 4 and not is_snack_time(evening.now)
  act_on((clue, from) => tally.count(clue, from), is_exodus, edit evening, edit beliefs)
}

pub fn gamble(edit evening: Evening, edit beliefs: Set<Headline>) {
  read_tally(edit evening, edit beliefs)
  if not (5 * minute < evening.now % hours.hour < 35 * minute) { return }
  tally = Tally.new(evening)
  for rush in Rush.all {
    if tally.count(rush.clue, rush.from) >= 2 { post_once_an_hour(edit evening, rush.headline) }
  }
}
