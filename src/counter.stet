// Draws what the player has at hand behind the counter, below the concourse.
import extra/tui { Frame, Style }
import ./board { Notice }
import ./crowd { Clue, Passerby }
import ./evening { Evening }
import ./figures
import ./hours { Tick }
import ./news { Headline }
import ./places { Place }
import ./stage

const top_row = 13
const notices_column = 37
const legend_row = 22

// The headlines fill two columns. This has where each begins, and the room that it has for a title.
const board_columns = [(notices_column, 17), (60, 15)]
const board_rows = 5

// The tally is a strip of cells for each stairway, which covers the last ten minutes.
const tally_column = 9
const tally_cells = 24
const ticks_per_cell = 5

pub table key(headline: Headline) -> Char {
  :raining          => 'r'
  :dry_again        => 'd'
  :trains_stopped   => 't'
  :trains_moving    => 'm'
  :game_ended_early => 'g'
  :sale_on          => 's'
  :fire_alarm       => 'a'
  :coach_canceled   => 'c'
  :swan_loose       => 'w'
}

pub fn draw(edit frame: Frame, evening: Evening) {
  frame.put(0, top_row, "─".repeat(stage.columns), stage.muted)
  draw_tally(edit frame, evening)
  draw_notices(edit frame, evening)
  draw_newest_verdict(edit frame, evening)
  draw_legend(edit frame)
}

// Shows what came down each stairway and when. To see where it went, the player has to watch.
fn draw_tally(edit frame: Frame, evening: Evening) {
  frame.put(0, top_row, " Down the stairs, last 10 min ", stage.strong)
  first_cell = evening.now / ticks_per_cell - tally_cells + 1
  people = evening.passersby(first_cell * ticks_per_cell - 1)
  for index, place in Place.all {
    row = top_row + 1 + index
    frame.put(1, row, place.title, stage.plain)
    frame.put(tally_column + tally_cells, row, "│", stage.muted)
    for offset in 0..tally_cells {
      cell = first_cell + offset
      arrivals =
        people.filter(person => person.from == place and person.arrival / ticks_per_cell == cell)
      (text, style) = tally_mark(arrivals, cell)
      frame.put(tally_column + offset, row, text, style)
    }
  }
}

// A cell has room for one clue, so neighboring cells take turns when there are several.
fn tally_mark(arrivals: [Passerby], cell: Int) -> (Text, Style) {
  if arrivals.is_empty() { return (" ", stage.plain) }
  clues = arrivals.flat_map(person => person.clues)
  if clues.is_empty() { return ("·", stage.plain) }
  clue = clues[cell % clues.size]
  (figures.mark(clue), figures.style(clue))
}

fn draw_legend(edit frame: Frame) {
  frame.put(1, legend_row, "", stage.plain)
  for clue in Clue.all {
    frame.append(figures.mark(clue), figures.style(clue))
    frame.append(" {clue.name.replace("_", " ")}  ", stage.muted)
  }
}

// Each headline has its key, and what it earned the last time that it was posted.
fn draw_notices(edit frame: Frame, evening: Evening) {
  frame.put(notices_column - 1, top_row, " Post a notice ", stage.strong)
  for index, headline in evening.headlines {
    (column, title_width) = board_columns[index / board_rows]
    frame.put(column, top_row + 1 + index % board_rows, "{key(headline)} ", stage.warm)
    frame.append(headline.title.pad_end(title_width), stage.plain)

    notice = evening.notices().last_where(posted => posted.headline == headline) else continue
    if evening.now < notice.checked {
      frame.append(" …", stage.plain)
    } else {
      amount = stage.signed(notice.pay)
      frame.append(amount.pad_start(2), notice_style(notice, evening.now))
    }
  }

  if evening.notices().any(notice => evening.now < notice.checked) {
    stage.put_right(edit frame, top_row, " … being checked ", stage.plain)
  }
}

// Verdicts come back in the order that their notices were posted.
fn draw_newest_verdict(edit frame: Frame, evening: Evening) {
  notice = evening.notices().last_where(posted => posted.checked <= evening.now) else return
  frame.put(notices_column, top_row + 1 + board_rows, "{notice.headline.title} ", stage.plain)
  frame.append("{hours.text(notice.posted)} ", stage.muted)
  frame.append(verdict_text(notice), notice_style(notice, evening.now))
}

fn notice_style(notice: Notice, now: Tick) -> Style {
  is_fresh = now < notice.checked + 2 * hours.minute
  Style { ..verdict_style(notice), reverse: is_fresh }
}

pub fn verdict_text(notice: Notice) -> Text {
  if notice.pay == 0 { return notice.verdict.title }
  "{notice.verdict.title} {stage.signed(notice.pay)}"
}

pub fn verdict_style(notice: Notice) -> Style {
  if notice.pay == 0 { return stage.plain }
  if notice.pay > 0 { stage.good } else { stage.bad }
}
