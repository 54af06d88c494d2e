// Draws the latest talk at the kiosk: the regulars' remarks, and who has been won or lost.
import extra/tui { Frame, Style }
import ./evening { Evening }
import ./hours { Tick }
import ./regulars { Regular, Remark }
import ./stage

const top_row = 20
const row_count = 2
const reading_time = hours.minute

data Line { at: Tick, text: Text, style: Style }

pub fn draw(edit frame: Frame, evening: Evening) {
  lines = (remarks(evening) + comings_and_goings(evening)).sorted_by(line => line.at)
  if lines.is_empty() { frame.put(1, top_row + 1, silence(evening), stage.muted) }

  shown = lines.first_items(turns(lines).count(turn => turn <= evening.now))
  for index, line in shown.last_items(row_count) {
    is_fresh = evening.now < line.at + 5 * hours.minute
    frame.put(1, top_row + index, "{hours.text(line.at)} ", stage.muted)
    frame.append(line.text, if is_fresh { line.style } else { stage.plain })
  }
}

// When each line appears. It waits until there's been time to read the one that it will push off.
fn turns(lines: [Line]) -> List<Tick> {
  var times = List<Tick>()
  for index, line in lines {
    has_room = index < row_count
    times.push(
      if has_room { line.at } else { max(line.at, times[index - row_count] + reading_time) }
    )
  }

  times
}

fn silence(evening: Evening) -> Str {
  if regulars.won_by(evening.goodwill()).is_empty() {
    "Nobody talks to a stranger. Be right, and be early, to win a regular."
  } else {
    "Your regulars have had nothing to say yet."
  }
}

fn remarks(evening: Evening) -> List<Line> {
  evening.remarks()
    .map(heard => Line { at: heard.at, text: quote(heard.remark), style: stage.warm })
}

fn quote(remark: Remark) -> Text {
  "{remark.by.title} ({remark.by.haunt.title}): “{remark.text()}”"
}

// Goodwill only changes when a verdict comes back.
fn comings_and_goings(evening: Evening) -> List<Line> {
  var lines = List<Line>()
  for at in Set.of(evening.notices().map(notice => notice.checked)) {
    if at > evening.now { continue }
    for customer in Regular.all {
      match (evening.is_regular(customer, at - 1), evening.is_regular(customer, at)) {
        (false, true) => {
          text = "{customer.title}, who comes from the {customer.haunt.title}, is now a regular."
          lines.push(Line { at, text, style: stage.good })
        }
        (true, false) => {
          text = "{customer.title} no longer trusts your notices."
          lines.push(Line { at, text, style: stage.bad })
        }
        (true, true) | (false, false) => {}
      }
    }
  }

  lines
}
