// Draws what the player has at hand behind the counter, below the concourse.
import extra/tui { Frame, Style }
import ./evening { Evening }
import ./hours
import ./news { Headline, Verdict }
import ./stage

const top_row = 13
const notices_column = 37

pub table key(headline: Headline) -> Char {
  :raining          => 'r'
  :dry_again        => 'd'
  :trains_stopped   => 't'
  :trains_moving    => 'm'
  :game_ended_early => 'g'
  :sale_on          => 's'
}

pub fn draw(edit frame: Frame, evening: Evening) {
  frame.put(0, top_row, "─".repeat(stage.columns), stage.muted)
  draw_notices(edit frame, evening)
}

// Each headline has a row, with its key and what became of it the last time that it was posted.
fn draw_notices(edit frame: Frame, evening: Evening) {
  frame.put(notices_column - 1, top_row, " Post a notice ", stage.strong)
  for index, headline in Headline.all {
    frame.put(notices_column, top_row + 1 + index, "{key(headline)} ", stage.warm)
    frame.append(headline.title.pad_end(17), stage.plain)

    notice = evening.notices().last_where(posted => posted.headline == headline) else continue
    frame.append("{hours.text(notice.posted)} ", stage.muted)
    if evening.now < notice.checked {
      frame.append("being checked…", stage.muted)
    } else {
      is_fresh = evening.now < notice.checked + 2 * hours.minute
      style = Style { ..verdict_style(notice.verdict), reverse: is_fresh }
      frame.append(verdict_text(notice.verdict), style)
    }
  }
}

fn verdict_text(verdict: Verdict) -> Text {
  if verdict.goodwill == 0 { return verdict.title }
  "{verdict.title} {stage.signed(verdict.goodwill)}"
}

fn verdict_style(verdict: Verdict) -> Style {
  if verdict.goodwill == 0 { return stage.plain }
  Style { color: if verdict.goodwill > 0 { :green } else { :red }, bold: true }
}
