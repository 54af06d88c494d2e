// Draws the report after closing, which reveals the town beside what the player posted.
import extra/tui { Frame, Run, Style }
import ./board { Notice }
import ./counter
import ./hours { Tick, minute }
import ./news { Headline, News, Verdict }
import ./schedule
import ./stage
import ./town { Town }

const chart_row = 2
const chart_column = 18
const ticks_per_cell = 3 * minute
const legend_row = 7
const news_row = 8
const not_news_column = 41

// The chart has a bar for each of these, which also carries the notices that it's over.
const bars: List<(Headline, Headline?, tui.Color)> = [
  (:raining, :dry_again, :cyan),
  (:trains_stopped, :trains_moving, :yellow),
  (:game_ended_early, none, :blue),
  (:sale_on, none, :magenta),
]

// How the chart shows a notice, from best to worst.
table Mark | symbol: Str | meaning: Str {
  news     | "✓"         | "first true report"
  not_news | "="         | "true, but not news"
  wrong    | "✗"         | "wrong"
}

table mark_of(verdict: Verdict) -> Mark {
  :scoop or :early or :in_time or :late => :news
  :repeated or :not_news                => :not_news
  :wrong                                => :wrong
}

pub fn draw(edit frame: Frame, town: Town, notices: [Notice]) {
  draw_chart(edit frame, town, notices)
  draw_legend(edit frame)

  all_news = news.all_in(town)
  for index, item in all_news { draw_news(edit frame, news_row + index, town, item, notices) }

  var row = news_row + all_news.size + 1
  for line in tui.wrap(false_leads(town), stage.columns - 2) {
    frame.put_row(1, row, line)
    row += 1
  }

  frame.put_row(1, row, mistakes("Wrong notices", :wrong, notices))
  frame.put_row(not_news_column, row, mistakes("Not news", :not_news, notices))
}

fn column_of(time: Tick) -> Int { chart_column + (time - hours.opening) / ticks_per_cell }

fn draw_chart(edit frame: Frame, town: Town, notices: [Notice]) {
  for time in hours.opening..hours.closing by 30 * minute {
    frame.put(column_of(time), chart_row, hours.text(time), stage.muted)
  }

  for index, (headline, opposite, color) in bars {
    row = chart_row + 1 + index
    frame.put(1, row, headline.title, stage.plain)
    for time in hours.opening..hours.closing by ticks_per_cell {
      is_true = headline.is_true(town, time + ticks_per_cell - 1)
      (text, style) = if is_true { ("▒", Style { color }) } else { ("·", stage.muted) }
      frame.put(column_of(time), row, text, style)
    }

    // Notices can share a cell, so the worst is drawn last, where nothing can hide it.
    for notice in notices.sorted_by(notice => Int(mark_of(notice.verdict))) {
      if notice.headline != headline and some(notice.headline) != opposite { continue }
      symbol = mark_of(notice.verdict).symbol
      frame.put(column_of(notice.posted), row, symbol, counter.verdict_style(notice.verdict))
    }
  }
}

fn draw_legend(edit frame: Frame) {
  frame.put(chart_column, legend_row, "", stage.plain)
  for mark in Mark.all {
    frame.append(mark.symbol, stage.plain)
    frame.append(" {mark.meaning}   ", stage.muted)
  }
}

fn draw_news(edit frame: Frame, row: Int, town: Town, item: News, notices: [Notice]) {
  frame.put(1, row, "{hours.text(item.broke)}  ", stage.muted)
  frame.append(item.headline.title.pad_end(20), stage.plain)
  notice = notices.first_where(notice => is_about(notice, item, town))
    else return frame.append("missed", stage.muted)

  delay = (notice.posted - item.broke) / minute
  frame.append("posted {delay} min later".pad_end(22), stage.plain)
  frame.append(counter.verdict_text(notice.verdict), counter.verdict_style(notice.verdict))
}

fn is_about(notice: Notice, item: News, town: Town) -> Bool {
  notice.headline == item.headline
    and notice.headline.is_true(town, notice.posted)
    and notice.headline.broke_at(town, notice.posted) == item.broke
}

// Clouds that did bring rain weren't a false lead.
fn false_leads(town: Town) -> List<Run> {
  leads = town.events.filter(event => {
    schedule.red_herrings.has(event.what)
      and not (event.what is :clouds and town.is_on(:rain, event.until))
  })

  texts = leads.map(event => "{event.what.title} at {hours.text(event.from)}")
  labeled("False leads", texts.join(", "))
}

fn mistakes(label: Str, mark: Mark, notices: [Notice]) -> List<Run> {
  marked = notices.filter(notice => mark_of(notice.verdict) == mark)
  cost = marked.sum(notice => notice.verdict.goodwill)
  labeled(label, if marked.is_empty() { "" } else { "{marked.size}, for {cost} goodwill" })
}

fn labeled(label: Str, text: Str) -> List<Run> {
  [
    Run { text: "{label}: ", style: stage.strong },
    Run { text: if text.is_empty() { "none" } else { text } },
  ]
}
