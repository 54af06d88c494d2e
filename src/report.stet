// Draws the report after closing, which reveals the town beside what the player posted.
import extra/tui { Frame, Run, Style }
import ./board { Notice }
import ./counter
import ./hours { Tick, minute }
import ./news { Headline, News, Verdict }
import ./rushes { Rush }
import ./schedule
import ./stage
import ./town { Town }

const chart_row = 2
const chart_column = 18
const ticks_per_cell = 3 * minute
const not_news_column = 41

// A headline's row of the chart, which also carries the notices that it's over.
type Bar = (Headline, Headline?, tui.Color)

const all_bars: List<Bar> = [
  (:raining, :dry_again, :cyan),
  (:trains_stopped, :trains_moving, :yellow),
  (:game_ended_early, none, :blue),
  (:sale_on, none, :magenta),
  (:fire_alarm, none, :red),
  (:coach_canceled, none, :green),
  (:swan_loose, none, :usual),
]

// How the chart shows a notice, from best to worst.
table Mark | symbol: Str | meaning: Str {
  news     | "✓"         | "first true report"
  not_news | "="         | "true, but not news"
  wrong    | "✗"         | "wrong"
}

table mark_of(verdict: Verdict) -> Mark {
  :scoop or :early or :in_time or :late => :news
  :repeated or :not_news                => :not_news
  :wrong                                => :wrong
}

type Row = List<Run>

pub fn page_count(town: Town, notices: [Notice], headlines: [Headline]) -> Int {
  pages(town, notices, headlines).size
}

// `headlines` are those that were on the board.
pub fn draw(edit frame: Frame, town: Town, notices: [Notice], headlines: [Headline], page: Int) {
  draw_chart(edit frame, town, notices, headlines)
  draw_legend(edit frame, legend_row(headlines))
  for index, row in pages(town, notices, headlines)[page] {
    frame.put_row(1, legend_row(headlines) + 1 + index, row)
  }
}

fn bars(headlines: [Headline]) -> List<Bar> { all_bars.filter(bar => headlines.has(bar.0)) }

fn legend_row(headlines: [Headline]) -> Int { chart_row + 1 + bars(headlines).size }

// What goes between the legend and the keys. The summary stays in one piece, on the last page.
fn pages(town: Town, notices: [Notice], headlines: [Headline]) -> List<List<Row>> {
  room = stage.rows - 2 - legend_row(headlines)
  news_rows = news.all_in(town).map(item => describe(item, town, notices))
  summary = tui.wrap(false_leads(town), stage.columns - 2) + [mistakes(notices)]

  var filled: List<List<Row>> = news_rows.chunks(room).map(rows => copy rows)
  if edit filled.last() is some(last) and last.size + 1 + summary.size <= room {
    last.push([])
    last += summary
  } else {
    filled.push(summary)
  }

  filled
}

fn column_of(time: Tick) -> Int { chart_column + (time - hours.opening) / ticks_per_cell }

fn draw_chart(edit frame: Frame, town: Town, notices: [Notice], headlines: [Headline]) {
  for time in hours.opening..hours.closing by 30 * minute {
    frame.put(column_of(time), chart_row, hours.text(time), stage.muted)
  }

  for index, (headline, opposite, color) in bars(headlines) {
    row = chart_row + 1 + index
    frame.put(1, row, headline.title, stage.plain)
    for time in hours.opening..hours.closing by ticks_per_cell {
      is_true = headline.is_true(town, time + ticks_per_cell - 1)
      (text, style) = if is_true { ("▒", Style { color }) } else { ("·", stage.muted) }
      frame.put(column_of(time), row, text, style)
    }

    // Notices can share a cell, so the worst is drawn last, where nothing can hide it.
    for notice in notices.sorted_by(notice => Int(mark_of(notice.verdict))) {
      if notice.headline != headline and some(notice.headline) != opposite { continue }
      symbol = mark_of(notice.verdict).symbol
      frame.put(column_of(notice.posted), row, symbol, counter.verdict_style(notice))
    }
  }
}

fn draw_legend(edit frame: Frame, row: Int) {
  frame.put(chart_column, row, "", stage.plain)
  for mark in Mark.all {
    frame.append(mark.symbol, stage.plain)
    frame.append(" {mark.meaning}   ", stage.muted)
  }
}

fn describe(item: News, town: Town, notices: [Notice]) -> Row {
  row: Row = [
    Run { text: "{hours.text(item.broke)}  ", style: stage.muted },
    Run { text: item.headline.title.pad_end(20) },
  ]

  notice = notices.first_where(notice => is_about(notice, item, town))
    else return row + [Run { text: "missed", style: stage.muted }]
  delay = minutes_taken(notice.posted - item.broke)
  row + [
    Run { text: "posted within {delay} min".pad_end(23) },
    Run { text: counter.verdict_text(notice), style: counter.verdict_style(notice) },
  ]
}

// How the report gives the age of the news that a notice was about.
fn minutes_taken(age: Int) -> Int {
  // Someone who takes these minutes to the guide's scale gets the verdict that the notice got.
  claim every headline: Headline {
    news.reward(headline, result * minute) == headline.promptness(age).base_pay
  }

  max(age.ceil_div(minute), 1)
}

fn is_about(notice: Notice, item: News, town: Town) -> Bool {
  notice.headline == item.headline
    and notice.headline.is_true(town, notice.posted)
    and notice.headline.broke_at(town, notice.posted) == item.broke
}

// Clouds that did bring rain weren't a false lead.
fn false_leads(town: Town) -> Row {
  leads = town.events.filter(event => {
    is_lookalike = Rush.all.any(rush => rush.lookalike == event.what)
    (is_lookalike or schedule.red_herrings.has(event.what))
      and not (event.what is :clouds and town.is_on(:rain, event.until))
  })

  texts = leads.map(event => "{event.what.title} at {hours.text(event.from)}")
  labeled("False leads", texts.join(", "))
}

fn mistakes(notices: [Notice]) -> Row {
  wrong = total("Wrong notices", :wrong, notices)
  gap = not_news_column - 1 - wrong.sum(run => run.text.size)
  wrong + [Run { text: " ".repeat(gap) }] + total("Not news", :not_news, notices)
}

fn total(label: Str, mark: Mark, notices: [Notice]) -> Row {
  marked = notices.filter(notice => mark_of(notice.verdict) == mark)
  cost = marked.sum(notice => notice.pay)
  labeled(label, if marked.is_empty() { "" } else { "{marked.size}, for {cost} goodwill" })
}

fn labeled(label: Str, text: Str) -> Row {
  [
    Run { text: "{label}: ", style: stage.strong },
    Run { text: if text.is_empty() { "none" } else { text } },
  ]
}
