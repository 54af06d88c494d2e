// The report after closing: what it reveals, its chart and minutes, and its pages.
import ../helpers { in_one_line }
import ../hours { at }
import ../town { Event }
import ./evenings { fullest_friday, shower, showers_and_sales }
import ./player { Player, chart_cell, left, right }

// Each takes a row of the report.
fn sales(count: Int) -> List<Event> {
  List.filled_by(count, index => {
    Event { what: :sale, from: at(18, 1 + 2 * index), until: at(18, 2 + 2 * index) }
  })
}

fn count_leads(text: Str) -> Int { [18, 19, 20].sum(hour => text.count(" at {hour}:")) }

test "the town is revealed at closing, and not before" {
  var player = Player.during([shower])
  expect not player.skip_to(at(20, 59)).contains("18:05")
  expect player.wait(1).contains("18:05  Raining             missed")
}

test "a Tuesday's report has all its news and false leads, and an alarm or a meeting each hour" {
  var player = Player.new(3)
  player.skip_to_closing()
  expect player.press("\r\r").contains("a Fire alarm")
  expect not player.press("cw").contains("…") and player.verdicts().is_empty()

  var text = in_one_line(player.skip_to(hours.closing))
  if text.contains("(1 of 2)") { text += in_one_line(player.press(right)) }
  for item in [
    "18:27 Sale on",
    "19:36 Sale on",
    "18:34 Trains stopped",
    "19:00 Trains moving",
    "19:45 Trains stopped",
    "20:15 Trains moving",
    "the flea market at 18:31",
    "the flea market at 19:47",
    "fans giving up at 18:52",
    "a meeting that overran at 19:33",
  ] {
    expect text.contains(item)
  }

  for hour in 18..21 {
    times = List.filled_by(21, index => hours.text(at(hour, 5 + index)))
    expect times.sum(time => text.count("{time} Fire alarm") + text.count("overran at {time}")) == 1
  }

  expect text.count("missed") + count_leads(text) == 10 + 3
}

// The sales are from 18:13:40 to 18:41:40, and from 19:42:45 to 20:16:40.
test "a cell of the chart is shaded if its headline is true as the cell ends" {
  var player = Player.new(showers_and_sales)
  screen = player.skip_to(hours.closing)
  bar = List.filled_by(60, cell => "{chart_cell(screen, "Sale on", at(18, 3 * cell))}").join("")
  expect bar == "·".repeat(4) + "▒".repeat(9) + "·".repeat(21) + "▒".repeat(11) + "·".repeat(15)
}

test "the chart shows a wrong notice, though a true one followed it in the same cell" {
  var player = Player.new(showers_and_sales)
  player.press_at([("r", at(18, 0)), ("d", at(18, 1))])
  screen = player.skip_to(hours.closing)
  expect screen.contains("Goodwill -3 ") and screen.contains("Wrong notices: 1, for -2 goodwill")
  expect screen.contains("Not news: 1, for -1 goodwill")
  expect chart_cell(screen, "Raining", at(18, 0)) == '✗'
}

// The sale starts at 18:13:40, and the walk from the Store is 2 minutes.
test "the report's minutes change just when the verdict does" {
  (minutes, seconds, delay, verdict) = each(
    (13, 40, "posted within 1 min", "a scoop! +3"),
    (20, 40, "posted within 7 min", "a scoop! +3"),
    (20, 45, "posted within 8 min", "early +2"),
    (25, 40, "posted within 12 min", "early +2"),
    (25, 45, "posted within 13 min", "just in time +1"),
    (35, 40, "posted within 22 min", "just in time +1"),
    (35, 45, "posted within 23 min", "true, but late"),
  )

  var player = Player.new(showers_and_sales)
  player.press_at([("s", at(18, minutes) + seconds / 5)])
  expect player.read_report().contains("18:13 Sale on {delay} {verdict} ")
}

test "the report has room for a long delay beside its verdict" {
  var player = Player.during([Event { what: :called_off, from: at(18, 45), until: at(19, 7) }])
  player.press_at([("g", hours.closing - 1)])
  expect player.read_report()
    .contains("18:45 Game ended early posted within 135 min true, but late")
}

test "a report of any length can be read in full, a page at a time" {
  count = each(0..32)
  var player = Player.during(sales(count))
  player.skip_to_closing()
  pages = Set.of([player.screen()] + List.filled_by(3, _ => player.press(right))).keys()
  expect pages.sum(page => page.count("missed")) == count
  expect pages.all(page => page.contains("first true report") and page.contains("q quit"))
  expect pages[0].contains("turn the page") == (count > 9)
  last = pages[pages.size - 1]
  expect last.contains("False leads: none") and last.contains("Wrong notices: none")
}

test "the fullest report can be read in two pages, whichever rushes are news" {
  news = each(0..512)
  var player = Player.during(fullest_friday(news))
  text = in_one_line(player.skip_to(hours.closing)) + in_one_line(player.press(right))
  news_count = List.filled_by(9, index => (news >> index) & 1).sum()
  expect text.count("missed") == 9 + news_count and count_leads(text) == 16 - news_count
  for event in fullest_friday(news) {
    time = hours.text(event.from)
    expect text.contains("{event.what.title} at {time}")
      != (event.what is :rain | :stoppage | :called_off | :fire_alarm | :coach_canceled
        | :swan_loose)
  }

  expect text.contains("Wrong notices: none Not news: none enter") and text.contains("(2 of 2)")
}

test "the report's pages turn both ways, and stop at each end" {
  var player = Player.during(sales(20))
  player.skip_to_closing()
  first = player.screen()
  expect first.contains("(1 of 2)") and player.press(left) == first
  second = player.press(right)
  expect second.contains("(2 of 2)") and player.press(right) == second
  expect player.press("??") == second and player.press(left) == first
}

test "Enter leaves the report from a later page, and the next report opens at its first" {
  var player = Player.during(sales(20))
  player.skip_to_closing()
  expect player.press(right + "\r\r").contains("Tuesday 18:00")
  expect player.skip_to(hours.closing).contains("Tuesday 21:00") and player.app.report_page == 0
}
