import random
import ./board { Board }
import ./helpers { busy_town, fullest_without_rushes }
import ./hours { at }
import ./town { Event, Happening }

const mondays_headlines: List<Headline> = Headline.all[..6]

fn text_of(board: Board, headlines: [Headline] = Headline.all, page: Int = 0) -> Text {
  var frame = Frame.new((stage.columns, stage.rows))
  draw(edit frame, board.town, board.notices, headlines, page)
  frame.text()
}

fn last_page(board: Board) -> Text {
  text_of(board, page: page_count(board.town, board.notices, Headline.all) - 1)
}

test "the report sets each piece of news beside the notice that broke it" {
  var board = Board.new(Town {
    events: [
      Event { what: :fountain_show, from: at(18, 5), until: at(18, 17) },
      Event { what: :clouds, from: at(18, 25), until: at(18, 30) },
      Event { what: :rain, from: at(18, 30), until: at(19, 0) },
      Event { what: :rain, from: at(20, 0), until: at(20, 30) },
    ],
  })

  board.post(:raining, at(18, 9))
  board.post(:dry_again, at(19, 9))
  board.post(:raining, at(20, 3))
  board.post(:raining, at(20, 9))

  lines = text_of(board, mondays_headlines).lines().map(line => copy line.trim())
  expect lines[3] == "Raining          ···✗······▒▒▒▒▒▒▒▒▒▒···✓················▒✓▒=▒▒▒▒▒▒··········"
  expect lines[7..15] == [
    "✓ first true report   = true, but not news   ✗ wrong",
    "18:30  Raining             missed",
    "19:00  Dry again           posted within 9 min    early +2",
    "20:00  Raining             posted within 3 min    a scoop! +3",
    "20:30  Dry again           missed",
    "",
    "False leads: the fountain show at 18:05",
    "Wrong notices: 1, for -2 goodwill       Not news: 1, for -1 goodwill",
  ]
}

test "the busiest report leaves the last row for the keys" (seed: Int) {
  var rng = random.new(seed)
  lines = last_page(Board.new(busy_town(edit rng))).lines().map(line => copy line)
  expect lines[..stage.rows - 1].any(line => line.contains("Wrong notices: none"))
}

test "each false lead is called what it was" {
  (what, title) = each(
    (Happening.clouds, "dark clouds"),
    (:fountain_show, "the fountain show"),
    (:late_train, "a late train"),
    (:late_bus, "a late bus"),
    (:ordinary_meeting, "a meeting that overran"),
    (:rout, "fans giving up"),
    (:flea_market, "the flea market"),
    (:meeting_rush, "a meeting that overran"),
    (:coach_delayed, "a delayed coach"),
    (:running_club, "the running club"),
  )

  town = Town { events: [Event { what, from: at(19, 0), until: at(19, 4) }] }
  expect text_of(Board.new(town)).contains("False leads: {title} at 19:00")
}

test "each notice is marked on the bar for its own story, and on no other" {
  (headline, bar) = each(
    (Headline.raining, "Raining"),
    (:dry_again, "Raining"),
    (:trains_stopped, "Trains stopped"),
    (:trains_moving, "Trains stopped"),
    (:game_ended_early, "Game ended early"),
    (:sale_on, "Sale on"),
    (:fire_alarm, "Fire alarm"),
    (:coach_canceled, "Coach canceled"),
    (:swan_loose, "Swan loose"),
  )

  var board = Board.new(Town {})
  board.post(headline, at(19, 0))
  page = text_of(board)
  marked = page.lines()[3..10].filter(line => line.chars.any(cell => cell is '✓' | '=' | '✗'))
  expect marked.size == 1 and marked[0].starts_with(" {bar} ")
}

// An evening on which any headline may be posted at any tick, about once in `gap` ticks.
fn posted_at_random(seed: Int, gap: Int) -> Board {
  var rng = random.new(seed)
  var board = Board.new(busy_town(edit rng))
  for time in hours.opening..hours.closing {
    if rng.below(gap) == 0 { board.post(Headline.all[rng.below(Headline.all.size)], time) }
  }

  board
}

// From the top of the chart down.
const stories: List<List<Headline>> = [
  [:raining, :dry_again],
  [:trains_stopped, :trains_moving],
  [:game_ended_early],
  [:sale_on],
  [:fire_alarm],
  [:coach_canceled],
  [:swan_loose],
]

test "each cell of the chart has the mark of the worst notice in it, or none" (seed: Int) {
  board = posted_at_random(seed, each(1, 10, 100))
  page = text_of(board)
  for index, story in stories {
    for cell, mark in page.lines()[3 + index].char_list()[18..78] {
      from = at(18, 3 * cell)
      notices = board.notices.filter(notice => {
        story.has(notice.headline) and from <= notice.posted < from + 3 * minute
      })

      expect (mark == '✗') == notices.any(notice => notice.verdict is :wrong)
      expect (mark is '✗' | '=') == notices.any(notice => notice.verdict.base_pay < 0)
      expect (mark is '✗' | '=' | '✓') == not notices.is_empty()
    }
  }
}

test "the report's last line counts every notice that cost something" (seed: Int) {
  board = posted_at_random(seed, each(1, 10))
  wrong = board.notices.count(notice => notice.verdict.base_pay == -2)
  stale = board.notices.count(notice => notice.verdict.base_pay == -1)
  page = last_page(board)
  expect page.lines()[..stage.rows - 1].any(line => {
    line.starts_with(" Wrong notices: {wrong}, for -{2 * wrong} goodwill  ")
      and line.trim().ends_with("  Not news: {stale}, for -{stale} goodwill")
  })
}

test "the longest report without rushes fits one page, with every key held all evening" {
  var board = Board.new(Town { events: fullest_without_rushes() })
  for time in hours.opening..hours.closing {
    for headline in mondays_headlines { board.post(headline, time) }
  }

  lines = text_of(board, mondays_headlines).lines().map(line => copy line.trim())
  expect lines[16].starts_with("20:40  Trains moving")
  expect lines[18..22].join(" ").count("a meeting that overran at 19:") == 7
  expect lines[22] == "Wrong notices: 150, for -300 goodwill   Not news: 111, for -111 goodwill"
}

// The guide's scale, for a notice that took that many minutes beyond the walk.
table verdict_in_guide(minutes: Int) -> Str {
  ..=5    => "a scoop! +3"
  6..=10  => "early +2"
  11..=20 => "just in time +1"
  else    => "true, but late"
}

test "whenever any news is posted, the minutes that are printed give the verdict beside them" (
  seed: Int,
) {
  var rng = random.new(seed)
  town = busy_town(edit rng)
  for item in news.all_in(town) {
    for time in item.broke..min(item.broke + 30 * minute, hours.closing) {
      if not item.headline.is_true(town, time) { break }
      var board = Board.new(town)
      board.post(item.headline, time)
      line = describe(item, town, board.notices).map(run => run.text).join("")
      (before, some(after)) = line.cut_text(" min ") else panic("no minutes in {line}")
      minutes = before.words().last()?.to_int() else panic("no number in {line}")
      expect after.ends_with(" {verdict_in_guide(minutes - item.headline.source.walk_minutes)}")
    }
  }
}
