// What notices earn and cost, as the board, the top line and the report each show it.
import random
import ../counter
import ../helpers { in_one_line }
import ../hours { at }
import ../stage
import ../week { Day }
import ./evenings { shower, showers_and_sales }
import ./player { Player, board_of, chart_cell, goodwill_on, right }

// Adds up the numbers that have a sign.
fn sum_of_amounts(text: Str) -> Int {
  text.words().filter(word => word[0] is '+' | '-').sum(word => word.to_int() else panic("{word}"))
}

test "what has been so all evening costs 1, once its verdict is back" {
  var player = Player.new(showers_and_sales)
  player.press_at([("m", at(18, 1)), ("m", at(18, 3))])
  expect player.skip_to(at(18, 4)).contains("Goodwill 0 ")
  checked = player.skip_to(at(18, 6))
  expect checked.contains("18:01 true, not news -1") and checked.contains("Goodwill -1 ")

  screen = player.skip_to(hours.closing)
  expect screen.contains("Goodwill -1 ") and screen.contains("Wrong notices: none")
  expect screen.contains("Not news: 1, for -1 goodwill")
  expect chart_cell(screen, "Trains stopped", at(18, 0)) == '='

  tuesday = player.press("\r")
  expect tuesday.contains("Tuesday 18:00") and tuesday.contains("Goodwill 0 ")
}

test "a repeated notice says so, and costs 1" {
  var player = Player.during([shower])
  _ = player.wait(6)
  _ = player.press("r")
  _ = player.wait(4)
  _ = player.press("r")
  screen = player.wait(4)
  expect screen.contains("18:10 posted before -1") and screen.contains("Goodwill 2 ")
}

test "posting a scoop again can lose the regular that it won" {
  var player = Player.new(showers_and_sales)
  player.press_at([("s", at(18, 16))])
  won = player.skip_to(at(18, 22))
  expect won.contains("18:16 a scoop! +3")
  expect won.contains("18:20 Mrs. Ito, who comes from the Park, is now a regular.")

  _ = player.press("s")
  waiting = player.skip_to(at(18, 26) - 1)
  expect waiting.contains("Goodwill 3   Regulars 1/8") and not waiting.contains("no longer trusts")
  lost = player.skip_to(at(18, 26))
  expect lost.contains("18:22 posted before -1") and lost.contains("Goodwill 2   Regulars 0/8")
  expect lost.contains("18:26 Mrs. Ito no longer trusts your notices.")

  screen = player.skip_to(hours.closing)
  expect screen.contains("18:13  Sale on             posted within 3 min    a scoop! +3")
}

test "a late first report is free, but a second isn't" {
  var player = Player.new(showers_and_sales)
  player.press_at([("s", at(20, 7))])
  late = player.skip_to(at(20, 12))
  expect late.contains("20:07 true, but late") and late.contains("Goodwill 0 ")
  _ = player.press("s")
  expect player.skip_to(at(20, 16)).contains("20:12 posted before -1")

  screen = player.skip_to(hours.closing)
  expect screen.contains("Goodwill -1 ")
  expect chart_cell(screen, "Sale on", at(20, 7)) == '✓'
  expect chart_cell(screen, "Sale on", at(20, 12)) == '='
}

test "neither a wrong notice nor an earlier shower makes a true one a repeat" {
  var player = Player.new(showers_and_sales)
  player.press_at([("r", at(18, 0)), ("r", at(18, 25)), ("r", at(20, 5))])
  screen = player.skip_to(hours.closing)
  expect player.verdicts() == [:wrong, :scoop, :scoop] and screen.contains("Goodwill 4 ")
  expect screen.contains("Not news: none")
}

test "the old weather costs 1 just before a change, and the new is still a scoop" {
  var player = Player.new(showers_and_sales)
  player.press_at([("d", at(18, 21)), ("r", at(18, 23))])
  screen = player.skip_to(hours.closing)
  expect player.verdicts() == [:not_news, :scoop] and screen.contains("Goodwill 2 ")
  expect chart_cell(screen, "Raining", at(18, 23)) == '='
}

test "a late notice is free after a wrong one, and doesn't hide it" {
  var player = Player.new(showers_and_sales)
  player.press_at([("d", at(18, 46)), ("r", at(18, 47))])
  screen = player.skip_to(hours.closing)
  expect player.verdicts() == [:wrong, :late] and screen.contains("Goodwill -2 ")
  expect chart_cell(screen, "Raining", at(18, 46)) == '✗'
}

test "a repeat that's still being checked is charged at closing, and carried over" {
  var player = Player.new(showers_and_sales)
  player.press_at([("d", at(20, 34)), ("d", at(20, 58))])
  expect player.skip_to(hours.closing - 1).contains("Goodwill 3 ")
  expect player.skip_to(hours.closing).contains("Goodwill 2 ")
  tuesday = player.press("\r")
  expect tuesday.contains("Tuesday 18:00") and tuesday.contains("Goodwill 2   Regulars 0/8")
}

// One notice is posted at a time, so that each has its turn as the newest verdict.
test "the amounts on the board, in words and in the report each add up to the goodwill" (
  seed: Int,
) {
  var player = Player.new(seed, each(Day.all)), rng = random.new(seed), total = 0
  headlines = player.app.week.evening.headlines
  for time in hours.opening..at(20, 56) by 4 * hours.minute {
    headline = headlines[rng.below(headlines.size)]
    _ = player.press("{counter.key(headline)}")
    screen = player.skip_to(time + 4 * hours.minute)
    board = board_of(screen)
    amount = sum_of_amounts(board[5])
    total += amount
    expect goodwill_on(screen) == total
    expect in_one_line(board[..5].join(" ")).contains("{headline.title} {stage.signed(amount)}")
  }

  // These verdicts come back together at closing, so only the report has them.
  _ = player.press("rdtmgsacw")
  pages = Set.of([player.skip_to(hours.closing), player.press(right)]).keys()
  shown = pages.sum(page => sum_of_amounts(page.lines()[1..].join(" ")))
  expect shown == goodwill_on(pages[0])
}
