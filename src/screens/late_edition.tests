// Friday's last hour: its extra, and how the top line announces it.
import ../helpers { half_hour_of, in_one_line }
import ../hours { at }
import ../stage
import ../town { Event }
import ../week { Day }
import ./player { Player, board_of, clock_of, goodwill_on }

// On this seed's Friday there's a fire alarm at 19:11, the rain stops at 20:01, and a coach is
// canceled at 20:24.
const late_news = 41

test "Friday's last hour pays 1 more for news, and charges the same for mistakes" {
  var player = Player.new(late_news, :friday)
  for (key, time, verdict) in [
    ("a", at(19, 18), "Fire alarm 19:18 a scoop! +3"),
    ("d", at(20, 5), "Dry again 20:05 a scoop! +4"),
    ("r", at(20, 10), "Raining 20:10 wrong -2"),
    ("c", at(20, 29), "Coach canceled 20:29 a scoop! +4"),
    ("c", at(20, 35), "Coach canceled 20:35 posted before -1"),
  ] {
    player.press_at([(key, time)])
    expect player.wait(4).contains(verdict)
  }

  text = player.read_report()
  for line in [
    "19:11 Fire alarm posted within 7 min a scoop! +3",
    "20:01 Dry again posted within 4 min a scoop! +4",
    "20:24 Coach canceled posted within 5 min a scoop! +4",
    "Wrong notices: 1, for -2 goodwill Not news: 1, for -1 goodwill",
  ] {
    expect text.contains(line)
  }

  farewell = player.press("\r")
  expect farewell.contains("Goodwill 8   Regulars 2/8") and farewell.count("☺") == 2
}

test "a verdict that's slower than a scoop has the extra, unless it earns nothing" {
  (minutes, verdict, amount) =
    each((11, "early +3", 3), (18, "just in time +2", 2), (30, "true, but late", 0))
  var player = Player.new(late_news, :friday)
  player.press_at([("d", at(20, minutes))])
  board = board_of(player.wait(4))
  expect board[5] == "Dry again 20:{minutes} {verdict}"
  expect in_one_line(board[1]).starts_with("d Dry again {stage.signed(amount)} ")
  player.skip_to_closing()
  expect goodwill_on(player.press("\r")) == amount
}

test "Thursday's last hour is like any other" {
  var player = Player.new(late_news, :thursday)
  player.press_at([("t", at(20, 17))])
  expect player.wait(4).contains("Trains stopped 20:17 a scoop! +3")
}

test "the extra comes back with the verdict, and wins a regular" {
  var player = Player.new(late_news, :friday)
  player.press_at([("c", at(20, 29))])
  waiting = player.skip_to(at(20, 32))
  expect waiting.contains("c Coach canceled  …") and waiting.contains("Goodwill 0 ")
  checked = player.skip_to(at(20, 34))
  expect checked.contains("c Coach canceled +4") and checked.contains("Goodwill 4   Regulars 1/8")
  expect checked.contains("Mrs. Ito, who comes from the Park, is now a regular.")
}

test "a verdict that comes back at closing has its extra" {
  var player =
    Player.during([Event { what: :stoppage, from: at(20, 14), until: at(20, 48) }], day: :friday)
  player.press_at([("m", at(20, 58))])
  expect goodwill_on(player.skip_to(hours.closing - 1)) == 0
  expect player.read_report().contains("20:48 Trains moving posted within 10 min early +3")
  expect goodwill_on(player.press("\r")) == 3
}

test "holding a scoop back until 20:00 gains nothing" {
  var player = Player.during([half_hour_of(:rain, at(19, 56))], day: :friday)
  player.press_at([("r", each(at(19, 59), at(20, 0)))])
  screen = player.wait(4)
  expect screen.contains("a scoop! +3") and goodwill_on(screen) == 3
}

test "the top line says late edition from 20:00 until closing, beside paused or fast" {
  var player = Player.new(late_news, :friday)
  expect clock_of(player.skip_to(at(20, 0) - 1)) == "Friday 19:59"
  expect clock_of(player.skip_to(at(20, 0))) == "Friday 20:00 late edition"
  expect clock_of(player.press(" ")) == "Friday 20:00 late edition paused"
  expect clock_of(player.press(" f")) == "Friday 20:00 late edition fast"
  expect clock_of(player.skip_to(hours.closing - 1)) == "Friday 20:59 late edition fast"
  expect clock_of(player.skip_to(hours.closing)) == "Friday 21:00 closed"
  expect clock_of(player.press("\r")) == "Friday 21:00 closed"
}

test "the top line never says late edition from Monday to Thursday" {
  var player = Player.new(late_news, each(Day.all[..4]))
  for time in hours.opening..=hours.closing by 5 * hours.minute {
    expect not player.skip_to(time).contains("late edition")
  }
}

test "the top line has room for the late edition, as its extra wins the last regular" {
  var player = Player.during([half_hour_of(:swan_loose, at(20, 10))], 111, day: :friday)
  player.press_at([("w" + each("", " ", "f"), at(20, 15))])
  for time in at(20, 15)..at(20, 19) {
    top = copy player.skip_to(time).lines()[0]
    expect top.contains("late edition") and top.contains("paused ") == player.app.is_paused
    expect top.ends_with(" Goodwill 111   Regulars 7/8, next at 115")
  }

  screen = player.skip_to(at(20, 19))
  expect screen.contains("Swan loose 20:15 a scoop! +4")
  expect screen.contains("Goodwill 115   Regulars 8/8")
}
