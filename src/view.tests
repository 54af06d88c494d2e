// A Session runs the view with no terminal.
import ./helpers {
  fullest_without_rushes, goodwill_for_everyone, half_hour_of, in_one_line, play_until, run_until,
  run_while, trips_of,
}
import ./hours { Tick, at }
import ./screens/evenings { fullest_friday, shower, showers_and_sales }
import ./screens/player {
  Player, Situation, board_of, chart_cell, clock_of, goodwill_on, left, right, tally_of,
}
import ./town { Event, Happening, Town }
import ./week { Day, Week }

test "the concourse shows the kiosk, and each stairway with its walk" {
  var player = Player.new()
  screen = player.screen()
  for text in ["18:00", "KIOSK", "Station 1 min", "Stadium 6 min", "Park 2 min"] {
    expect screen.contains(text)
  }
}

test "people are already walking by at opening time" {
  var player = Player.new()
  expect player.screen().contains("Λ")
}

test "the clock runs, unless it's paused" {
  var player = Player.new()
  expect player.wait(2).contains("18:02")
  _ = player.press(" ")
  expect player.wait(2).contains("18:02 paused")
  _ = player.press(" f")
  expect player.wait(1).contains("18:03 fast") and player.app.tick_period() == 40ms
}

fn above_legend(screen: Str) -> Text { screen.lines()[..22].join("\n") }

test "no umbrella is on the floor until someone has had time to walk from the rain" {
  var player = Player.during([shower])
  for _ in 0..6 { expect not above_legend(player.wait(1)).contains("☂") }
  expect above_legend(player.wait(6)).contains("☂")
}

test "the tally shows which stairway a clue came down, for ten minutes" {
  var player = Player.during([Event { what: :flea_market, from: at(18, 0), until: at(18, 10) }])
  tally = player.wait(12).lines()[14..20].filter(line => line.contains("$")).map(line => copy line)
  expect tally.size == 1 and tally[0].starts_with(" Park")
  expect not above_legend(player.wait(11)).contains("$")
}

test "the legend names every clue" {
  var player = Player.new()
  expect player.screen()
    .contains("☂ wet umbrella  † rolled umbrella  § scarf  $ bag  ■ suitcase  » running")
}

test "Enter leads from each report to the next evening, and from Friday's to the farewell" {
  var player = Player.new()
  for day in ["Monday", "Tuesday", "Wednesday", "Thursday", "Friday"] {
    opening = player.press("\r")
    has_page = day is "Tuesday" | "Wednesday" | "Thursday"
    expect opening.contains("{day} 18:00") and opening.contains("KIOSK") != has_page
    if has_page { expect player.press("\r").contains("KIOSK") }
    player.skip_to_closing()
    expect player.screen().contains("{day} 21:00")
  }

  last = player.press("\r")
  expect last.contains("People hurry past") and last.contains("--seed 1.")
  expect player.press("\rr ") == last
}

test "the farewell names only those who are regulars" {
  var player = Player.during([], 15)
  player.app.is_finished = true
  screen = player.screen()
  expect Regular.all.filter(customer => screen.contains(customer.title)) == [:ito, :osei, :dot]
  expect screen.count("☺") == 3 and screen.contains("Regulars 3/8, next at 24")
}

test "the town waits while the terminal is too small" {
  var player = Player.new()
  player.session.resize((79, 24))
  expect player.screen().contains("needs 80 columns")
  _ = player.wait(2)
  player.session.resize((120, 40))
  expect player.screen().contains("18:00")
}

test "a screen of any size can be drawn" (columns: u8, rows: u8) {
  var player = Player.new()
  player.session.resize((Int(columns), Int(rows)))
  _ = player.screen()
}

type Step = press(u8) | wait(u8) | skip_to_closing

test "any keys at any time leave a screen that can be drawn" (steps: List<Step>) {
  set_time_limit(120s)
  keys = "rdtmgsacw f?\rqn".char_list().map(key => "{key}") + [left, right]
  var player = Player.new()
  for step in steps.first_items(25) {
    screen = match step {
      :press(choice) => player.press(keys[choice % keys.size])
      :wait(minutes) => player.wait(minutes % 3)
      :skip_to_closing => {
        player.skip_to_closing()
        player.screen()
      }
    }

    expect screen.contains("quit")
  }
}

test "a week that's played by its keys earns what the same notices do" (seed: Int) {
  var player = Player.launch(seed), direct = Week.new(seed)
  for _ in 0..5 {
    _ = player.press("\r\r")
    direct.open_tomorrow()
    play_until(edit direct.evening, hours.closing, 80 * hours.minute, (edit evening) => {
      _ = player.skip_to(evening.now)
      _ = player.press("dm")
      evening.post(:dry_again)
      evening.post(:trains_moving)
    })

    expect player.skip_to(hours.closing).contains("Goodwill {direct.evening.goodwill()} ")
    expect player.app.week == direct
  }
}

test "the kiosk shows the game's times, which tell an early end from a usual one" {
  var player = Player.new()
  expect player.screen().contains("Half-time 19:20, full time 20:25")
}

test "an evening takes about five minutes" {
  expect 5m <= App.new(1).tick_period() * (hours.closing - hours.opening) < 6m
}

// On this seed's Friday there's a fire alarm at 19:11, the rain stops at 20:01, and a coach is
// canceled at 20:24.
const late_news = 41

test "Friday's last hour pays 1 more for news, and charges the same for mistakes" {
  var player = Player.new(late_news, :friday)
  for (key, time, verdict) in [
    ("a", at(19, 18), "Fire alarm 19:18 a scoop! +3"),
    ("d", at(20, 5), "Dry again 20:05 a scoop! +4"),
    ("r", at(20, 10), "Raining 20:10 wrong -2"),
    ("c", at(20, 29), "Coach canceled 20:29 a scoop! +4"),
    ("c", at(20, 35), "Coach canceled 20:35 posted before -1"),
  ] {
    player.press_at([(key, time)])
    expect player.wait(4).contains(verdict)
  }

  text = player.read_report()
  for line in [
    "19:11 Fire alarm posted within 7 min a scoop! +3",
    "20:01 Dry again posted within 4 min a scoop! +4",
    "20:24 Coach canceled posted within 5 min a scoop! +4",
    "Wrong notices: 1, for -2 goodwill Not news: 1, for -1 goodwill",
  ] {
    expect text.contains(line)
  }

  farewell = player.press("\r")
  expect farewell.contains("Goodwill 8   Regulars 2/8") and farewell.count("☺") == 2
}

test "each slower verdict has the extra too, unless it earns nothing" {
  (minutes, verdict, amount) =
    each((11, "early +3", 3), (18, "just in time +2", 2), (30, "true, but late", 0))
  var player = Player.new(late_news, :friday)
  player.press_at([("d", at(20, minutes))])
  board = board_of(player.wait(4))
  expect board[5] == "Dry again 20:{minutes} {verdict}"
  expect in_one_line(board[1]).starts_with("d Dry again {stage.signed(amount)} ")
  player.skip_to_closing()
  expect goodwill_on(player.press("\r")) == amount
}

test "Thursday's last hour is like any other" {
  var player = Player.new(late_news, :thursday)
  player.press_at([("t", at(20, 17))])
  expect player.wait(4).contains("Trains stopped 20:17 a scoop! +3")
}

test "the extra comes back with the verdict, and wins a regular" {
  var player = Player.new(late_news, :friday)
  player.press_at([("c", at(20, 29))])
  waiting = player.skip_to(at(20, 32))
  expect waiting.contains("c Coach canceled  …") and waiting.contains("Goodwill 0 ")
  checked = player.skip_to(at(20, 34))
  expect checked.contains("c Coach canceled +4") and checked.contains("Goodwill 4   Regulars 1/8")
  expect checked.contains("Mrs. Ito, who comes from the Park, is now a regular.")
}

test "a verdict that comes back at closing has its extra" {
  var player =
    Player.during([Event { what: :stoppage, from: at(20, 14), until: at(20, 48) }], day: :friday)
  player.press_at([("m", at(20, 58))])
  expect goodwill_on(player.skip_to(hours.closing - 1)) == 0
  expect player.read_report().contains("20:48 Trains moving posted within 10 min early +3")
  expect goodwill_on(player.press("\r")) == 3
}

test "holding a scoop back until 20:00 gains nothing" {
  var player = Player.during([half_hour_of(:rain, at(19, 56))], day: :friday)
  player.press_at([("r", each(at(19, 59), at(20, 0)))])
  screen = player.wait(4)
  expect screen.contains("a scoop! +3") and goodwill_on(screen) == 3
}

test "the top line says late edition from 20:00 until closing, beside paused or fast" {
  var player = Player.new(late_news, :friday)
  expect clock_of(player.skip_to(at(20, 0) - 1)) == "Friday 19:59"
  expect clock_of(player.skip_to(at(20, 0))) == "Friday 20:00 late edition"
  expect clock_of(player.press(" ")) == "Friday 20:00 late edition paused"
  expect clock_of(player.press(" f")) == "Friday 20:00 late edition fast"
  expect clock_of(player.skip_to(hours.closing - 1)) == "Friday 20:59 late edition fast"
  expect clock_of(player.skip_to(hours.closing)) == "Friday 21:00 closed"
  expect clock_of(player.press("\r")) == "Friday 21:00 closed"
}

test "it never says so on another evening" {
  var player = Player.new(late_news, each(Day.all[..4]))
  for time in hours.opening..=hours.closing by 5 * hours.minute {
    expect not player.skip_to(time).contains("late edition")
  }
}

test "the top line has room for the late edition, as its extra wins the last regular" {
  var player = Player.during([half_hour_of(:swan_loose, at(20, 10))], 111, day: :friday)
  player.press_at([("w" + each("", " ", "f"), at(20, 15))])
  for time in at(20, 15)..at(20, 19) {
    top = copy player.skip_to(time).lines()[0]
    expect top.contains("late edition") and top.contains("paused ") == player.app.is_paused
    expect top.ends_with(" Goodwill 111   Regulars 7/8, next at 115")
  }

  screen = player.skip_to(at(20, 19))
  expect screen.contains("Swan loose 20:15 a scoop! +4")
  expect screen.contains("Goodwill 115   Regulars 8/8")
}
