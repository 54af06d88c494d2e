// Going from one evening to the next, and the farewell after the last.
import ../helpers { play_until }
import ../hours
import ../regulars { Regular }
import ../week { Day, Week }
import ./evenings { fullest_friday }
import ./player { Player, clock_of, left, right }

test "Enter leads from each report to the next evening, and from Friday's to the farewell" {
  var player = Player.new()
  for day in ["Monday", "Tuesday", "Wednesday", "Thursday", "Friday"] {
    opening = player.press("\r")
    has_page = day is "Tuesday" | "Wednesday" | "Thursday"
    expect opening.contains("{day} 18:00") and opening.contains("KIOSK") != has_page
    if has_page { expect player.press("\r").contains("KIOSK") }
    player.skip_to_closing()
    expect player.screen().contains("{day} 21:00")
  }

  last = player.press("\r")
  expect last.contains("People hurry past") and last.contains("--seed 1.")
  expect player.press("\rr ") == last
}

test "the report's last row says where Enter leads" {
  (day, keys) = each((Day.monday, "enter open on Tuesday"), (:friday, "enter end the week"))
  var player = Player.new(day: day)
  report = player.skip_to(hours.closing)
  expect report.lines()[23].contains(keys)
}

test "an evening opens at the usual speed, though the last one closed with the clock fast" {
  var player = Player.new()
  expect clock_of(player.press("f")) == "Monday 18:00 fast"
  player.skip_to_closing()
  tuesday = player.press("\r\r")
  expect tuesday.contains("KIOSK") and clock_of(tuesday) == "Tuesday 18:00"
  expect player.app.tick_period() == 150ms
}

test "a week that's played by its keys earns what the same notices do" (seed: Int) {
  var player = Player.launch(seed), direct = Week.new(seed)
  for _ in 0..5 {
    _ = player.press("\r\r")
    direct.open_tomorrow()
    play_until(edit direct.evening, hours.closing, 80 * hours.minute, (edit evening) => {
      _ = player.skip_to(evening.now)
      _ = player.press("dm")
      evening.post(:dry_again)
      evening.post(:trains_moving)
    })

    expect player.skip_to(hours.closing).contains("Goodwill {direct.evening.goodwill()} ")
    expect player.app.week == direct
  }
}

test "the farewell names only those who are regulars" {
  var player = Player.during([], 15)
  player.app.is_finished = true
  screen = player.screen()
  expect Regular.all.filter(customer => screen.contains(customer.title)) == [:ito, :osei, :dot]
  expect screen.count("☺") == 3 and screen.contains("Regulars 3/8, next at 24")
}

test "the farewell says what the street makes of the week's last goodwill" {
  (amounts, line) = each<(List<Int>, Text)>(
    ([2], "People hurry past. They'll find out for themselves."),
    ([3, 14], "A face or two slows down at your board."),
    ([15, 34], "The barber has started asking you about the weather."),
    ([35, 62], "People read your board before they choose a stairway."),
    ([63, 114], "The stationmaster comes down to ask you about his trains."),
    ([115], "Nobody believes that you've never been upstairs."),
  )

  var player = Player.during([], each(amounts), :friday)
  player.skip_to_closing()
  farewell = player.press("\r")
  expect farewell.lines()[5].trim() == line
}

test "the report's keys do nothing at the farewell, though Friday's report had two pages" {
  var player = Player.during(fullest_friday(0), day: :friday)
  expect player.skip_to(hours.closing).contains("(1 of 2)")
  farewell = player.press("\r")
  before = copy player.app
  expect player.press(each(left, right, "\r")) == farewell and player.app == before
}
