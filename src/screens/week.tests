// Going from one evening to the next, and the farewell after the last.
import ../helpers { play_until }
import ../hours
import ../regulars { Regular }
import ../week { Week }
import ./player { Player }

test "Enter leads from each report to the next evening, and from Friday's to the farewell" {
  var player = Player.new()
  for day in ["Monday", "Tuesday", "Wednesday", "Thursday", "Friday"] {
    opening = player.press("\r")
    has_page = day is "Tuesday" | "Wednesday" | "Thursday"
    expect opening.contains("{day} 18:00") and opening.contains("KIOSK") != has_page
    if has_page { expect player.press("\r").contains("KIOSK") }
    player.skip_to_closing()
    expect player.screen().contains("{day} 21:00")
  }

  last = player.press("\r")
  expect last.contains("People hurry past") and last.contains("--seed 1.")
  expect player.press("\rr ") == last
}

test "a week that's played by its keys earns what the same notices do" (seed: Int) {
  var player = Player.launch(seed), direct = Week.new(seed)
  for _ in 0..5 {
    _ = player.press("\r\r")
    direct.open_tomorrow()
    play_until(edit direct.evening, hours.closing, 80 * hours.minute, (edit evening) => {
      _ = player.skip_to(evening.now)
      _ = player.press("dm")
      evening.post(:dry_again)
      evening.post(:trains_moving)
    })

    expect player.skip_to(hours.closing).contains("Goodwill {direct.evening.goodwill()} ")
    expect player.app.week == direct
  }
}

test "the farewell names only those who are regulars" {
  var player = Player.during([], 15)
  player.app.is_finished = true
  screen = player.screen()
  expect Regular.all.filter(customer => screen.contains(customer.title)) == [:ito, :osei, :dot]
  expect screen.count("☺") == 3 and screen.contains("Regulars 3/8, next at 24")
}
