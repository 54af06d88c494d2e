// Quitting, and the question that comes first while a week is in progress.
import ./player { Player, Situation }

test "q asks before it throws a week away, and the town waits for the answer" {
  var player = Player.new()
  _ = player.wait(1)
  expect player.press("qr").contains("won't be saved")
  _ = player.wait(2)
  expect player.press("n").contains("Monday 18:01") and not player.session.has_quit()
  expect player.app.week.evening.notices().is_empty()
  _ = player.press("qy")
  expect player.session.has_quit()
}

test "Escape closes the question, and the clock runs on" {
  var player = Player.new()
  _ = player.wait(1)
  expect player.press("q").contains("won't be saved")
  expect not player.press("\x1b").contains("won't be saved") and not player.session.has_quit()
  expect player.wait(1).contains("Monday 18:02")
}

test "q asks first even when the terminal is too small" {
  var player = Player.new()
  _ = player.wait(1)
  player.session.resize((79, 24))
  _ = player.screen()
  expect player.press("q").contains("won't be saved") and not player.session.has_quit()
  _ = player.press("y")
  expect player.session.has_quit()
}

test "on any page and at any size, it takes q and then y to end a week in progress" (
  page: Situation,
  columns: u8,
  rows: u8,
) {
  var player = Player.new()
  player.get_to(page)
  player.session.resize((Int(columns), Int(rows)))
  _ = player.screen()
  _ = player.press("q")
  expect player.session.has_quit() == (page is :farewell)
  _ = player.press("qny")
  expect player.session.has_quit() == (page is :farewell)
  _ = player.press("qy")
  expect player.session.has_quit()
}
