// The guide: how it opens and closes, and what it says.
import ../helpers { in_one_line }
import ./player { Player, Situation, left, right }

test "the game starts with the guide, and the town waits whenever it's open" {
  var player = Player.launch(1)
  expect player.wait(2).contains("WHAT'S HAPPENING UPSTAIRS")
  expect player.press("r\r").contains("Monday 18:00")
  _ = player.press("?")
  expect player.wait(2).contains("WHAT'S HAPPENING UPSTAIRS")
  expect player.press("?").contains("Monday 18:00") and player.app.week.evening.notices().is_empty()
}

test "? opens the guide from the report" {
  var player = Player.new()
  player.get_to(:report)
  expect player.press("?").contains("WHAT'S HAPPENING UPSTAIRS")
}

test "the guide opens from every page, and each way out of it leads back to that page" {
  var player = Player.new()
  player.get_to(each(Situation.all.filter(page => page is not :guide)))
  before = player.screen()
  expect player.press("?").contains("WHAT'S HAPPENING UPSTAIRS")
  expect player.press(each("\r", " ", "?", "\x1b")) == before
}

test "the guide's second page has all three rushes, and it opens again at its first" {
  var player = Player.new()
  player.get_to(:guide)
  first = player.screen()
  expect first.contains("(1 of 2)") and player.press(left) == first
  second = player.press(right)
  for text in [
    "» “Fire alarm”, posted with a",
    "■ “Coach canceled”, posted with c",
    "» “Swan loose”, posted with w",
  ] {
    expect second.contains(text)
  }

  expect player.press(right) == second and player.press(left) == first
  expect player.press(right + "\r").contains("KIOSK") and player.press("?") == first
}

test "each hint in the guide has the mark of the clue that it's about" {
  var player = Player.new()
  player.get_to(:guide)
  screen = player.screen()
  for hint in [
    "☂ Rain wets",
    "† It's dry",
    "■ A train",
    "» Station to Buses",
    "» Buses to Station",
    "§ At half-time",
    "§ A flood",
    "$ There's a sale",
  ] {
    expect screen.contains(hint)
  }
}

test "the guide gives the cost of a wrong notice, and of one that isn't news" {
  var player = Player.new()
  player.get_to(:guide)
  page = in_one_line(player.screen())
  expect page.contains("A wrong one costs 2. A true one costs 1 if")
}

test "the guide explains the late edition" {
  var player = Player.new()
  player.get_to(:guide)
  expect in_one_line(player.screen()).contains("Friday from 20:00 is the late edition: ")
}

test "the guide and Tuesday's page say that runners to the Buses don't rule out an alarm" {
  page = each(Situation.guide, :briefing)
  var player = Player.new()
  player.get_to(page)
  text = in_one_line(if page is :guide { player.press(right) } else { player.screen() })
  expect not text.contains("only a meeting")
  expect text.contains("to the Park always mean a fire alarm.")
  expect text.contains(
    "a meeting can overrun during an alarm, so runners to the Buses don't rule it out."
  )
}

test "the guide tells the coach and the swan from their lookalikes" {
  var player = Player.new()
  player.get_to(:guide)
  text = in_one_line(player.press(right))
  for sentence in [
    "Suitcases from the Buses go to the Station if the coach is canceled.",
    "If they go to the Store, it's only a delayed coach.",
    "Runners from the Park go to the Store if there's a swan loose.",
    "If they go to the Stadium, it's only the running club.",
  ] {
    expect text.contains(sentence)
  }
}
