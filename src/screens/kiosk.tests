// What the open kiosk shows, apart from its board and its regulars, and how its clock runs.
import ../app { App }
import ../hours { at }
import ../town { Event }
import ./evenings { shower, showers_and_sales }
import ./player { Player, tally_of }

fn above_legend(screen: Str) -> Text { screen.lines()[..22].join("\n") }

test "the concourse shows the kiosk, and each stairway with its walk" {
  var player = Player.new()
  screen = player.screen()
  for text in ["18:00", "KIOSK", "Station 1 min", "Stadium 6 min", "Park 2 min"] {
    expect screen.contains(text)
  }
}

test "people are already walking by at opening time" {
  var player = Player.new()
  expect player.screen().contains("Λ")
}

test "no umbrella is on the floor until someone has had time to walk from the rain" {
  var player = Player.during([shower])
  for _ in 0..6 { expect not above_legend(player.wait(1)).contains("☂") }
  expect above_legend(player.wait(6)).contains("☂")
}

test "the tally shows which stairway a clue came down, for ten minutes" {
  var player = Player.during([Event { what: :flea_market, from: at(18, 0), until: at(18, 10) }])
  tally = player.wait(12).lines()[14..20].filter(line => line.contains("$")).map(line => copy line)
  expect tally.size == 1 and tally[0].starts_with(" Park")
  expect not above_legend(player.wait(11)).contains("$")
}

test "the first bag from a sale that starts at 18:13 reaches the tally at 18:16" {
  var player = Player.new(showers_and_sales)
  for time in hours.opening..at(18, 16) {
    expect not tally_of(player.skip_to(time))[1].contains("$")
  }

  store = copy tally_of(player.skip_to(at(18, 17) - 1))[1]
  expect store.starts_with(" Store") and store.contains("$")
}

test "the legend names every clue" {
  var player = Player.new()
  expect player.screen()
    .contains("☂ wet umbrella  † rolled umbrella  § scarf  $ bag  ■ suitcase  » running")
}

test "the kiosk shows the game's times, which tell an early end from a usual one" {
  var player = Player.new()
  expect player.screen().contains("Half-time 19:20, full time 20:25")
}

test "the clock runs, unless it's paused" {
  var player = Player.new()
  expect player.wait(2).contains("18:02")
  _ = player.press(" ")
  expect player.wait(2).contains("18:02 paused")
  _ = player.press(" f")
  expect player.wait(1).contains("18:03 fast") and player.app.tick_period() == 40ms
}

test "an evening takes about five minutes" {
  expect 5m <= App.new(1).tick_period() * (hours.closing - hours.opening) < 6m
}
