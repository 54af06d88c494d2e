// A Session runs the view with no terminal.
import ./hours { Tick, at }
import ./screens/evenings { fullest_friday, shower, showers_and_sales }
import ./screens/player {
  Player, Situation, board_of, chart_cell, clock_of, goodwill_on, left, right, tally_of,
}
import ./town { Event, Happening, Town }

test "the concourse shows the kiosk, and each stairway with its walk" {
  var player = Player.new()
  screen = player.screen()
  for text in ["18:00", "KIOSK", "Station 1 min", "Stadium 6 min", "Park 2 min"] {
    expect screen.contains(text)
  }
}

test "people are already walking by at opening time" {
  var player = Player.new()
  expect player.screen().contains("Λ")
}

test "the clock runs, unless it's paused" {
  var player = Player.new()
  expect player.wait(2).contains("18:02")
  _ = player.press(" ")
  expect player.wait(2).contains("18:02 paused")
  _ = player.press(" f")
  expect player.wait(1).contains("18:03 fast") and player.app.tick_period() == 40ms
}

fn above_legend(screen: Str) -> Text { screen.lines()[..22].join("\n") }

test "no umbrella is on the floor until someone has had time to walk from the rain" {
  var player = Player.during([shower])
  for _ in 0..6 { expect not above_legend(player.wait(1)).contains("☂") }
  expect above_legend(player.wait(6)).contains("☂")
}

test "the tally shows which stairway a clue came down, for ten minutes" {
  var player = Player.during([Event { what: :flea_market, from: at(18, 0), until: at(18, 10) }])
  tally = player.wait(12).lines()[14..20].filter(line => line.contains("$")).map(line => copy line)
  expect tally.size == 1 and tally[0].starts_with(" Park")
  expect not above_legend(player.wait(11)).contains("$")
}

test "the legend names every clue" {
  var player = Player.new()
  expect player.screen()
    .contains("☂ wet umbrella  † rolled umbrella  § scarf  $ bag  ■ suitcase  » running")
}

test "the town waits while the terminal is too small" {
  var player = Player.new()
  player.session.resize((79, 24))
  expect player.screen().contains("needs 80 columns")
  _ = player.wait(2)
  player.session.resize((120, 40))
  expect player.screen().contains("18:00")
}

test "a screen of any size can be drawn" (columns: u8, rows: u8) {
  var player = Player.new()
  player.session.resize((Int(columns), Int(rows)))
  _ = player.screen()
}

type Step = press(u8) | wait(u8) | skip_to_closing

test "any keys at any time leave a screen that can be drawn" (steps: List<Step>) {
  set_time_limit(120s)
  keys = "rdtmgsacw f?\rqn".char_list().map(key => "{key}") + [left, right]
  var player = Player.new()
  for step in steps.first_items(25) {
    screen = match step {
      :press(choice) => player.press(keys[choice % keys.size])
      :wait(minutes) => player.wait(minutes % 3)
      :skip_to_closing => {
        player.skip_to_closing()
        player.screen()
      }
    }

    expect screen.contains("quit")
  }
}

test "the kiosk shows the game's times, which tell an early end from a usual one" {
  var player = Player.new()
  expect player.screen().contains("Half-time 19:20, full time 20:25")
}

test "an evening takes about five minutes" {
  expect 5m <= App.new(1).tick_period() * (hours.closing - hours.opening) < 6m
}
