// Terminals of any size, and keys in any order.
import ./player { Player, left, right }

type Step = press(u8) | wait(u8) | skip_to_closing

test "the town waits while the terminal is too small" {
  var player = Player.new()
  player.session.resize((79, 24))
  expect player.screen().contains("needs 80 columns")
  _ = player.wait(2)
  player.session.resize((120, 40))
  expect player.screen().contains("18:00")
}

fn rows_of(screen: Str) -> List<Text> { screen.lines().map(line => copy line.trim_end()) }

test "a larger terminal has the same screen in its middle, with any odd cell after it" {
  (size, indent, top) = each(((120, 40), 20, 8), ((81, 25), 0, 0))
  var player = Player.new()
  usual = rows_of(player.screen())
  player.session.resize(size)
  rows = rows_of(player.screen())
  expect rows[top..top + 24] == usual.map(row => copy (" ".repeat(indent) + row).trim_end())
  expect rows[..top].all(row => row.is_empty()) and rows[top + 24..].all(row => row.is_empty())
}

test "a screen of any size can be drawn" (columns: u8, rows: u8) {
  var player = Player.new()
  player.session.resize((Int(columns), Int(rows)))
  _ = player.screen()
}

test "any keys at any time leave a screen that can be drawn" (steps: List<Step>) {
  set_time_limit(120s)
  keys = "rdtmgsacw f?\rqn".char_list().map(key => "{key}") + [left, right]
  var player = Player.new()
  for step in steps.first_items(25) {
    screen = match step {
      :press(choice) => player.press(keys[choice % keys.size])
      :wait(minutes) => player.wait(minutes % 3)
      :skip_to_closing => {
        player.skip_to_closing()
        player.screen()
      }
    }

    expect screen.contains("quit")
  }
}
