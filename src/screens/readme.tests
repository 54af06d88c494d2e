// The example in README.md runs as it's shown there.
import ../hours { at }
import ./player { Player, board_of }

const readme: Str = embed "../../README.md"

// What README.md shows in each of its blocks of text.
fn shown() -> List<Text> {
  parts = readme.split_text("```text\n").list()
  parts[1..].map(part => copy part.cut_text("\n```").0)
}

test "README.md's picture is seed 3's screen at 18:16, and `s` brings back the lines after it" {
  [picture, outcome] = shown() else panic("it has two blocks")
  var player = Player.new(3)
  screen = player.skip_to(at(18, 16) + 9)
  expect screen.lines().map(line => copy line.trim_end()).join("\n") == picture

  _ = player.press("s")
  checked = player.wait(4)
  expect "{board_of(checked)[5]}\n{checked.lines()[20].trim()}" == outcome
}
