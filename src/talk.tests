import random
import ./hours { at }
import ./town { Event, Happening, Town }

test "every remark fits on a row" {
  about = each(Happening.all.filter(what => regulars.is_worth_a_remark(what)))
  remark = Remark { by: each(Regular.all), about, wording: each(0..regulars.wording_count) }
  expect tui.display_width(" 18:00 {quote(remark)}") <= stage.columns
}

test "a remark is shown in its own words, with who made it and where they were" {
  expect quote(Remark { by: :wendell, about: :clearing, wording: 0 })
    == "Wendell (Buses): “The rain's let up at last.”"
}

test "the talk names whoever was won or lost, as the verdict comes back" {
  var rng = random.new(1)
  town = Town { events: [Event { what: :sale, from: at(18, 1), until: at(18, 30) }] }
  var evening = Evening.new(town, edit rng, 12)
  while evening.now < at(18, 20) {
    if evening.now == at(18, 2) { evening.post(:sale_on) }
    if evening.now == at(18, 10) { evening.post(:raining) }
    evening.tick()
  }

  expect comings_and_goings(evening).map(line => "{hours.text(line.at)} {line.text}") == [
    "18:06 Dot, who comes from the Stadium, is now a regular.",
    "18:14 Dot no longer trusts your notices.",
  ]
}

fn picture(evening: Evening) -> Text {
  var frame = Frame.new((stage.columns, stage.rows))
  draw(edit frame, evening)
  frame.text()
}

test "three remarks that are made at once are all shown" {
  var rng = random.new(338)
  town = Town { events: [Event { what: :rain, from: at(18, 0), until: at(18, 20) }] }
  var evening = Evening.new(town, edit rng, 80), screens = List<Text>()
  while evening.now < at(18, 20) {
    screens.push(picture(evening))
    evening.tick()
  }

  said = evening.remarks()
  expect said.any(heard => said.count(other => other.at == heard.at) == 3)
  for heard in said {
    expect screens.any(screen => screen.contains(quote(heard.remark)))
  }
}
