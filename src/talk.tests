import random
import ./hours { at }
import ./town { Event, Happening, Town }
import ./helpers { busy_town, goodwill_for_everyone, picture, play_until, run_until }

test "every remark fits on a row" {
  about = each(Happening.all.filter(what => regulars.is_worth_a_remark(what)))
  remark = Remark { by: each(Regular.all), about, wording: each(0..regulars.wording_count) }
  expect tui.display_width(" 18:00 {quote(remark)}") <= stage.columns
}

test "a remark is shown in its own words, with who made it and where they were" {
  expect quote(Remark { by: :wendell, about: :clearing, wording: 0 })
    == "Wendell (Buses): “The rain's let up at last.”"
}

test "the talk names whoever was won or lost, as the verdict comes back" {
  var rng = random.new(1)
  town = Town { events: [Event { what: :sale, from: at(18, 1), until: at(18, 30) }] }
  var evening = Evening.new(town, edit rng, 12)
  run_until(edit evening, at(18, 2))
  evening.post(:sale_on)
  run_until(edit evening, at(18, 10))
  evening.post(:raining)
  run_until(edit evening, at(18, 20))
  expect comings_and_goings(evening).map(line => "{hours.text(line.at)} {line.text}") == [
    "18:06 Dot, who comes from the Stadium, is now a regular.",
    "18:14 Dot no longer trusts your notices.",
  ]
}

test "three remarks that are made at once are all shown" {
  var rng = random.new(338)
  town = Town { events: [Event { what: :rain, from: at(18, 0), until: at(18, 20) }] }
  var evening = Evening.new(town, edit rng, goodwill_for_everyone), screens = List<Text>()
  play_until(edit evening, at(18, 20), 1, (edit so_far) => screens.push(picture(draw, so_far)))

  said = evening.remarks()
  expect said.any(heard => said.count(other => other.at == heard.at) == 3)
  for heard in said {
    expect screens.any(screen => screen.contains(quote(heard.remark)))
  }
}

test "every line of talk is on the screen for a minute or more, soon after it's said" (seed: Int) {
  var rng = random.new(seed)
  var evening = Evening.new(busy_town(edit rng), edit rng, goodwill_for_everyone)
  var screens = List<(Tick, Text)>()
  play_until(edit evening, at(19, 0), 1, (edit so_far) => {
    // These win and lose the last regular now and then, which also takes a row.
    if so_far.now % (15 * hours.minute) == 0 { so_far.post(:raining) }
    screens.push((so_far.now, picture(draw, so_far)))
  })

  for line in remarks(evening) + comings_and_goings(evening) {
    if line.at > at(18, 55) { continue }
    text = "{hours.text(line.at)} {line.text}"
    times = screens.filter(((_, screen)) => screen.contains(text)).map(((time, _)) => time)
    expect times.size >= hours.minute
    expect line.at <= times[0] <= line.at + 4 * hours.minute
  }
}
