import random
import ./crowd { Crowd }
import ./helpers { busy_town, in_one_line }
import ./hours
import ./places { Place }

// What's drawn above the row for the keys, as one line.
fn words_of(draw_page: fn(edit Frame)) -> Text {
  var frame = Frame.new((stage.columns, stage.rows - 1))
  draw_page(edit frame)
  in_one_line(frame.text())
}

test "none of the guide is cut off or written over" {
  page = words_of((edit frame) => draw(edit frame, 0))
  expect page.contains(introduction) and page.contains(scoring) and page.contains(late_edition)
  expect hints.all(((_, hint)) => page.contains(hint))

  second = words_of((edit frame) => draw(edit frame, 1))
  expect second.contains(rush_introduction) and second.contains(rush_advice)
  expect Rush.all.all(rush => second.contains(explanation(rush)))
}

test "none of the page about a new headline is cut off or written over" {
  rush = each(Rush.all)
  page = words_of((edit frame) => draw_new_headline(edit frame, rush))
  expect page.contains(explanation(rush)) and page.contains(rush_advice)
}

test "each explanation names the stairways that the people really take" {
  rush = each(Rush.all)
  [first, second, ..] = explanation(rush).split_text(". ").list() else panic("it's too short")
  expect first.replace(" go to ", " to ")
    .contains("from the {rush.from.title} to the {rushes.destination(rush, true).title} ")
  expect first.contains(rush.headline.title.lower_ascii().words().list()[0])
  expect second.contains("to the {rushes.destination(rush, false).title},")
  expect second.contains(rush.lookalike.title)
}

// Whether, on any of many evenings, somebody who looks like part of that rush sets off for that
// stairway while its headline is true, or while it's false.
fn does_anyone_go(rush: Rush, to: Place, is_true: Bool) -> Bool {
  var rng = random.new(1)
  for _ in 0..100 {
    town = busy_town(edit rng)
    if Crowd.new(town, edit rng).arrivals(0, hours.closing).any(person => {
      (person.from, person.to) == (rush.from, to)
        and person.clues.has(rush.clue)
        and rush.headline.is_true(town, person.set_off) == is_true
    }) {
      return true
    }
  }

  false
}

test "an explanation rules the news in or out only where the town does" {
  rush = each(Rush.all)
  expect not does_anyone_go(rush, rushes.destination(rush, true), false)

  other_way = rushes.destination(rush, false)
  can_be_both = does_anyone_go(rush, other_way, true)
  expect explanation(rush).contains("only") == not can_be_both
  expect explanation(rush).contains("to the {other_way.title} don't rule it out") == can_be_both
}
