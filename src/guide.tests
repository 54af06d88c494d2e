// What's drawn above the row for the keys, as one line.
fn words_of(draw_page: fn(edit Frame)) -> Text {
  var frame = Frame.new((stage.columns, stage.rows - 1))
  draw_page(edit frame)
  frame.text().words().list().join(" ")
}

test "none of the guide is cut off or written over" {
  page = words_of((edit frame) => draw(edit frame, 0))
  expect page.contains(introduction) and page.contains(scoring) and page.contains(late_edition)
  expect hints.all(((_, hint)) => page.contains(hint))

  second = words_of((edit frame) => draw(edit frame, 1))
  expect second.contains(rush_introduction) and second.contains(rush_advice)
  expect Rush.all.all(rush => second.contains(explanation(rush)))
}

test "nor is the page about a new headline" {
  rush = each(Rush.all)
  page = words_of((edit frame) => draw_new_headline(edit frame, rush))
  expect page.contains(explanation(rush)) and page.contains(rush_advice)
}

test "each explanation names the stairways that the people really take" {
  rush = each(Rush.all)
  [first, second] = explanation(rush).split_text(". ").list() else panic("it has two sentences")
  expect first.contains(
    "from the {rush.from.title} go to the {rushes.destination(rush, true).title} "
  )
  expect first.contains(rush.headline.title.lower_ascii().words().list()[0])
  expect second.contains("to the {rushes.destination(rush, false).title},")
  expect second.contains(rush.lookalike.title)
}
