import ./town { Happening }

test "every remark fits on a row" {
  about = each(Happening.all.filter(what => regulars.is_worth_a_remark(what)))
  remark = Remark { by: each(Regular.all), about, wording: each(0..regulars.wording_count) }
  expect tui.display_width(" 18:00 {quote(remark)}") <= stage.columns
}

test "a remark is shown in its own words, with who made it and where they were" {
  expect quote(Remark { by: :wendell, about: :clearing, wording: 0 })
    == "Wendell (Buses): “The rain's let up at last.”"
}
