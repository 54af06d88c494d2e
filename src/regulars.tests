// The proofs stop at a remark's topic. This is what a player would take its words to mean.
table telltales(what: Happening) -> List<Text> {
  :clouds                => ["that sky", "clouds"]
  :rain                  => ["bucketing down", "real rain"]
  :clearing              => ["rain's let up", "stopped raining"]
  :fountain_show         => ["fountain"]
  :late_train            => ["late train", "train's in late"]
  :stoppage              => ["not a thing moving", "canceled"]
  :first_train           => ["running again", "line's open"]
  :recall                => ["trains are back on", "trains are going again"]
  :late_bus              => ["bus came in late", "late bus"]
  :long_meeting          => ["meeting overran", "boss kept"]
  :half_time             => ["half-time", "interval"]
  :rout                  => ["still playing", "game goes on"]
  :called_off            => ["called off", "home early"]
  :full_time             => ["full time", "final whistle"]
  :sale                  => ["half price", "a sale"]
  :flea_market           => ["flea market", "stalls"]
  :train or :fans_arrive => []
}

test "a remark's words tell of what the regular saw, and of nothing else" {
  about = each(Happening.all.filter(what => what is not :train | :fans_arrive))
  remark = Remark { by: each(Regular.all), about, wording: each(0..wording_count) }
  words = remark.text().lower_ascii()
  topics = Happening.all.filter(what => telltales(what).any(phrase => words.contains(phrase)))
  expect topics == [about]
}

test "a remark has a wording for everything but the ordinary trains" {
  expect Happening.all.filter(what => not is_worth_a_remark(what)) == [:train, :fans_arrive]
}
