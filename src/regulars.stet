// The customers who can be won, and what they say.
import ./places { Place }
import ./town { Happening }

// Each is a regular for as long as the kiosk has `goodwill_needed`, and comes from their `haunt`.
pub table Regular | title: Str | haunt: Place | goodwill_needed: Int {
  ito             | "Mrs. Ito" | :park        | 3
  osei            | "Mr. Osei" | :station     | 8
  dot             | "Dot"      | :stadium     | 15
  marisol         | "Marisol"  | :store       | 24
  wendell         | "Wendell"  | :buses       | 35
  priya           | "Priya"    | :offices     | 48
  old_tom         | "Old Tom"  | :park        | 63
  noor            | "Noor"     | :station     | 115
}

pub fn won_by(goodwill: Int) -> List<Regular> {
  Regular.all.filter(regular => regular.goodwill_needed <= goodwill)
}

// What someone saw as they set off. `wording` picks among the ways to say it.
pub data Remark { by: Regular, about: Happening, wording: Size }

pub const wording_count = 2

pub fn Remark.text(self) -> Text {
  ways = wordings(@about) else panic("nobody remarks on that")
  ways[@wording]
}

pub fn is_worth_a_remark(what: Happening) -> Bool { wordings(what) is not none }

// Each has to be true whatever else is going on, and whatever happened earlier. So it mustn't say
// that its topic is the only reason for a clue.
table wordings(what: Happening) -> [Str; wording_count]? {
  :clouds                => ["No rain now, but I don't like that sky.", "Black clouds. Dry for the moment, mind."]
  :rain                  => ["It's bucketing down up there.", "Real rain. My socks can vouch for it."]
  :clearing              => ["The rain's let up at last.", "It's stopped raining. There's a rainbow!"]
  :fountain_show         => ["That fountain's soaking the whole park.", "Fountain show's on. Mind the spray."]
  :late_train            => ["A late train just got in. What a scramble!", "Train's in late. They'll miss their bus."]
  :stoppage              => ["Not a thing moving on the tracks.", "Every train on the board says CANCELED."]
  :first_train           => ["A train! They're running again.", "The line's open. First one just pulled in."]
  :recall                => ["They say the trains are back on.", "Trains are going again. The queue bolted."]
  :late_bus              => ["Bus came in late, and off they ran.", "A late bus just got in. What a rush!"]
  :ordinary_meeting      => ["A meeting overran. Watch them sprint.", "The boss kept the whole floor late."]
  :half_time             => ["Half-time. They're only after pies.", "It's the interval. They'll be wanting tea."]
  :rout                  => ["Four-nil down, but they're still playing.", "A few have given up. The game goes on."]
  :called_off            => ["That's it, the game's been called off!", "The referee's sent everyone home early."]
  :full_time             => ["Full time, right on the dot.", "They played it to the final whistle."]
  :sale                  => ["Half price on everything at the store!", "There's a sale on. Bring your elbows."]
  :flea_market           => ["Flea market in the park. Lovely junk.", "The stalls in the park are doing well."]
  :fire_alarm            => ["The fire alarm's going. Everybody out!", "It's a fire alarm. My ears are ringing."]
  :meeting_rush          => ["No alarm, just a meeting that overran.", "A meeting ran over. There's no fire."]
  :coach_canceled        => ["The coach is canceled. It's rail or nothing.", "They've canceled the coach, if you please."]
  :coach_delayed         => ["The coach is only delayed. It'll come.", "It's only delayed, that coach. Time to shop."]
  :swan_loose            => ["There's a swan loose, and it's furious!", "A swan's loose. It went for my ankles."]
  :running_club          => ["The running club's out. So keen!", "No swan about. It's the running club."]
  :train or :fans_arrive => none
}

expect won_by(2).is_empty() and won_by(8) == [:ito, :osei]
expect Regular.all.map(regular => regular.goodwill_needed).is_sorted()
