// Winning regulars, and hearing what they have to say.
import random
import extra/tui { Style }
import ../crowd { Crowd }
import ../floor
import ../helpers { goodwill_for_everyone, half_hour_of, run_while, trips_of }
import ../hours { at }
import ../regulars { Regular }
import ../town { Event, Happening, Town }
import ./evenings { showers_and_sales }
import ./player { Player, goodwill_on, style_of, tally_of }

// A seed for the crowd, with which that customer sets off to tell of the first of these events
// within a minute of its start. `skipped` passes over that many such seeds.
fn seed_that_sends_off(customer: Regular, events: [Event], skipped: Int) -> Int {
  var found = 0
  for seed in 0..2000 {
    var rng = random.new(seed)
    people = Crowd.new(Town { events }, edit rng).arrivals(0, hours.closing)
    if trips_of(customer, people).any(trip => {
      trip.remark?.about == events[0].what and trip.set_off < events[0].from + hours.minute
    }) {
      if found == skipped { return seed }
      found += 1
    }
  }

  panic("{customer.title} never sets off then")
}

// Waits until that customer has made their second remark.
fn hear_again(edit player: Player, customer: Regular) -> Text {
  run_while(edit player.app.week.evening, evening => {
    evening.remarks().count(heard => heard.remark.by == customer) < 2
  })

  player.screen()
}

// If Priya sets off to tell of the clouds, she's away for the start of the rain and of that rush.
fn while_priya_is_away(rush: Happening) -> List<Event> {
  [
    Event { what: :clouds, from: at(20, 7), until: at(20, 10) },
    half_hour_of(:rain, at(20, 10)),
    half_hour_of(rush, at(20, 11)),
  ]
}

test "until there's any talk, its row says whether there's anyone to talk" {
  var player = Player.new(showers_and_sales)
  expect player.screen()
    .contains("Nobody talks to a stranger. Be right, and be early, to win a regular.")
  player.press_at([("s", at(18, 16))])
  player.skip_to_closing()
  expect player.press("\r\r").contains("Your regulars have had nothing to say yet.")
}

test "an early notice wins a regular, who walks by and says what she saw" {
  var player = Player.during([
    Event { what: :sale, from: at(18, 0) + 1, until: at(18, 30) },
    Event { what: :flea_market, from: at(18, 8), until: at(18, 20) },
  ])
  expect player.wait(3).contains("Regulars 0/8, next at 3")
  _ = player.press("s")
  won = player.wait(4)
  expect won.contains("18:07 Mrs. Ito, who comes from the Park, is now a regular.")
  expect won.contains("Regulars 1/8, next at 8")

  screens = List.filled_by(12, _ => player.wait(1))
  expect screens.any(screen => screen.contains("☺"))
  expect screens[11].contains("Mrs. Ito (Park): “")

  _ = player.press("r")
  expect player.wait(4).contains("Mrs. Ito no longer trusts your notices.")
}

test "the line about a new regular is bold green for five minutes, and then plain" {
  line = "Mrs. Ito, who comes from the Park, is now a regular."
  var player = Player.new(showers_and_sales)
  player.press_at([("s", at(18, 16))])
  expect not player.skip_to(at(18, 20) - 1).contains(line)
  for time in at(18, 20)..=at(18, 25) {
    _ = player.skip_to(time)
    expect style_of(player.frame(), line)
      == if time < at(18, 25) { Style { color: :green, bold: true } } else { Style {} }
  }
}

test "the last regular takes 115 goodwill" {
  var short = Player.during([], 114), enough = Player.during([], 115)
  expect short.screen().contains("Regulars 7/8, next at 115")
  expect enough.screen().lines()[0].trim().ends_with("Regulars 8/8")

  short.app.is_finished = true
  farewell = short.screen()
  expect farewell.contains("a stranger, won at 115 goodwill") and not farewell.contains("Noor")
}

test "a remark appears just as its speaker is in front of the kiosk" {
  var player = Player.during([Event { what: :flea_market, from: at(18, 0), until: at(18, 12) }], 3)
  while not player.screen().contains("“") and player.app.week.evening.now < at(18, 20) {
    player.tick()
  }

  screen = player.screen()
  expect screen.contains("{hours.text(player.app.week.evening.now)} Mrs. Ito (Park): “")
  cells = screen.lines().map(line => line.char_list())
  expect cells[8][40] == '☺' and cells[11][40] == '☻'
}

test "Priya tells of an alarm before the rain that began first, while it still earns" {
  events = while_priya_is_away(:fire_alarm)
  crowd_seed = seed_that_sends_off(:priya, events, each(0..8))
  var player = Player.during(events, goodwill_for_everyone, crowd_seed: crowd_seed)
  screen = hear_again(edit player, :priya)
  expect screen.lines()
    .any(line => line.contains("Priya (Offices)") and line.contains("fire alarm"))
  _ = player.press("a")
  expect goodwill_on(player.wait(4)) > goodwill_for_everyone
}

test "Priya tells of a meeting just when she would of an alarm, and the tally is the same" {
  skipped = each(0..3)
  var players = [Happening.fire_alarm, :meeting_rush].map(what => {
    events = while_priya_is_away(what)
    crowd_seed = seed_that_sends_off(:priya, events, skipped)
    Player.during(events, goodwill_for_everyone, crowd_seed: crowd_seed)
  })

  for time in hours.opening..hours.closing by hours.minute {
    expect tally_of(players[0].skip_to(time)) == tally_of(players[1].skip_to(time))
  }

  trips = players.map(player => trips_of(:priya, player.app.week.evening.passersby(0))[1])
  expect trips[0].remark?.about == Happening.fire_alarm
  expect trips[1].remark?.about == Happening.meeting_rush
  expect floor.reaches_kiosk(trips[0]) == floor.reaches_kiosk(trips[1])
}

test "Mrs. Ito tells of a swan before the fountain and the rain" {
  events = [
    Event { what: :clouds, from: at(18, 17), until: at(18, 18) },
    Event { what: :fountain_show, from: at(18, 18), until: at(18, 40) },
    half_hour_of(:rain, at(18, 18) + 3),
    half_hour_of(:swan_loose, at(18, 18) + 6),
  ]

  crowd_seed = seed_that_sends_off(:ito, events, each(0..8))
  var player = Player.during(events, goodwill_for_everyone, crowd_seed: crowd_seed)
  screen = hear_again(edit player, :ito)
  expect screen.lines().any(line => line.contains("Mrs. Ito (Park)") and line.contains("swan"))
}
