// A Session runs the view with no terminal.
import random
import ./crowd { Clue, Crowd, Passerby }
import ./floor
import ./helpers {
  fullest_without_rushes, goodwill_for_everyone, half_hour_of, in_one_line, play_until, run_until,
  run_while, trips_of,
}
import ./hours { Tick, at }
import ./places { Place }
import ./screens/evenings { fullest_friday, shower, showers_and_sales }
import ./screens/player {
  Player, Situation, board_of, chart_cell, clock_of, goodwill_on, left, right, tally_of,
}
import ./town { Event, Happening, Town }
import ./week { Day, Week }

test "the concourse shows the kiosk, and each stairway with its walk" {
  var player = Player.new()
  screen = player.screen()
  for text in ["18:00", "KIOSK", "Station 1 min", "Stadium 6 min", "Park 2 min"] {
    expect screen.contains(text)
  }
}

test "people are already walking by at opening time" {
  var player = Player.new()
  expect player.screen().contains("Λ")
}

test "the clock runs, unless it's paused" {
  var player = Player.new()
  expect player.wait(2).contains("18:02")
  _ = player.press(" ")
  expect player.wait(2).contains("18:02 paused")
  _ = player.press(" f")
  expect player.wait(1).contains("18:03 fast") and player.app.tick_period() == 40ms
}

fn above_legend(screen: Str) -> Text { screen.lines()[..22].join("\n") }

test "no umbrella is on the floor until someone has had time to walk from the rain" {
  var player = Player.during([shower])
  for _ in 0..6 { expect not above_legend(player.wait(1)).contains("☂") }
  expect above_legend(player.wait(6)).contains("☂")
}

test "the tally shows which stairway a clue came down, for ten minutes" {
  var player = Player.during([Event { what: :flea_market, from: at(18, 0), until: at(18, 10) }])
  tally = player.wait(12).lines()[14..20].filter(line => line.contains("$")).map(line => copy line)
  expect tally.size == 1 and tally[0].starts_with(" Park")
  expect not above_legend(player.wait(11)).contains("$")
}

test "the legend names every clue" {
  var player = Player.new()
  expect player.screen()
    .contains("☂ wet umbrella  † rolled umbrella  § scarf  $ bag  ■ suitcase  » running")
}

test "an early notice wins a regular, who walks by and says what she saw" {
  var player = Player.during([
    Event { what: :sale, from: at(18, 0) + 1, until: at(18, 30) },
    Event { what: :flea_market, from: at(18, 8), until: at(18, 20) },
  ])
  expect player.wait(3).contains("Regulars 0/8, next at 3")
  _ = player.press("s")
  won = player.wait(4)
  expect won.contains("18:07 Mrs. Ito, who comes from the Park, is now a regular.")
  expect won.contains("Regulars 1/8, next at 8")

  screens = List.filled_by(12, _ => player.wait(1))
  expect screens.any(screen => screen.contains("☺"))
  expect screens[11].contains("Mrs. Ito (Park): “")

  _ = player.press("r")
  expect player.wait(4).contains("Mrs. Ito no longer trusts your notices.")
}

test "a remark appears just as its speaker is in front of the kiosk" {
  var player = Player.during([Event { what: :flea_market, from: at(18, 0), until: at(18, 12) }], 3)
  while not player.screen().contains("“") and player.app.week.evening.now < at(18, 20) {
    player.tick()
  }

  screen = player.screen()
  expect screen.contains("{hours.text(player.app.week.evening.now)} Mrs. Ito (Park): “")
  cells = screen.lines().map(line => line.char_list())
  expect cells[8][40] == '☺' and cells[11][40] == '☻'
}

test "Enter leads from each report to the next evening, and from Friday's to the farewell" {
  var player = Player.new()
  for day in ["Monday", "Tuesday", "Wednesday", "Thursday", "Friday"] {
    opening = player.press("\r")
    has_page = day is "Tuesday" | "Wednesday" | "Thursday"
    expect opening.contains("{day} 18:00") and opening.contains("KIOSK") != has_page
    if has_page { expect player.press("\r").contains("KIOSK") }
    player.skip_to_closing()
    expect player.screen().contains("{day} 21:00")
  }

  last = player.press("\r")
  expect last.contains("People hurry past") and last.contains("--seed 1.")
  expect player.press("\rr ") == last
}

test "the farewell names only those who are regulars" {
  var player = Player.during([], 15)
  player.app.is_finished = true
  screen = player.screen()
  expect Regular.all.filter(customer => screen.contains(customer.title)) == [:ito, :osei, :dot]
  expect screen.count("☺") == 3 and screen.contains("Regulars 3/8, next at 24")
}

test "the last regular takes 115 goodwill" {
  var short = Player.during([], 114), enough = Player.during([], 115)
  expect short.screen().contains("Regulars 7/8, next at 115")
  expect enough.screen().lines()[0].trim().ends_with("Regulars 8/8")

  short.app.is_finished = true
  farewell = short.screen()
  expect farewell.contains("a stranger, won at 115 goodwill") and not farewell.contains("Noor")
}

test "the town waits while the terminal is too small" {
  var player = Player.new()
  player.session.resize((79, 24))
  expect player.screen().contains("needs 80 columns")
  _ = player.wait(2)
  player.session.resize((120, 40))
  expect player.screen().contains("18:00")
}

test "a screen of any size can be drawn" (columns: u8, rows: u8) {
  var player = Player.new()
  player.session.resize((Int(columns), Int(rows)))
  _ = player.screen()
}

type Step = press(u8) | wait(u8) | skip_to_closing

test "any keys at any time leave a screen that can be drawn" (steps: List<Step>) {
  set_time_limit(120s)
  keys = "rdtmgsacw f?\rqn".char_list().map(key => "{key}") + [left, right]
  var player = Player.new()
  for step in steps.first_items(25) {
    screen = match step {
      :press(choice) => player.press(keys[choice % keys.size])
      :wait(minutes) => player.wait(minutes % 3)
      :skip_to_closing => {
        player.skip_to_closing()
        player.screen()
      }
    }

    expect screen.contains("quit")
  }
}

test "a week that's played by its keys earns what the same notices do" (seed: Int) {
  var player = Player.launch(seed), direct = Week.new(seed)
  for _ in 0..5 {
    _ = player.press("\r\r")
    direct.open_tomorrow()
    play_until(edit direct.evening, hours.closing, 80 * hours.minute, (edit evening) => {
      _ = player.skip_to(evening.now)
      _ = player.press("dm")
      evening.post(:dry_again)
      evening.post(:trains_moving)
    })

    expect player.skip_to(hours.closing).contains("Goodwill {direct.evening.goodwill()} ")
    expect player.app.week == direct
  }
}

test "an evening's new headline has a page, where the town waits and only Enter goes on" {
  var player = Player.new()
  for (headline, lookalike) in [
    ("Fire alarm", "a meeting that overran"),
    ("Coach canceled", "a delayed coach"),
    ("Swan loose", "the running club"),
  ] {
    expect not player.screen().contains(headline)
    expect not player.skip_to(hours.closing).contains(headline)
    page = player.press("\r")
    expect page.contains(headline) and page.contains(lookalike) and page.contains("18:00")
    expect player.press("racwf {right}\x1b") == page and player.wait(2) == page
    expect player.press("\r").contains(headline) and player.verdicts().is_empty()
    expect player.wait(1).contains("18:01")
  }
}

test "the kiosk shows the game's times, which tell an early end from a usual one" {
  var player = Player.new()
  expect player.screen().contains("Half-time 19:20, full time 20:25")
}

test "an evening takes about five minutes" {
  expect 5m <= App.new(1).tick_period() * (hours.closing - hours.opening) < 6m
}

fn has_new_headline(screen: Str) -> Bool {
  ["Fire alarm", "Coach canceled", "Swan loose"].any(title => screen.contains(title))
}

test "on Monday the rushes' keys do nothing, and Tuesday waits on the page about the fire alarm" {
  var player = Player.new(showers_and_sales)
  player.press_at([("acw", at(18, 10)), ("s", at(18, 16))])
  expect not has_new_headline(player.screen())
  screen = player.skip_to(hours.closing)
  expect screen.contains("Goodwill 3 ") and not has_new_headline(screen)
  expect screen.contains("Wrong notices: none") and screen.contains("Not news: none")

  expect player.press("\r").contains("fire alarm") and player.wait(2).contains("Tuesday 18:00")
  _ = player.press("\r")
  expect player.wait(2).contains("Tuesday 18:02")
}

// Whether the last step that each of them takes on the floor is onto that stairway.
fn all_leave_by(people: [Passerby], place: Place) -> Bool {
  not people.is_empty() and people.all(person => {
    path = List
      .filled_by(floor.longest_crossing, step => step)
      .filter_map(step => floor.spot(person, person.arrival + step))
    path.last()?.column == place.column
  })
}

fn people_with(player: Player, clue: Clue) -> List<Passerby> {
  player.app.week.evening.passersby(0).filter(person => person.clues.has(clue))
}

test "an alarm's runners come down after their walk, and leave by the Park stairs" {
  var player = Player.during([half_hour_of(:fire_alarm, at(19, 10))])
  _ = player.skip_to(at(19, 14) - 1)
  expect people_with(player, :running).is_empty()
  player.skip_to_closing()
  expect all_leave_by(people_with(player, :running), :park)
}

test "an alarm is judged as it was at posting, with the walk from the Offices" {
  (minutes, verdict) = each(
    (9, "wrong -2"),
    (18, "a scoop! +3"),
    (20, "early +2"),
    (25, "just in time +1"),
    (35, "true, but late"),
    (39, "true, but late"),
    (41, "wrong -2"),
  )

  var player = Player.during([half_hour_of(:fire_alarm, at(19, 10))])
  _ = player.skip_to(at(19, minutes))
  _ = player.press("a")
  expect player.wait(4).contains("Fire alarm {hours.text(at(19, minutes))} {verdict}")
}

test "a meeting's runners leave by the Buses stairs, and it's no fire alarm" {
  var player = Player.during([half_hour_of(:late_meeting, at(19, 10))])
  _ = player.skip_to(at(19, 18))
  _ = player.press("a")
  expect player.wait(4).contains("Fire alarm 19:18 wrong -2")
  screen = player.skip_to(hours.closing)
  expect all_leave_by(people_with(player, :running), :buses)
  expect chart_cell(screen, "Fire alarm", at(19, 18)) == '✗'
  expect screen.contains("False leads: a meeting that overran at 19:10")
}

test "each canceled coach is new news, and pays once" {
  var player =
    Player.during([at(18, 20), at(19, 5)].map(time => half_hour_of(:coach_canceled, time)))
  posts = [(at(18, 27), "a scoop! +3"), (at(18, 35), "posted before -1"), (at(19, 14), "early +2")]
  for (time, verdict) in posts {
    _ = player.skip_to(time)
    _ = player.press("c")
    expect player.wait(4).contains("Coach canceled {hours.text(time)} {verdict}")
  }

  screen = player.skip_to(hours.closing)
  expect screen.contains("Goodwill 4 ") and screen.contains("Not news: 1, for -1 goodwill")
  expect posts.map(post => chart_cell(screen, "Coach canceled", post.0)) == ['✓', '=', '✓']
}

test "Wendell says that a coach is only delayed, if he's a regular" {
  goodwill = each(34, 35)
  var player = Player.during([half_hour_of(:coach_delayed, at(20, 10))], goodwill)
  expect not player.skip_to(at(20, 14)).contains("Wendell")
  _ = player.skip_to(at(20, 16))
  _ = player.press("c")
  screen = player.wait(4)
  expect screen.contains("Coach canceled 20:16 wrong -2")
  expect screen.contains("Wendell (Buses): “") == (goodwill == 35)
  expect screen.contains("only delayed") == (goodwill == 35)
  expect all_leave_by(people_with(player, :suitcase), :store)
}

// On this seed's Friday there's a fire alarm at 19:11, the rain stops at 20:01, and a coach is
// canceled at 20:24.
const late_news = 41

test "Friday's last hour pays 1 more for news, and charges the same for mistakes" {
  var player = Player.new(late_news, :friday)
  for (key, time, verdict) in [
    ("a", at(19, 18), "Fire alarm 19:18 a scoop! +3"),
    ("d", at(20, 5), "Dry again 20:05 a scoop! +4"),
    ("r", at(20, 10), "Raining 20:10 wrong -2"),
    ("c", at(20, 29), "Coach canceled 20:29 a scoop! +4"),
    ("c", at(20, 35), "Coach canceled 20:35 posted before -1"),
  ] {
    player.press_at([(key, time)])
    expect player.wait(4).contains(verdict)
  }

  text = player.read_report()
  for line in [
    "19:11 Fire alarm posted within 7 min a scoop! +3",
    "20:01 Dry again posted within 4 min a scoop! +4",
    "20:24 Coach canceled posted within 5 min a scoop! +4",
    "Wrong notices: 1, for -2 goodwill Not news: 1, for -1 goodwill",
  ] {
    expect text.contains(line)
  }

  farewell = player.press("\r")
  expect farewell.contains("Goodwill 8   Regulars 2/8") and farewell.count("☺") == 2
}

test "each slower verdict has the extra too, unless it earns nothing" {
  (minutes, verdict, amount) =
    each((11, "early +3", 3), (18, "just in time +2", 2), (30, "true, but late", 0))
  var player = Player.new(late_news, :friday)
  player.press_at([("d", at(20, minutes))])
  board = board_of(player.wait(4))
  expect board[5] == "Dry again 20:{minutes} {verdict}"
  expect in_one_line(board[1]).starts_with("d Dry again {stage.signed(amount)} ")
  player.skip_to_closing()
  expect goodwill_on(player.press("\r")) == amount
}

test "Thursday's last hour is like any other" {
  var player = Player.new(late_news, :thursday)
  player.press_at([("t", at(20, 17))])
  expect player.wait(4).contains("Trains stopped 20:17 a scoop! +3")
}

test "the extra comes back with the verdict, and wins a regular" {
  var player = Player.new(late_news, :friday)
  player.press_at([("c", at(20, 29))])
  waiting = player.skip_to(at(20, 32))
  expect waiting.contains("c Coach canceled  …") and waiting.contains("Goodwill 0 ")
  checked = player.skip_to(at(20, 34))
  expect checked.contains("c Coach canceled +4") and checked.contains("Goodwill 4   Regulars 1/8")
  expect checked.contains("Mrs. Ito, who comes from the Park, is now a regular.")
}

test "a verdict that comes back at closing has its extra" {
  var player =
    Player.during([Event { what: :stoppage, from: at(20, 14), until: at(20, 48) }], day: :friday)
  player.press_at([("m", at(20, 58))])
  expect goodwill_on(player.skip_to(hours.closing - 1)) == 0
  expect player.read_report().contains("20:48 Trains moving posted within 10 min early +3")
  expect goodwill_on(player.press("\r")) == 3
}

test "holding a scoop back until 20:00 gains nothing" {
  var player = Player.during([half_hour_of(:rain, at(19, 56))], day: :friday)
  player.press_at([("r", each(at(19, 59), at(20, 0)))])
  screen = player.wait(4)
  expect screen.contains("a scoop! +3") and goodwill_on(screen) == 3
}

test "the top line says late edition from 20:00 until closing, beside paused or fast" {
  var player = Player.new(late_news, :friday)
  expect clock_of(player.skip_to(at(20, 0) - 1)) == "Friday 19:59"
  expect clock_of(player.skip_to(at(20, 0))) == "Friday 20:00 late edition"
  expect clock_of(player.press(" ")) == "Friday 20:00 late edition paused"
  expect clock_of(player.press(" f")) == "Friday 20:00 late edition fast"
  expect clock_of(player.skip_to(hours.closing - 1)) == "Friday 20:59 late edition fast"
  expect clock_of(player.skip_to(hours.closing)) == "Friday 21:00 closed"
  expect clock_of(player.press("\r")) == "Friday 21:00 closed"
}

test "it never says so on another evening" {
  var player = Player.new(late_news, each(Day.all[..4]))
  for time in hours.opening..=hours.closing by 5 * hours.minute {
    expect not player.skip_to(time).contains("late edition")
  }
}

test "the top line has room for the late edition, as its extra wins the last regular" {
  var player = Player.during([half_hour_of(:swan_loose, at(20, 10))], 111, day: :friday)
  player.press_at([("w" + each("", " ", "f"), at(20, 15))])
  for time in at(20, 15)..at(20, 19) {
    top = copy player.skip_to(time).lines()[0]
    expect top.contains("late edition") and top.contains("paused ") == player.app.is_paused
    expect top.ends_with(" Goodwill 111   Regulars 7/8, next at 115")
  }

  screen = player.skip_to(at(20, 19))
  expect screen.contains("Swan loose 20:15 a scoop! +4")
  expect screen.contains("Goodwill 115   Regulars 8/8")
}

// A seed for the crowd, with which that customer sets off to tell of the first of these events
// within a minute of its start. `skipped` passes over that many such seeds.
fn seed_that_sends_off(customer: Regular, events: [Event], skipped: Int) -> Int {
  var found = 0
  for seed in 0..2000 {
    var rng = random.new(seed)
    people = Crowd.new(Town { events }, edit rng).arrivals(0, hours.closing)
    if trips_of(customer, people).any(trip => {
      trip.remark?.about == events[0].what and trip.set_off < events[0].from + hours.minute
    }) {
      if found == skipped { return seed }
      found += 1
    }
  }

  panic("{customer.title} never sets off then")
}

// Waits until that customer has made their second remark.
fn hear_again(edit player: Player, customer: Regular) -> Text {
  run_while(edit player.app.week.evening, evening => {
    evening.remarks().count(heard => heard.remark.by == customer) < 2
  })

  player.screen()
}

// If Priya sets off to tell of the clouds, she's away for the start of the rain and of that rush.
fn while_priya_is_away(rush: Happening) -> List<Event> {
  [
    Event { what: :clouds, from: at(20, 7), until: at(20, 10) },
    half_hour_of(:rain, at(20, 10)),
    half_hour_of(rush, at(20, 11)),
  ]
}

test "Priya tells of an alarm before the rain that began first, while it still earns" {
  events = while_priya_is_away(:fire_alarm)
  crowd_seed = seed_that_sends_off(:priya, events, each(0..8))
  var player = Player.during(events, goodwill_for_everyone, crowd_seed: crowd_seed)
  screen = hear_again(edit player, :priya)
  expect screen.lines()
    .any(line => line.contains("Priya (Offices)") and line.contains("fire alarm"))
  _ = player.press("a")
  expect goodwill_on(player.wait(4)) > goodwill_for_everyone
}

test "she tells of a meeting at the same moment, and the tally is the same all evening" {
  skipped = each(0..3)
  var players = [Happening.fire_alarm, :late_meeting].map(what => {
    events = while_priya_is_away(what)
    crowd_seed = seed_that_sends_off(:priya, events, skipped)
    Player.during(events, goodwill_for_everyone, crowd_seed: crowd_seed)
  })

  for time in hours.opening..hours.closing by hours.minute {
    expect tally_of(players[0].skip_to(time)) == tally_of(players[1].skip_to(time))
  }

  trips = players.map(player => trips_of(:priya, player.app.week.evening.passersby(0))[1])
  expect trips[0].remark?.about == Happening.fire_alarm
  expect trips[1].remark?.about == Happening.late_meeting
  expect floor.reaches_kiosk(trips[0]) == floor.reaches_kiosk(trips[1])
}

test "Mrs. Ito tells of a swan before the fountain and the rain" {
  events = [
    Event { what: :clouds, from: at(18, 17), until: at(18, 18) },
    Event { what: :fountain_show, from: at(18, 18), until: at(18, 40) },
    half_hour_of(:rain, at(18, 18) + 3),
    half_hour_of(:swan_loose, at(18, 18) + 6),
  ]

  crowd_seed = seed_that_sends_off(:ito, events, each(0..8))
  var player = Player.during(events, goodwill_for_everyone, crowd_seed: crowd_seed)
  screen = hear_again(edit player, :ito)
  expect screen.lines().any(line => line.contains("Mrs. Ito (Park)") and line.contains("swan"))
}

test "an alarm is a scoop while a meeting's runners are on their way to the Buses" {
  var player = Player.new(12, :tuesday)
  player.press_at([("a", at(19, 24))])
  runners = people_with(player, :running)
    .filter(person => person.from is :offices and person.arrival > at(19, 16))
  expect Set.of(runners.map(person => person.to)) == Set.of([Place.park, :buses])
  expect player.wait(4).contains("Fire alarm 19:24 a scoop! +3")
}
