// Rushes: the page that brings each one's headline, where its people go, and how it's judged.
import ../crowd { Clue, Passerby }
import ../floor
import ../helpers { half_hour_of }
import ../hours { at }
import ../places { Place }
import ./evenings { showers_and_sales }
import ./player { Player, chart_cell, right }

fn has_new_headline(screen: Str) -> Bool {
  ["Fire alarm", "Coach canceled", "Swan loose"].any(title => screen.contains(title))
}

fn people_with(player: Player, clue: Clue) -> List<Passerby> {
  player.app.week.evening.passersby(0).filter(person => person.clues.has(clue))
}

// Whether the last step that each of them takes on the floor is onto that stairway.
fn all_leave_by(people: [Passerby], place: Place) -> Bool {
  not people.is_empty() and people.all(person => {
    path = List
      .filled_by(floor.longest_crossing, step => step)
      .filter_map(step => floor.spot(person, person.arrival + step))
    path.last()?.column == place.column
  })
}

test "an evening's new headline has a page, where the town waits and only Enter goes on" {
  var player = Player.new()
  for (headline, lookalike) in [
    ("Fire alarm", "a meeting that overran"),
    ("Coach canceled", "a delayed coach"),
    ("Swan loose", "the running club"),
  ] {
    expect not player.screen().contains(headline)
    expect not player.skip_to(hours.closing).contains(headline)
    page = player.press("\r")
    expect page.contains(headline) and page.contains(lookalike) and page.contains("18:00")
    expect player.press("racwf {right}\x1b") == page and player.wait(2) == page
    expect player.press("\r").contains(headline) and player.verdicts().is_empty()
    expect player.wait(1).contains("18:01")
  }
}

test "on Monday the rushes' keys do nothing, and Tuesday waits on the page about the fire alarm" {
  var player = Player.new(showers_and_sales)
  player.press_at([("acw", at(18, 10)), ("s", at(18, 16))])
  expect not has_new_headline(player.screen())
  screen = player.skip_to(hours.closing)
  expect screen.contains("Goodwill 3 ") and not has_new_headline(screen)
  expect screen.contains("Wrong notices: none") and screen.contains("Not news: none")

  expect player.press("\r").contains("fire alarm") and player.wait(2).contains("Tuesday 18:00")
  _ = player.press("\r")
  expect player.wait(2).contains("Tuesday 18:02")
}

test "an alarm's runners come down after their walk, and leave by the Park stairs" {
  var player = Player.during([half_hour_of(:fire_alarm, at(19, 10))])
  _ = player.skip_to(at(19, 14) - 1)
  expect people_with(player, :running).is_empty()
  player.skip_to_closing()
  expect all_leave_by(people_with(player, :running), :park)
}

test "an alarm is judged as it was at posting, with the walk from the Offices" {
  (minutes, verdict) = each(
    (9, "wrong -2"),
    (18, "a scoop! +3"),
    (20, "early +2"),
    (25, "just in time +1"),
    (35, "true, but late"),
    (39, "true, but late"),
    (41, "wrong -2"),
  )

  var player = Player.during([half_hour_of(:fire_alarm, at(19, 10))])
  _ = player.skip_to(at(19, minutes))
  _ = player.press("a")
  expect player.wait(4).contains("Fire alarm {hours.text(at(19, minutes))} {verdict}")
}

test "a meeting's runners leave by the Buses stairs, and it's no fire alarm" {
  var player = Player.during([half_hour_of(:meeting_rush, at(19, 10))])
  _ = player.skip_to(at(19, 18))
  _ = player.press("a")
  expect player.wait(4).contains("Fire alarm 19:18 wrong -2")
  screen = player.skip_to(hours.closing)
  expect all_leave_by(people_with(player, :running), :buses)
  expect chart_cell(screen, "Fire alarm", at(19, 18)) == '✗'
  expect screen.contains("False leads: a meeting that overran at 19:10")
}

test "an alarm is a scoop while a meeting's runners are on their way to the Buses" {
  var player = Player.new(12, :tuesday)
  player.press_at([("a", at(19, 24))])
  runners = people_with(player, :running)
    .filter(person => person.from is :offices and person.arrival > at(19, 16))
  expect Set.of(runners.map(person => person.to)) == Set.of([Place.park, :buses])
  expect player.wait(4).contains("Fire alarm 19:24 a scoop! +3")
}

test "each canceled coach is new news, and pays once" {
  var player =
    Player.during([at(18, 20), at(19, 5)].map(time => half_hour_of(:coach_canceled, time)))
  posts = [(at(18, 27), "a scoop! +3"), (at(18, 35), "posted before -1"), (at(19, 14), "early +2")]
  for (time, verdict) in posts {
    _ = player.skip_to(time)
    _ = player.press("c")
    expect player.wait(4).contains("Coach canceled {hours.text(time)} {verdict}")
  }

  screen = player.skip_to(hours.closing)
  expect screen.contains("Goodwill 4 ") and screen.contains("Not news: 1, for -1 goodwill")
  expect posts.map(post => chart_cell(screen, "Coach canceled", post.0)) == ['✓', '=', '✓']
}

test "Wendell says that a coach is only delayed, if he's a regular" {
  goodwill = each(34, 35)
  var player = Player.during([half_hour_of(:coach_delayed, at(20, 10))], goodwill)
  expect not player.skip_to(at(20, 14)).contains("Wendell")
  _ = player.skip_to(at(20, 16))
  _ = player.press("c")
  screen = player.wait(4)
  expect screen.contains("Coach canceled 20:16 wrong -2")
  expect screen.contains("Wendell (Buses): “") == (goodwill == 35)
  expect screen.contains("only delayed") == (goodwill == 35)
  expect all_leave_by(people_with(player, :suitcase), :store)
}
