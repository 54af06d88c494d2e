// The notice board: its keys, and how and when it shows each verdict.
import extra/tui { Style }
import ../hours { at }
import ../town { Event, Happening }
import ./evenings { fullest_friday, shower, showers_and_sales }
import ./player { Player, board_of, style_of }

test "each headline has its own key" {
  var player = Player.during([])
  _ = player.press("rdtmgsacw")
  expect player.app.week.evening.notices().map(notice => notice.headline) == [
    :raining,
    :dry_again,
    :trains_stopped,
    :trains_moving,
    :game_ended_early,
    :sale_on,
    :fire_alarm,
    :coach_canceled,
    :swan_loose,
  ]
}

test "holding a key down posts one notice" {
  var player = Player.during([])
  _ = player.press("ssssssss")
  screen = player.wait(4)
  expect screen.contains("18:00 wrong -2") and screen.contains("Goodwill -2")
}

test "a key that's held past the verdict posts again, and pays for it" {
  var player = Player.during([shower])
  _ = player.skip_to(at(18, 6))
  while player.app.week.evening.now < at(18, 11) {
    _ = player.press("r")
    player.tick()
  }

  expect player.verdicts() == [:scoop, :repeated]
  expect player.skip_to(at(18, 14) - 1).contains("Goodwill 3 ")
  expect player.skip_to(at(18, 14)).contains("Goodwill 2 ")
}

test "a notice can be posted while the game is paused, and its verdict waits too" {
  var player = Player.during([shower])
  _ = player.wait(6)
  _ = player.press(" r")
  expect player.wait(5).contains("r Raining           …")
  _ = player.press(" ")
  expect player.wait(4).contains("18:06 a scoop! +3")
}

test "a verdict comes back four minutes later, and is for the time of posting" {
  var player = Player.during([shower])
  _ = player.wait(18)
  expect player.press("r").contains("r Raining           …")
  waiting = player.wait(3)
  expect waiting.contains("… being checked") and waiting.contains("Goodwill 0")
  checked = player.wait(1)
  expect checked.contains("Raining 18:18 just in time +1") and checked.contains("Goodwill 1")
  expect checked.contains("r Raining          +1") and not checked.contains("…")
}

test "the board has each headline's latest amount, and the newest verdict in words" {
  var player = Player.during([Event { what: :rain, from: at(18, 5), until: at(19, 0) }])
  _ = player.skip_to(at(18, 30))
  _ = player.press("rsm")
  _ = player.skip_to(at(18, 33))
  _ = player.press("g")
  expect board_of(player.skip_to(at(18, 34))) == [
    "r Raining           0  s Sale on        -2",
    "d Dry again            a Fire alarm",
    "t Trains stopped       c Coach canceled",
    "m Trains moving    -1  w Swan loose",
    "g Game ended early  …",
    "Trains moving 18:30 true, not news -1",
  ]
}

test "the board shows nine notices being checked, and then what each earned or cost" {
  var player = Player.during(fullest_friday(511))
  _ = player.skip_to(at(18, 15))
  expect board_of(player.press("rdtmgsacw")) == [
    "r Raining           …  s Sale on         …",
    "d Dry again         …  a Fire alarm      …",
    "t Trains stopped    …  c Coach canceled  …",
    "m Trains moving     …  w Swan loose      …",
    "g Game ended early  …",
    "",
  ]

  expect board_of(player.wait(4)) == [
    "r Raining          +3  s Sale on        -2",
    "d Dry again        -2  a Fire alarm     +2",
    "t Trains stopped   +3  c Coach canceled +2",
    "m Trains moving    -2  w Swan loose     +2",
    "g Game ended early -2",
    "Swan loose 18:15 early +2",
  ]
}

test "the newest verdict stays up while its headline is checked again" {
  var player = Player.during([])
  _ = player.press("s")
  _ = player.wait(4)
  screen = player.press("s")
  expect screen.contains("s Sale on         …") and screen.contains("Sale on 18:00 wrong -2")
}

test "a verdict is in reverse for its first two minutes, on the board and in words" {
  var player = Player.new(showers_and_sales)
  player.press_at([("s", at(18, 16))])
  expect not player.skip_to(at(18, 20) - 1).contains("+3")
  for time in at(18, 20)..=at(18, 22) {
    expect board_of(player.skip_to(time))[0].ends_with("s Sale on        +3")
    style = Style { color: :green, bold: true, reverse: time < at(18, 22) }
    frame = player.frame()
    expect style_of(frame, "+3") == style and style_of(frame, "a scoop! +3") == style
  }
}

// In these towns the game ends with nobody there to see it, so the same people pass in both, and
// only a verdict can tell them apart. The comparison includes the colors.
test "nothing on the screen gives a verdict away before it's back" {
  // With 0 goodwill a regular is about to be won, and with 3 one is about to be lost.
  goodwill = each(0, 3)
  var players = [Happening.called_off, :full_time].map(what => {
    Player.during([Event { what, from: at(18, 1), until: at(18, 1) }], goodwill)
  })

  for edit player in players {
    _ = player.wait(2)
    _ = player.press("g")
  }

  for _ in 0..4 * hours.minute {
    expect players[0].frame().runs() == players[1].frame().runs()
    for edit player in players { player.tick() }
  }

  expect players[0].screen().contains("a scoop! +3") and players[1].screen().contains("wrong -2")
  expect players[0].screen().contains("is now a regular") == (goodwill == 0)
  expect players[1].screen().contains("no longer trusts") == (goodwill == 3)
}

// A game that was called off before opening is no news, and one called off a minute after it is.
test "nothing on the screen shows that a notice isn't news until its verdict is back" {
  var players = [at(17, 59), at(18, 1)].map(time => {
    Player.during([Event { what: :called_off, from: time, until: time }], 3)
  })

  for edit player in players {
    _ = player.wait(2)
    _ = player.press("g")
  }

  for _ in 0..4 * hours.minute {
    expect players[0].frame().runs() == players[1].frame().runs()
    for edit player in players { player.tick() }
  }

  screen = players[0].screen()
  expect screen.contains("true, not news -1") and screen.contains("no longer trusts")
  expect players[1].screen().contains("a scoop! +3")
}
