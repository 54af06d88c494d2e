import random
import ./crowd { Clue, Passerby }
import ./hours { at }
import ./helpers { busy_town, goodwill_for_everyone, picture, play_until, run_while }
import ./town { Event, Happening, Town }
import ./week { Day }

fn spots_of(glyph: Str, screen: Str) -> List<Spot> {
  var spots = List<Spot>()
  for row, line in screen.lines() {
    for column, cell in line.char_list() {
      if glyph.char_list().has(cell) { spots.push(Spot { column, row }) }
    }
  }

  spots
}

// Everyone on the floor, with where their feet are.
fn walkers(evening: Evening) -> List<(Passerby, Spot)> {
  evening.passersby(0).filter_map(person => (person, try floor.spot(person, evening.now)))
}

// Looks at a busy evening every few minutes. The kiosk starts with all its regulars, and loses most
// of them by posting the same headline over and over.
fn watch(seed: Int, look: fn(Evening, Str)) {
  var rng = random.new(seed)
  var busy = Evening.new(busy_town(edit rng), edit rng, goodwill_for_everyone)
  play_until(edit busy, hours.closing, 1, (edit evening) => {
    evening.post(:sale_on)
    if evening.now % 29 == 0 { look(evening, picture(draw, evening)) }
  })
}

const glyphs: List<(Clue, Text)> = [
  (:wet_umbrella, "☂"),
  (:rolled_umbrella, "†"),
  (:scarf, "§"),
  (:bag, "$"),
  (:suitcase, "■"),
  (:running, "»«"),
]

fn is_beside(mark: Spot, feet: Spot) -> Bool {
  (mark.column - feet.column).abs() == 1 and 0 <= feet.row - mark.row <= 1
}

test "every figure is somebody, and every mark is on somebody who has that clue" (seed: Int) {
  watch(seed, (evening, screen) => {
    people = walkers(evening)
    for feet in spots_of("Λ|", screen) { expect people.any(((_, spot)) => spot == feet) }
    for (clue, glyph) in glyphs {
      for mark in spots_of(glyph, screen) {
        expect people.any(((person, spot)) => person.clues.has(clue) and is_beside(mark, spot))
      }
    }
  })
}

test "a clue can be seen on anybody who has nobody else near them" {
  var seen = Set<Clue>()
  for seed in 0..8 {
    watch(seed, (evening, screen) => {
      people = walkers(evening)
      for (person, spot) in people {
        // This is as far as a name over a regular's head reaches.
        near = people.count(((_, other)) => {
          (other.column - spot.column).abs() <= 6 and (other.row - spot.row).abs() <= 2
        })

        if near > 1 { continue }
        for (clue, glyph) in glyphs {
          if not person.clues.has(clue) { continue }
          expect spots_of(glyph, screen).any(mark => is_beside(mark, spot))
          _ = seen.add(clue)
        }
      }
    })
  }

  expect seen == Set.of(Clue.all)
}

test "a drip is where a wet umbrella has just been" (seed: Int) {
  watch(seed, (evening, screen) => {
    var trail = Set<Spot>()
    for person in evening.passersby(0).filter(person => person.clues.has(:wet_umbrella)) {
      for time in evening.now - 2 * hours.minute..evening.now {
        if floor.spot(person, time) is some(spot) { _ = trail.add(spot) }
      }
    }

    // A name can have a period in it, so look only while there's none.
    if not screen.contains("☺") { expect spots_of(".", screen).all(drip => trail.has(drip)) }
  })
}

test "only a regular has a name and a face" {
  var strangers_seen = 0, regulars_seen = 0
  watch(each(0..8), (evening, screen) => {
    var faces = List<Spot>(), present = List<Regular>()
    for (person, spot) in walkers(evening) {
      remark = person.remark else continue
      if evening.goodwill() < remark.by.goodwill_needed {
        strangers_seen += 1
      } else {
        faces.push(Spot { ..spot, row: spot.row - 1 })
        present.push(remark.by)
      }
    }

    expect spots_of("☺", screen).all(face => faces.has(face))
    expect Regular.all.all(customer => present.has(customer) or not screen.contains(customer.title))

    // One who is alone always has a name, unless they're just under the north wall.
    if faces is [face] {
      regulars_seen += 1
      expect spots_of("☺", screen) == [face]
      expect screen.contains(present[0].title) or face.row <= north_row + 1
    }
  })

  expect strangers_seen > 0 and regulars_seen > 0
}

test "people come out of the stairway that has the sign for their place" {
  var rng = random.new(1)
  evening = Evening.new(Town {}, edit rng)
  screen = picture(draw, evening)
  from = each(Place.all)
  first = floor.spot(Passerby { from, to: from, set_off: 0, arrival: 0, clues: [] }, 0)
    else panic("they've arrived")
  sign_row = if first.row < (north_row + south_row) / 2 { first.row - 2 } else { first.row + 1 }
  sign = screen.lines()[sign_row].char_list()[first.column - 7..].first_items(14)
  expect sign.map(cell => "{cell}").join("").lower_ascii().contains(from.name)
}

// Where the face of each regular on the floor belongs.
fn faces_of(evening: Evening) -> List<(Regular, Spot)> {
  walkers(evening).filter_map(((person, spot)) => {
    customer = (try person.remark).by
    if evening.goodwill() < customer.goodwill_needed { return none }
    (customer, Spot { ..spot, row: spot.row - 1 })
  })
}

// It's just over the face, or level with it and no more than two cells away.
fn is_by(face: Spot, row: Int, first: Int, last: Int) -> Bool {
  (row == face.row - 1 and first < face.column < last)
    or (row == face.row and first - 3 <= face.column <= last + 3)
}

fn is_letter(cell: Char) -> Bool { cell is 'a'..='z' | 'A'..='Z' }

// Reads the floor as a player would, who can't tell a passerby's head from the letter o.
fn expect_readable_names(evening: Evening) {
  screen = picture(draw, evening)
  faces = faces_of(evening)
  expect Set.of(spots_of("☺", screen)) == Set.of(faces.map(((_, face)) => face))

  var name_count = 0
  for row in north_row + 1..south_row - 1 {
    line = screen.lines()[row]
    var unnamed = copy line
    for (customer, face) in faces {
      (before, some(after)) = line.cut_text(customer.title) else continue
      first = before.char_count()
      expect is_by(face, row, first, first + customer.title.size - 1)
      expect not before.char_list().last_items(1).any(cell => is_letter(cell))
      expect not after.char_list().first_items(1).any(cell => is_letter(cell))
      unnamed = unnamed.replace(customer.title, " ")
      name_count += 1
    }

    expect unnamed.char_list().filter(cell => is_letter(cell) and cell != 'o') == []
  }

  // There's no room for a name just under the north wall.
  if faces.any(((_, face)) => face.row > north_row + 1) { expect name_count > 0 }
}

test "three regulars who pass the kiosk four columns apart all have faces, and no name is broken" {
  // These seeds have them in each of the six orders.
  var rng = random.new(each(23, 555, 803, 956, 1074, 2732))
  events = [
    Event { what: :flea_market, from: at(18, 5), until: at(18, 17) },
    Event { what: :sale, from: at(18, 5), until: at(18, 30) },
  ]
  var evening = Evening.new(Town { events }, edit rng, 63)
  run_while(edit evening, so_far => so_far.remarks().size < 2)
  faces = faces_of(evening)
  expect Set.of(faces.map(((customer, _)) => customer)) == Set.of([Regular.old_tom, :ito, :marisol])
  expect faces.map(((_, face)) => face.column).sorted() == [36, 40, 44]
  expect_readable_names(evening)
}

fn expect_readable_names_until(edit evening: Evening, end: Int) {
  play_until(edit evening, end, 1, (edit so_far) => expect_readable_names(so_far))
}

test "no name is broken at any moment of seed 0's week, with all eight regulars" {
  set_time_limit(120s)
  var evening = week.open_evening(0, each(Day.all), goodwill_for_everyone)
  expect_readable_names_until(edit evening, hours.closing)
}

// Something starts at every haunt at about the same time, so that the regulars come down in a
// bunch, among people with every kind of clue.
test "however the regulars bunch up, each name is whole and by its owner, and hides no face" (
  seed: Int,
) {
  set_time_limit(120s)
  var rng = random.new(seed)
  events = [
    Happening.stoppage,
    :sale,
    :ordinary_meeting,
    :half_time,
    :flea_market,
    :recall,
    :rain,
  ].map(what => Event { what, from: at(18, rng.below(4)), until: at(18, 30) })
  town = Town { events: events.sorted_by(event => event.from) }
  var evening = Evening.new(town, edit rng, goodwill_for_everyone)
  expect_readable_names_until(edit evening, at(18, 30))
}

// One step apart on the north stairs, the second's face is just where the first's name would go.
test "no name is broken when two regulars come down one stairway together" {
  var rng = random.new(each(0..40))
  town = Town { events: [Event { what: :stoppage, from: at(18, 0), until: at(18, 30) }] }
  var evening = Evening.new(town, edit rng, goodwill_for_everyone)
  expect_readable_names_until(edit evening, at(18, 6))
}
