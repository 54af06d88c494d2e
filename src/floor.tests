import random
import ./schedule

fn path(person: Passerby) -> List<Spot> {
  var spots = List<Spot>()
  while spot(person, person.arrival + spots.size) is some(next) { spots.push(next) }
  spots
}

test "everyone walks from their own stairway to the one they want, a step at a time" {
  from = each(Place.all)
  to = each(Place.all)
  person = Passerby { from, to, set_off: each(0..3), arrival: 100, clues: [] }
  spots = path(person)
  expect spot(person, 99) is none and spots.size <= longest_crossing
  expect spots[0].column == from.column and spots[spots.size - 1].column == to.column
  expect spots.all(here => north_row < here.row <= south_row)
  for i in 1..spots.size {
    expect (spots[i].column - spots[i - 1].column).abs() + (spots[i].row - spots[i - 1].row).abs()
      <= 1
  }
}

test "a runner crosses in half the time" {
  walker = Passerby { from: :station, to: :buses, set_off: 0, arrival: 0, clues: [] }
  expect path(walker).size == 73
  expect path(Passerby { ..walker, clues: [:running] }).size == 37
}

test "a customer is in front of the kiosk when they make their remark" (seed: Int) {
  var rng = random.new(seed)
  town = schedule.plan(edit rng, 6)
  people = crowd.Crowd.new(town, edit rng).arrivals(0, hours.closing)
  customers = people.filter(person => person.remark is not none)
  expect not customers.is_empty()
  for person in customers {
    expect spot(person, reaches_kiosk(person)) == Spot { column: 40, row: 9 }
    expect path(person).size <= longest_crossing
  }
}
