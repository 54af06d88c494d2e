import ./hours { at }
import ./town { Event }

const begins = at(19, 0)
const ends = at(19, 30)

// The claims on the board take `is_true` on trust, so this tries it with every happening.
test "only its own happening changes whether a headline is true" {
  what = each(Happening.all)
  town = Town { events: [Event { what, from: begins, until: ends }] }
  quiet: List<Headline> = [:dry_again, :trains_moving]
  during: List<Headline> = match what {
    :rain => [:raining, :trains_moving]
    :stoppage => [:dry_again, :trains_stopped]
    :called_off => quiet + [Headline.game_ended_early]
    :sale => quiet + [Headline.sale_on]
    :fire_alarm => quiet + [Headline.fire_alarm]
    :coach_canceled => quiet + [Headline.coach_canceled]
    :swan_loose => quiet + [Headline.swan_loose]
    else => quiet
  }

  afterward = if what is :called_off { during } else { quiet }
  times = [hours.opening, begins - 1, begins, ends - 1, ends, hours.closing - 1]
  expect times.map(time => Headline.all.filter(headline => headline.is_true(town, time)))
    == [quiet, quiet, during, during, afterward, afterward]
}

test "an evening's news is each change, once and in order" {
  town = Town {
    events: [
      Event { what: :sale, from: at(20, 0), until: at(20, 30) },
      Event { what: :stoppage, from: at(19, 10), until: at(19, 40) },
      Event { what: :called_off, from: at(19, 15), until: at(19, 37) },
      Event { what: :rain, from: begins, until: ends },
    ],
  }

  expect all_in(town).map(item => "{hours.text(item.broke)} {item.headline.title}") == [
    "19:00 Raining",
    "19:10 Trains stopped",
    "19:15 Game ended early",
    "19:30 Dry again",
    "19:40 Trains moving",
    "20:00 Sale on",
  ]
}
