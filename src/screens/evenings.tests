// The evenings that tests in several of these files play.
import ../helpers { fullest_without_rushes, half_hour_of }
import ../hours { at }
import ../rushes { Rush }
import ../town { Event }

pub const shower = Event { what: :rain, from: at(18, 5), until: at(18, 20) }

// On this seed's Monday it rains from 18:22 to 18:48 and from 20:02 to 20:31, there are sales from
// 18:13 and 19:42, and the trains never stop.
pub const showers_and_sales = 3

// The longest report of all, which has nine rushes too. Those whose bit is set in `news` are news.
pub fn fullest_friday(news: Int) -> List<Event> {
  var events = fullest_without_rushes()
  for index in 0..9 {
    kind = Rush.all[index % 3]
    what = if (news >> index) & 1 == 1 { kind.news } else { kind.lookalike }
    events.push(half_hour_of(what, at(18 + index / 3, 5 + index)))
  }

  events.sorted_by(event => event.from)
}
