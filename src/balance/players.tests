// Every kind of simple player that the game is measured with, and how one plays a whole week.
import ../helpers { play_until }
import ../hours { minute }
import ../news { Headline }
import ../week { Day, Week }
import ./guessers
import ./planner
import ./tally
import ./watcher

pub type Strategy =
  // Reads the clues as the guide says to, and sees only what the screen could show.
  | watcher
  // Reasons in the same way, but from the tally and the clock alone, and so leaves rushes alone.
  | tally_reader
  // Reads the tally too, and takes every rush for news.
  | tally_gambler
  // Reads the tally more closely, every half minute, and takes a rush for news only while on course
  // for less than that much goodwill.
  | tally_planner(Int)
  // Posts each of these headlines at that interval in minutes, without looking.
  | guesser(List<Headline>, Int)
  // Never looks either, but learns from verdicts. After a wrong one, rests for that many minutes.
  | prober(Int)
  // Posts "Dry again" and "Trains moving" at 19:05 and 20:35, when a shower or a stoppage has
  // usually just ended. Tries again that many minutes after a wrong verdict comes back.
  | timekeeper(Int)
  // Plays as the best timekeeper does, and also posts the headlines of the rushes at that many
  // minutes past each hour.
  | rush_guesser(Int)

// These are the ones in README.md.
pub fn blind_strategies() -> List<Strategy> {
  [0, 3, 7].map(rest => Strategy.timekeeper(rest))
    + [15, 25, 35].map(minutes => Strategy.rush_guesser(minutes))
    + [10, 30, 60].map(interval => Strategy.guesser([:dry_again, :trains_moving], interval))
    + [4, 20, 30, 34, 40].map(rest => Strategy.prober(rest))
    + [4, 20, 60].map(interval => Strategy.guesser(Headline.all, interval))
}

pub fn goodwill_after_a_week(strategy: Strategy, seed: Int) -> Int {
  period = if strategy is :tally_planner(_) { minute / 2 } else { minute }
  var week = Week.new(seed)
  for day in Day.all {
    week.open_tomorrow()
    var beliefs = Set<Headline>()
    play_until(edit week.evening, hours.closing, period, (edit evening) => {
      match strategy {
        :watcher => watcher.watch(edit evening, edit beliefs)
        :tally_reader => tally.read_tally(edit evening, edit beliefs)
        :tally_gambler => tally.gamble(edit evening, edit beliefs)
        :tally_planner(aim) => planner.plan(edit evening, day, aim)
        :guesser(headlines, interval) => guessers.guess(edit evening, headlines, interval)
        :prober(rest) => guessers.probe(edit evening, rest)
        :timekeeper(rest) => guessers.keep_time(edit evening, rest)
        :rush_guesser(minutes) => guessers.guess_rushes(edit evening, minutes)
      }
    })
  }

  week.evening.goodwill()
}
