// A hearing goes by Singapore's clock, wherever its readers are.
import time

// Singapore has no daylight saving time.
const ahead_of_utc = 8h

pub fn date(at: Moment) -> time.Date { time.date(at + ahead_of_utc) }

pub fn minute_of_day(at: Moment) -> Int {
  time.time_of_day(at + ahead_of_utc).ms_since_midnight() / 60_000
}

expect "{date(Moment.epoch() + 16h - 1s)}" == "1970-01-01"
expect "{date(Moment.epoch() + 16h)}" == "1970-01-02"
expect minute_of_day(Moment.epoch() + 90m) == 9 * 60 + 30
