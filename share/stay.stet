// When a witness can be at the hearing, as their own side tells it.
import json { Json }
import time
import ./calendar { LocalTime }
import ./hearing { Remark }
import ./sitting_days { ClockTime, max_days, minute_of_day }

// There's room for days that are no longer sitting days, since only the side may remove those.
pub type AvailableDays = List<time.Date> where it.size <= 2 * max_days, "That's too many days."

// A witness flies home after the last of their `days`, or at `leaves_at` on that day.
pub data Stay { days: AvailableDays = [], leaves_at: ClockTime? = none, note: Remark = "" }

pub Stay is Json

pub fn Stay.is_given(self) -> Bool { not @days.is_empty() }

pub fn Stay.has_left(self, at: LocalTime) -> Bool {
  claim result
    == (@days.max() is some(last)
      and (at.date > last
        or (at.date == last and @leaves_at is some(leaves) and at.minute >= minute_of_day(leaves))))

  if not @is_given() or @days.any(day => day > at.date) { return false }
  not @days.has(at.date) or (@leaves_at is some(leaves) and at.minute >= minute_of_day(leaves))
}

// Whether they have yet to arrive, or are between two of their days.
pub fn Stay.is_away(self, date: time.Date) -> Bool {
  not @days.has(date) and @days.any(day => day > date)
}

// What the claims mean by "there". It shares nothing with the code that they check.
pub spec fn Stay.is_there(self, at: LocalTime) -> Bool {
  is_last_day = @days.max() == at.date
  @days.has(at.date)
    and not (is_last_day
      and @leaves_at is some(leaves)
      and at.minute >= leaves.hour * 60 + leaves.minute)
}

// Someone whose days haven't been given isn't yet known to miss anything.
pub fn Stay.misses(self, at: LocalTime) -> Bool {
  claim result == (@days.size > 0 and not @is_there(at))

  @has_left(at) or @is_away(at.date)
}

// ## The same questions about many times at once, without going through the days for each

pub fn Stay.has_left_by_any(self, times: [LocalTime]) -> Bool {
  claim result == times.any(at => @has_left(at))

  last = @days.max() else return false
  times.any(at => @is_after_leaving(at, last))
}

pub fn Stay.is_away_at_any(self, times: [LocalTime]) -> Bool {
  claim result == times.any(at => @is_away(at.date))

  last = @days.max() else return false
  given = Set.of(@days)
  times.any(at => at.date < last and not given.has(at.date))
}

pub fn Stay.missed_among(self, times: [LocalTime]) -> List<LocalTime> {
  claim result == times.filter(at => @misses(at))

  last = @days.max() else return []
  given = Set.of(@days)
  times.filter(at => @is_after_leaving(at, last) or not given.has(at.date))
}

fn Stay.is_after_leaving(self, at: LocalTime, last_day: time.Date) -> Bool {
  if at.date != last_day { return at.date > last_day }
  @leaves_at is some(leaves) and at.minute >= minute_of_day(leaves)
}
