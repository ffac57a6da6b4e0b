// The days and hours for which a tribunal sits.
import time

pub const max_days = 100
pub const max_sessions = 8

pub type ClockTime = time.TimeOfDay where it.second == 0 and it.ms == 0, "Leave out the seconds."

pub fn minute_of_day(at: time.TimeOfDay) -> Int {
  // The calendar and its claims both call this, so they wouldn't notice a slip in it.
  claim result == at.ms_since_midnight() / 60_000

  at.hour * 60 + at.minute
}

// A stretch of evidence with no break in it.
pub data SessionTimes { starts: ClockTime, ends: ClockTime }

pub type Session = SessionTimes where it.minutes() > 0, "A session has to end after it starts."

pub fn SessionTimes.minutes(self) -> Int { minute_of_day(@ends) - minute_of_day(@starts) }

pub type Sessions = List<Session>
  where 1 <= it.size <= max_sessions and are_in_order(it),
    "Give from 1 to 8 sessions, each starting no earlier than the one before it ends."

fn are_in_order(sessions: [Session]) -> Bool {
  every i in 1..sessions.size {
    minute_of_day(sessions[i - 1].ends) <= minute_of_day(sessions[i].starts)
  }
}

pub data SittingDay { key date: time.Date, sessions: Sessions }

pub fn SittingDay.minutes(self) -> Int { @sessions.sum(session => session.minutes()) }

// No date is listed twice, so no minute is counted twice.
pub type SittingDays = List<SittingDay> where it.size <= max_days and are_by_date(it)

fn are_by_date(days: [SittingDay]) -> Bool {
  every i in 1..days.size { days[i - 1].date < days[i].date }
}
