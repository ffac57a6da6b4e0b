// How dates and times are written. They don't follow the reader's locale, so that people in
// different countries can quote the timetable to each other.
import time
import ./calendar { LocalTime }
import ./estimate { Estimate }
import ./singapore
import ./sitting_days { Session, minute_of_day }
import ./stay { Stay }

// For what can't be worked out until more has been entered.
pub const unknown = "Not known yet"

const weekdays: [Str] = ["Mon", "Tue", "Wed", "Thu", "Fri", "Sat", "Sun"]

pub fn weekday(date: time.Date) -> Str { weekdays[date.weekday() - 1] }

pub fn month(date: time.Date) -> Str { time.month_names[date.month - 1].first_bytes(3) }

pub fn day(date: time.Date) -> Text { "{weekday(date)} {date.day} {month(date)}" }

pub fn day_and_year(date: time.Date) -> Text { "{day(date)} {date.year}" }

// Lists dates in order, with each run of them as a range.
pub fn days(dates: [time.Date]) -> Text {
  var runs = List<(time.Date, time.Date)>()
  for date in dates.sorted() {
    if runs.last() is some((_, last)) and time.days_between(last, date) <= 1 {
      runs[runs.size - 1].1 = date
    } else {
      runs.push((date, date))
    }
  }

  runs.map(((first, last)) => day_range(first, last)).join(", ")
}

pub fn day_range(first: time.Date, last: time.Date) -> Text {
  if first == last { day(first) } else { "{day(first)} to {day(last)}" }
}

// `minute` counts from midnight.
pub fn clock(minute: Int) -> Text { "{(minute / 60).zero_pad(2)}:{(minute % 60).zero_pad(2)}" }

pub fn day_and_time(at: LocalTime) -> Text { "{day(at.date)}, {clock(at.minute)}" }

pub fn moment(at: Moment) -> Text {
  "{day_and_year(singapore.date(at))}, {clock(singapore.minute_of_day(at))}"
}

pub fn sessions(listed: [Session]) -> Text {
  listed.map(it => "{clock(minute_of_day(it.starts))}–{clock(minute_of_day(it.ends))}").join(", ")
}

pub fn duration(minutes: Int) -> Text {
  match (minutes / 60, minutes % 60) {
    (0, rest) => "{rest}m"
    (hours, 0) => "{hours}h"
    (hours, rest) => "{hours}h {rest}m"
  }
}

pub fn range(given: Estimate) -> Text {
  if given.shortest == given.longest {
    "{given.longest} min"
  } else {
    "{given.shortest}–{given.longest} min"
  }
}

pub fn availability(given: Stay) -> Text {
  if not given.is_given() { return "No days given" }
  leaves = given.leaves_at else return days(given.days)
  "{days(given.days)}, leaving by {clock(minute_of_day(leaves))}"
}
