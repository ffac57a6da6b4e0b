// How dates and times are written. They don't follow the reader's locale, so that people in
// different countries can quote the timetable to each other.
import time

const weekdays: [Str] = ["Mon", "Tue", "Wed", "Thu", "Fri", "Sat", "Sun"]

pub fn day(date: time.Date) -> Text {
  "{weekdays[date.weekday() - 1]} {date.day} {time.month_names[date.month - 1].first_bytes(3)}"
}

pub fn day_and_year(date: time.Date) -> Text { "{day(date)} {date.year}" }

pub fn clock(minute_of_day: Int) -> Text {
  "{(minute_of_day / 60).zero_pad(2)}:{(minute_of_day % 60).zero_pad(2)}"
}

expect day(time.Date { year: 2027, month: 3, day: 8 }) == "Mon 8 Mar"
expect day_and_year(time.Date { year: 2027, month: 12, day: 26 }) == "Sun 26 Dec 2027"
expect clock(545) == "09:05"
