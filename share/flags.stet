// What could go wrong with a witness's appearance.
import cost
import time
import ./calendar { Calendar, LocalTime }
import ./plan { Span }
import ./stay { Stay }

// The worst come first.
pub table Flag         | label: Str {
  called_after_leaving | "Called after flying home"
  may_have_left        | "May be called after flying home"
  may_leave_part_heard | "May have to leave part-heard"
  may_be_away          | "May be needed while away"
  may_not_be_reached   | "May not be reached"
  may_not_finish       | "May not finish"
}

pub fn raised(calendar: Calendar, span: Span, stay: Stay) -> List<Flag> {
  require 0 <= span.earliest <= span.latest

  // Anyone who might be called after flying home is flagged for that, ahead of anything else.
  claim every elapsed in span.earliest..=span.latest {
    if calendar.time_after(elapsed) is some(at) and stay.has_left(at) {
      result.first() is some(:called_after_leaving | :may_have_left)
    }
  }

  // A witness with no flag is there for every minute in which they could be called or questioned.
  claim if result.is_empty() and stay.days.size > 0 and calendar.minutes > 0 {
    every elapsed in span.earliest..span.latest + max(span.longest, 1) {
      calendar.time_after(elapsed) is some(at) and stay.is_there(at)
    }
  }

  // Nobody is flagged unless they'd miss one of those minutes, or the sittings end before it.
  claim if not result.is_empty() {
    any elapsed in span.earliest..span.latest + max(span.longest, 1) {
      if calendar.time_after(elapsed) is some(at) { stay.days.size > 0 and not stay.is_there(at) }
    }
  }

  // Suggesting moves calls this thousands of times, so it mustn't read every day for each sitting.
  claim cost.steps() <= 50 * calendar.sittings.size + 2 * stay.days.size * stay.days.size + 500

  // Each flag but an overrun comes from one of these two tests.
  prove every at: LocalTime {
    if stay.has_left(at) or stay.is_away(at.date) { stay.days.size > 0 and not stay.is_there(at) }
  }

  var flags = List<Flag>()
  if leaving_flag(calendar, span, stay) is some(flag) { flags.push(flag) }
  if stay.is_away_at_any(calendar.latest_times(span.earliest, span.last_minute())) {
    flags.push(:may_be_away)
  }

  if overrun_flag(calendar, span) is some(flag) { flags.push(flag) }
  flags
}

fn leaving_flag(calendar: Calendar, span: Span, stay: Stay) -> Flag? {
  first = span.earliest
  if leaves_by(calendar, stay, first, first) { return :called_after_leaving }
  if leaves_by(calendar, stay, first, span.latest) { return :may_have_left }
  if leaves_by(calendar, stay, first, span.last_minute()) { return :may_leave_part_heard }
  none
}

fn leaves_by(calendar: Calendar, stay: Stay, first: Int, last: Int) -> Bool {
  claim if result and first <= last {
    any elapsed in first..=last {
      calendar.time_after(elapsed) is some(at) and stay.has_left(at)
    }
  }

  stay.has_left_by_any(calendar.latest_times(first, last))
}

// Until there are sitting days, it would tell nobody anything to flag every witness.
fn overrun_flag(calendar: Calendar, span: Span) -> Flag? {
  if calendar.minutes == 0 { return none }
  if span.latest >= calendar.minutes { return :may_not_be_reached }
  if span.last_minute() >= calendar.minutes { return :may_not_finish }
  none
}

// The days on which a witness could be called or questioned.
pub fn days_needed(calendar: Calendar, span: Span) -> List<time.Date> {
  proved require span.earliest <= span.latest
  claim every date: time.Date {
    result.has(date) == any elapsed in span.earliest..span.latest + max(span.longest, 1) {
      calendar.time_after(elapsed)?.date == date
    }
  }

  dates_of(calendar.latest_times(span.earliest, span.last_minute()))
}

// The days on which they could be needed at a time when they aren't there.
pub fn days_missed(calendar: Calendar, span: Span, stay: Stay) -> List<time.Date> {
  proved require span.earliest <= span.latest
  claim every date: time.Date {
    result.has(date) == any elapsed in span.earliest..span.latest + max(span.longest, 1) {
      calendar.time_after(elapsed) is some(at)
        and at.date == date
        and stay.days.size > 0
        and not stay.is_there(at)
    }
  }

  needed = calendar.latest_times(span.earliest, span.last_minute())
  dates_of(stay.missed_among(needed))
}

fn dates_of(times: [LocalTime]) -> List<time.Date> {
  claim every date: time.Date {
    result.has(date) == any at in times { at.date == date }
  }

  Set.of(times.map(at => at.date)).keys()
}
