// The stretches of the hearing's clock that the chart marks out.
import time
import ../../share/calendar { Calendar, Sitting }
import ../../share/sitting_days { minute_of_day }
import ../../share/stay { Stay }

// Sitting minutes, up to but not including `to`.
pub data Range { from: Int, to: Int }

pub fn Range.overlap(self, other: Range) -> Range? {
  shared = Range { from: max(@from, other.from), to: min(@to, other.to) }
  if shared.from < shared.to { shared } else { none }
}

fn range_of(sitting: Sitting) -> Range {
  Range { from: sitting.earlier, to: sitting.earlier + sitting.session.minutes() }
}

pub fn day_ranges(calendar: Calendar) -> List<(time.Date, Range)> {
  var days = Map<time.Date, Range>()
  for sitting in calendar.sittings {
    days.get_or_insert(sitting.date, range_of(sitting)).to = range_of(sitting).to
  }

  days.map((date, range) => (date, range))
}

// When a witness isn't there. Stretches that touch are joined.
pub fn absences(calendar: Calendar, stay: Stay) -> List<Range> {
  var ranges = List<Range>()
  for sitting in calendar.sittings {
    range = absence(sitting, stay) else continue
    if ranges.last()?.to == range.from {
      ranges[ranges.size - 1].to = range.to
    } else {
      ranges.push(range)
    }
  }

  ranges
}

fn absence(sitting: Sitting, stay: Stay) -> Range? {
  (whole, last_day) = (range_of(sitting), try stay.days.max())
  if not stay.days.has(sitting.date) { return whole }
  if sitting.date != last_day { return none }

  stays_for = minute_of_day(try stay.leaves_at) - minute_of_day(sitting.session.starts)
  whole.overlap(Range { from: whole.from + stays_for, to: whole.to })
}
