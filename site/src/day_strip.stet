// A box for each sitting day, which shows whether a witness is available and could be needed.
import time
import ../../share/wording

table Mark | label: Str {
  needed   | "Could be needed"
  clash    | "Could be needed, but away"
  spare    | "Available"
  off      | "Not available"
  unknown  | wording.unknown
}

table mark_for(is_missed: Bool, is_needed: Bool, is_available: Bool, has_days: Bool) -> Mark {
  true | _    | _    | _    => :clash
  _    | true | _    | _    => :needed
  _    | _    | true | _    => :spare
  _    | _    | _    | true => :off
  _    | _    | _    | _    => :unknown
}

pub view DayStrip(
  dates: List<time.Date>,
  available: List<time.Date>,
  needed: List<time.Date>,
  missed: List<time.Date>,
) {
  <div class="day-strip">
    for date in dates key date {
      mark = mark_for(missed.has(date), needed.has(date), available.has(date), available.size > 0)
      <span class="mark-{mark.name}" role="img" aria-label="{wording.day(date)}: {mark.label}">
        "{wording.weekday(date)} {date.day}"
      </span>
    }
  </div>
}

// The marks take their color from the side that they're drawn in, so put this beside its strips.
pub view DayStripKey() {
  <p class="key">
    for mark in Mark.all { <span><i class="mark-{mark.name}"></i>{mark.label}</span> }
  </p>
}
