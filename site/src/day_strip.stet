// A box for each sitting day, which shows whether a witness is available and could be needed.
import time
import ../../share/wording

table Mark | label: Str {
  needed   | "Could be needed"
  clash    | "Could be needed, but away"
  spare    | "Available"
  off      | "Not available"
}

table mark_for(is_available: Bool, is_needed: Bool, is_missed: Bool) -> Mark {
  _    | _    | true => :clash
  _    | true | _    => :needed
  true | _    | _    => :spare
  _    | _    | _    => :off
}

pub view DayStrip(
  dates: List<time.Date>,
  available: List<time.Date>,
  needed: List<time.Date>,
  missed: List<time.Date>,
) {
  <div class="day-strip">
    for date in dates key date {
      mark = mark_for(available.has(date), needed.has(date), missed.has(date))
      <span class="mark-{mark.name}" role="img" aria-label="{wording.day(date)}: {mark.label}">
        "{wording.weekday(date)} {date.day}"
      </span>
    }
  </div>
}

pub view DayStripKey() {
  <p class="key">
    for mark in Mark.all { <span><i class="mark-{mark.name}"></i>{mark.label}</span> }
  </p>
}
