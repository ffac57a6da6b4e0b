// A box for each sitting day, which shows whether a witness is available and could be needed.
import time
import ../../share/timetable { Appearance }
import ../../share/wording

table Mark | label: Str {
  needed   | "Could be needed"
  clash    | "Could be needed, but away"
  spare    | "Available"
  off      | "Not available"
}

fn mark_for(date: time.Date, appearance: Appearance) -> Mark {
  if appearance.days_missed.has(date) { return :clash }
  if appearance.days_needed.has(date) { return :needed }
  if appearance.stay.days.has(date) { :spare } else { :off }
}

pub view DayStrip(dates: List<time.Date>, appearance: Appearance) {
  <div class="day-strip">
    for date in dates key date {
      mark = mark_for(date, appearance)
      <span class="mark-{mark.name}" role="img" aria-label="{wording.day(date)}: {mark.label}">
        "{wording.weekday(date)} {date.day}"
      </span>
    }
  </div>
}

pub view DayStripKey() {
  <p class="key">
    for mark in Mark.all { <span><i class="mark-{mark.name}"></i>{mark.label}</span> }
  </p>
}
