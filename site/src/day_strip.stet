// A box for each sitting day, which shows whether a witness is available and could be needed.
import time
import ../../share/stay { Stay }
import ../../share/wording

table Mark | label: Str {
  needed   | "Could be needed"
  clash    | "Could be needed, but away"
  spare    | "Available"
  off      | "Not available"
}

// Until a witness's days are given, none of them is a clash.
fn mark_for(date: time.Date, stay: Stay, needed: [time.Date]) -> Mark {
  if not needed.has(date) {
    return if stay.days.has(date) { :spare } else { :off }
  }

  if stay.days.has(date) or not stay.is_given() { :needed } else { :clash }
}

pub view DayStrip(dates: List<time.Date>, stay: Stay, needed: List<time.Date>) {
  <div class="day-strip">
    for date in dates key date {
      mark = mark_for(date, stay, needed)
      <span class="mark-{mark.name}" role="img" aria-label="{wording.day(date)}: {mark.label}">
        "{wording.weekday(date)} {date.day}"
      </span>
    }
  </div>
}

pub view DayStripKey() {
  <p class="key">
    for mark in Mark.all { <span><i class="mark-{mark.name}"></i>{mark.label}</span> }
  </p>
}
