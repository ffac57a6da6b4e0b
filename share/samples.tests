// Short ways to write the values that tests need.
import time
import ./estimate { Estimate, Estimates, Minutes }
import ./hearing { Details, Hearing, Profile, Witness }
import ./parties { BySide }
import ./plan { Plan }
import ./sitting_days { ClockTime, Session, SessionTimes, Sessions, SittingDay }
import ./timing { Timing }

// Scenes start on Monday 1 March 2027, so the 8th is the next Monday.
pub fn march(day: Int) -> time.Date { time.Date.of(2027, 3, day) else panic("not in March") }

pub fn clock_time(text: Str) -> ClockTime { time.TimeOfDay.read(text) else panic("not a time") }

pub fn session(starts: Str, ends: Str) -> Session {
  SessionTimes { starts: clock_time(starts), ends: clock_time(ends) }
}

// Three hours before lunch, and two after it.
pub fn five_hours() -> Sessions { [session("10:00", "13:00"), session("14:00", "16:00")] }

// At that time on a day of March, with each side's minutes.
pub fn released(day: Int, at: Str, claimant: Minutes, respondent: Minutes) -> Timing {
  Timing {
    date: march(day),
    clock: clock_time(at),
    used: BySide { claimant, respondent },
    outcome: :released,
  }
}

pub fn part_heard(day: Int, at: Str, claimant: Minutes, respondent: Minutes) -> Timing {
  Timing { ..released(day, at, claimant, respondent), outcome: :part_heard }
}

// Their name is also their id.
pub fn witness(name: Str) -> Witness {
  Witness { id: name, side: :claimant, profile: Profile { name, description: "" } }
}

// The tribunal sits for `five_hours` on Monday 8 and Tuesday 9 March. The witnesses are "1", "2"
// and so on, and each one's shortest and longest minutes are split between the sides.
pub fn two_day_plan(lengths: [(Int, Int)]) -> Plan {
  details = Details { claimant: "Meridian", respondent: "Halden", reference: "", venue: "" }
  days = [8, 9].map(day => SittingDay { date: march(day), sessions: five_hours() })
  var made = Plan {
    hearing: Hearing { details, days },
    estimates: BySide { claimant: Estimates(), respondent: Estimates() },
  }

  for index, (shortest, longest) in lengths {
    id: Text = "{index + 1}"
    made.hearing.witnesses.push(witness(id))
    made.estimates.claimant[id] = Estimate { shortest: shortest / 2, longest: longest / 2 }
    made.estimates.respondent[id] = Estimate {
      shortest: shortest.ceil_div(2),
      longest: longest.ceil_div(2),
    }
  }

  made
}
