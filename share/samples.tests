// Short ways to write the values that tests need.
import time
import ./hearing { Profile, Witness }
import ./sitting_days { ClockTime, Session, SessionTimes, Sessions }

// Scenes start on Monday 1 March 2027, so the 8th is the next Monday.
pub fn march(day: Int) -> time.Date { time.Date.of(2027, 3, day) else panic("not in March") }

pub fn clock_time(text: Str) -> ClockTime { time.TimeOfDay.read(text) else panic("not a time") }

pub fn session(starts: Str, ends: Str) -> Session {
  SessionTimes { starts: clock_time(starts), ends: clock_time(ends) }
}

// Three hours before lunch, and two after it.
pub fn five_hours() -> Sessions { [session("10:00", "13:00"), session("14:00", "16:00")] }

// Their name is also their id.
pub fn witness(name: Str) -> Witness {
  Witness { id: name, side: :claimant, profile: Profile { name, description: "" } }
}
