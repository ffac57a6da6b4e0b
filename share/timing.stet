// What the secretary records of a witness's evidence.
import time
import ./calendar { LocalTime }
import ./estimate { Minutes }
import ./parties { BySide }
import ./sitting_days { ClockTime, minute_of_day }

pub table Outcome | label: Str {
  released        | "Released"
  part_heard      | "Part-heard"
}

// How things stood at one time. `used` is each side's minutes on the witness in all.
pub data Timing { date: time.Date, clock: ClockTime, used: BySide<Minutes>, outcome: Outcome }

pub fn Timing.at(self) -> LocalTime { LocalTime { date: @date, minute: minute_of_day(@clock) } }

pub fn Timing.both_sides(self) -> Int { @used.claimant + @used.respondent }
