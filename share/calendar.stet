// A hearing's own clock, which counts minutes from its start and stops whenever the tribunal rises.
// Windows are worked out on that clock, and this turns them into dates and times.
import cost
import time
import ./sitting_days { Session, SittingDays, minute_of_day }

// A time in Singapore. `minute` counts from midnight.
pub data LocalTime { date: time.Date, minute: Int }

pub LocalTime is Ordered

// The claims use this, and the code uses `<`, so that they can't share a slip.
pub spec fn LocalTime.is_before(self, other: LocalTime) -> Bool {
  @date < other.date or (@date == other.date and @minute < other.minute)
}

// One session of one day. `earlier` is how many minutes the tribunal sits before it.
pub data Sitting { date: time.Date, session: Session, earlier: Int }

fn Sitting.time_after(self, elapsed: Int) -> LocalTime {
  LocalTime { date: @date, minute: minute_of_day(@session.starts) + elapsed - @earlier }
}

fn Sitting.start(self) -> LocalTime {
  LocalTime { date: @date, minute: minute_of_day(@session.starts) }
}

fn Sitting.end(self) -> LocalTime {
  LocalTime { date: @date, minute: minute_of_day(@session.ends) }
}

fn Sitting.last_minute(self) -> Int { @earlier + @session.minutes() - 1 }

spec fn Sitting.is_over_by(self, date: time.Date, next: Session) -> Bool {
  @date < date or (@date == date and minute_of_day(@session.ends) <= minute_of_day(next.starts))
}

spec fn length(sittings: [Sitting]) -> Int { sittings.sum(it => it.session.minutes()) }

pub type Calendar { pub readonly sittings: List<Sitting> = [], pub readonly minutes: Int = 0 }
  claim every i in 0..@sittings.size { @sittings[i].earlier == length(@sittings[..i]) }
  claim @minutes == length(@sittings)
  claim every sitting in @sittings {
    0 <= sitting.earlier and sitting.earlier + sitting.session.minutes() <= @minutes
  }
  claim every j in 0..@sittings.size {
    every i in 0..j {
      @sittings[i].earlier + @sittings[i].session.minutes() <= @sittings[j].earlier
    }
  }
  // The sessions are in order, and none overlap.
  claim every j in 0..@sittings.size {
    every i in 0..j {
      @sittings[i].is_over_by(@sittings[j].date, @sittings[j].session)
    }
  }

pub fn Calendar.new(days: SittingDays) -> Calendar {
  claim result.sittings.map(it => (it.date, it.session))
    == days.flat_map(day => day.sessions.map(session => (day.date, session)))
  claim result.minutes == days.sum(day => day.minutes())
  claim every sitting in result.sittings {
    any day in days {
      day.date == sitting.date and day.sessions.has(sitting.session)
    }
  }

  var calendar = Calendar {}
  for at, day in days {
    invariant if at < days.size {
      every sitting in calendar.sittings { sitting.date < days[at].date }
    }

    for next, session in day.sessions {
      invariant if next < day.sessions.size {
        every sitting in calendar.sittings { sitting.is_over_by(day.date, day.sessions[next]) }
      }

      invariant every sitting in calendar.sittings { sitting.date <= day.date }

      calendar.add(day.date, session)
    }
  }

  calendar
}

fn Calendar.add(edit self, date: time.Date, session: Session) {
  proved require every sitting in @sittings { sitting.is_over_by(date, session) }

  @sittings.push(Sitting { date, session, earlier: @minutes })
  @minutes += session.minutes()
}

// When the next witness is called, once the tribunal has sat for `elapsed` minutes. At the end of a
// session that's the start of the next, and it's none if the hearing is over.
pub fn Calendar.time_after(self, elapsed: Int) -> LocalTime? {
  claim (result is not none) == (0 <= elapsed < @minutes)

  // It's during a session, with exactly that much sitting time before it.
  claim if result is some(at) {
    any i in 0..@sittings.size {
      Sitting { date, session, .. } = @sittings[i]
      at.date == date
        and minute_of_day(session.starts) <= at.minute < minute_of_day(session.ends)
        and length(@sittings[..i]) + at.minute - minute_of_day(session.starts) == elapsed
    }
  }

  // No minute of any session is skipped.
  claim every sitting in @sittings {
    starts = minute_of_day(sitting.session.starts)
    minute = starts + elapsed - sitting.earlier
    if starts <= minute < minute_of_day(sitting.session.ends) {
      result is some(at) and at.date == sitting.date and at.minute == minute
    }
  }

  for done, sitting in @sittings {
    invariant elapsed < 0 or elapsed >= length(@sittings[..done])

    if sitting.earlier <= elapsed <= sitting.last_minute() { return sitting.time_after(elapsed) }
  }

  none
}

// How many minutes the tribunal has sat by that time.
pub fn Calendar.elapsed_by(self, at: LocalTime) -> Int {
  claim 0 <= result <= @minutes
  claim every elapsed: Int {
    if @time_after(elapsed) is some(sat) { sat.is_before(at) == (elapsed < result) }
  }

  next = @sittings.first_where(it => at <= it.end()) else return @minutes
  if at < next.start() { next.earlier } else { next.earlier + at.minute - next.start().minute }
}

// Whether that's in a session, or at either end of one.
pub fn Calendar.is_in_session(self, at: LocalTime) -> Bool {
  claim result == any it in @sittings {
    it.date == at.date
      and minute_of_day(it.session.starts) <= at.minute <= minute_of_day(it.session.ends)
  }

  @sittings.any(it => it.start() <= at <= it.end())
}

// Each minute on the hearing's clock is later in Singapore than the last, so none is counted twice.
pub proof fn runs_forward(calendar: Calendar, sooner: Int, later: Int) {
  claim if calendar.time_after(sooner) is some(first)
      and calendar.time_after(later) is some(second) {
    first.is_before(second) == (sooner < later)
  }
}

// The latest time that the minutes from `first` through `last` reach in each session. Someone who
// is there at each of these is there throughout, since nobody arrives in the middle of a day.
pub fn Calendar.latest_times(self, first: Int, last: Int) -> List<LocalTime> {
  claim every elapsed in first..=last {
    if @time_after(elapsed) is some(at) {
      any latest in result { latest.date == at.date and latest.minute >= at.minute }
    }
  }

  // Each of them is one of those minutes.
  claim if first <= last {
    every latest in result {
      any elapsed in first..=last { @time_after(elapsed) == latest }
    }
  }

  claim result.size <= @sittings.size
  claim cost.steps() <= 10 * (@sittings.size + 1)

  prove every sitting in @sittings {
    if sitting.earlier <= last {
      reached = min(last, sitting.last_minute())
      @time_after(reached) == sitting.time_after(reached)
    }
  }

  @sittings
    .filter(sitting => sitting.earlier <= last and first <= sitting.last_minute())
    .map(sitting => sitting.time_after(min(last, sitting.last_minute())))
}
