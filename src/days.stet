// The secretary's changes to a hearing's sitting days.
import calls { Edit, Seen }
import time
import server/backend { Tx, User }
import ../share/hearing { Hearing }
import ../share/singapore
import ../share/sitting_days { Sessions, SittingDay, max_days }
import ../share/wording
import ./access
import ./hearing_changes
import ./state { State }

// A run of days that have the same hours. With no `last`, it's one day.
pub data NewDays { first: time.Date, last: time.Date?, sits_at_weekends: Bool, sessions: Sessions }

export mutation add(user: User, edit db: State, edit tx: Tx, id: Text, wanted: NewDays) {
  secretary = access.secretary(db, user, id)
  saved = secretary.hearing(db)
  dates = wanted.dates(today: singapore.date(tx.now))
  if saved.days.size + dates.size > max_days { fail too_many_days() }

  var days: List<SittingDay> = saved.days
  for date in dates {
    if days.any(day => day.date == date) {
      fail calls.invalid("{wording.day(date)} is already a sitting day.")
    }

    days.push(SittingDay { date, sessions: wanted.sessions })
  }

  days.sort_by(day => day.date)
  description = "Added sittings on {wording.days(dates)}: {wording.sessions(wanted.sessions)}."
  hearing_changes.save(edit db, tx, secretary, Hearing { ..saved, days }, description)
}

fn NewDays.dates(self, today: time.Date) -> List<time.Date> {
  last = @last else @first
  if @first < today {
    fail calls.invalid("{wording.day_and_year(@first)} has already passed in Singapore.")
  }

  if last < @first {
    fail calls.invalid("The last day can't be before the first.")
  }

  // This keeps a mistyped year from listing millions of dates.
  if time.days_between(@first, last) > 2 * max_days { fail too_many_days() }

  dates = @first.through(last).filter(date => @sits_at_weekends or date.weekday() <= 5)
  if dates.is_empty() {
    fail calls.invalid("That's a weekend. To sit then, tick “Sit at weekends”.")
  }

  dates
}

fn too_many_days() -> calls.CallError {
  calls.invalid("A hearing can have up to {max_days} sitting days.")
}

export mutation set_hours(
  user: User,
  edit db: State,
  edit tx: Tx,
  id: Text,
  date: time.Date,
  change: Edit<Sessions>,
) -> Sessions {
  secretary = access.secretary(db, user, id)
  saved = secretary.hearing(db)
  sessions = change.over(sitting_day(saved, date).sessions)
  days = saved.days.map(day => if day.date == date { SittingDay { date, sessions } } else { day })
  description = "Changed the hours on {wording.day(date)} to {wording.sessions(sessions)}."
  hearing_changes.save(edit db, tx, secretary, Hearing { ..saved, days }, description)
  sessions
}

export mutation remove(user: User, edit db: State, edit tx: Tx, id: Text, seen: Seen<SittingDay>) {
  secretary = access.secretary(db, user, id)
  saved = secretary.hearing(db)
  date = seen.value.date
  seen.check_unchanged(sitting_day(saved, date))
  days = saved.days.filter(day => day.date != date)
  description = "Removed the sitting on {wording.day(date)}."
  hearing_changes.save(edit db, tx, secretary, Hearing { ..saved, days }, description)
}

fn sitting_day(saved: Hearing, date: time.Date) -> SittingDay {
  saved.days.first_where(day => day.date == date)
    else fail calls.invalid("{wording.day(date)} is no longer a sitting day.")
}
