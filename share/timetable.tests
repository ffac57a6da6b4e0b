import ./samples { march, two_day_plan }
import ./wording

fn weekday_and_time(at: LocalTime) -> Text {
  "{wording.weekday(at.date)} {wording.clock(at.minute)}"
}

// Each witness's earliest and latest call, and when they're released.
fn windows(plan: Plan) -> List<Text> {
  appearances(plan).map(it => {
    [it.earliest, it.latest, it.released_by]
      .map(at => at.map(weekday_and_time) else "never")
      .join(", ")
  })
}

test "a window counts only sitting hours, and skips lunch and the night" {
  expect windows(two_day_plan([(60, 200), (150, 160), (10, 30)])) == [
    "Mon 10:00, Mon 10:00, Mon 14:20",
    "Mon 11:00, Mon 14:20, Tue 11:00",
    "Mon 14:30, Tue 11:00, Tue 11:30",
  ]
}

test "when a witness ends just as the tribunal rises, the next is called when it sits again" {
  expect windows(two_day_plan([(180, 300), (0, 0), (119, 300), (5, 5)])) == [
    "Mon 10:00, Mon 10:00, Mon 16:00",
    "Mon 14:00, Tue 10:00, Tue 10:00",
    "Mon 14:00, Tue 10:00, Tue 16:00",
    "Mon 15:59, never, never",
  ]
}

test "a missing estimate makes that window provisional, and every later one" {
  var plan = two_day_plan([(60, 60), (60, 60), (60, 60)])
  edit side = if each(true, false) { plan.estimates.claimant } else { plan.estimates.respondent }
  _ = side.swap_remove("2")
  expect appearances(plan).map(it => it.is_provisional) == [false, true, true]
  expect windows(plan)[2] == "Mon 11:30, Mon 11:30, Mon 12:30"
}

test "a hearing may have no days, or no witnesses" {
  var plan = two_day_plan([(0, 0)])
  plan.hearing.days = []
  expect windows(plan) == ["never, never, never"]
  expect windows(two_day_plan([])).is_empty()
}

// ## A plain model, which lists every minute that the tribunal sits

fn every_sitting_minute() -> List<LocalTime> {
  var minutes = List<LocalTime>()
  for day in [8, 9] {
    for minute in 0..24 * 60 {
      if minute / 60 is 10 | 11 | 12 | 14 | 15 {
        minutes.push(LocalTime { date: march(day), minute })
      }
    }
  }

  minutes
}

fn days_among(minutes: [LocalTime]) -> List<time.Date> {
  [march(8), march(9)].filter(date => minutes.any(at => at.date == date))
}

// Tens of minutes often add up to just the end of a session.
type Tens = Int where 0 <= it <= 15
type DayOfMarch = Int where 7 <= it <= 10
type LeavingHour = Int where 9 <= it <= 17
data Traveler { shortest: Tens, extra: Tens, days: List<DayOfMarch>, leaves: LeavingHour? }

fn Traveler.is_home(self, at: LocalTime) -> Bool {
  @days.max() is some(last) and (Int(at.date.day), at.minute) >= (Int(last), (@leaves else 17) * 60)
}

fn Traveler.is_there(self, at: LocalTime) -> Bool {
  @days.any(day => day == at.date.day) and not @is_home(at)
}

test "windows and flags agree with going through the hearing a minute at a time" (
  travelers: [Traveler; 5],
) {
  var plan = two_day_plan(travelers.map(it => (10 * it.shortest, 10 * (it.shortest + it.extra))))
  for index, traveler in travelers {
    leaves_at = if traveler.leaves is some(hour) { time.TimeOfDay.of(hour, 0, 0) } else { none }
    days = [10, 7, 9, 8].filter(day => traveler.days.any(it => it == day)).map(march)
    plan.stays["{index + 1}"] = Stay { days, leaves_at }
  }

  minutes = every_sitting_minute()
  var quickest = 0, slowest = 0
  for index, found in appearances(plan) {
    traveler = travelers[index]
    longest = 10 * (traveler.shortest + traveler.extra)
    expect (found.earliest, found.latest) == (minutes.get(quickest), minutes.get(slowest))

    may_be_home = any i in quickest..=slowest {
      minutes.get(i) is some(at) and traveler.is_home(at)
    }

    expect found.flags.any(flag => flag is :called_after_leaving | :may_have_left) == may_be_home

    is_always_there = every i in quickest..slowest + max(longest, 1) {
      minutes.get(i) is some(at) and traveler.is_there(at)
    }

    expect (found.status() is :clear) == is_always_there

    needed = minutes[min(quickest, minutes.size)..min(slowest + max(longest, 1), minutes.size)]
    missed = needed.filter(at => not traveler.days.is_empty() and not traveler.is_there(at))
    expect (found.days_needed, found.days_missed) == (days_among(needed), days_among(missed))

    quickest += 10 * traveler.shortest
    slowest += longest
  }
}
