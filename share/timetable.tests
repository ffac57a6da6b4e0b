import ./estimate { Minutes }
import ./parties { BySide }
import ./samples { clock_time, march, part_heard, released, two_day_plan }
import ./timing { Timing }
import ./wording

fn weekday_and_time(at: LocalTime) -> Text {
  "{wording.weekday(at.date)} {wording.clock(at.minute)}"
}

// Each witness's earliest and latest call, and when they're released.
fn windows(plan: Plan) -> List<Text> {
  appearances(plan).map(it => {
    [it.earliest, it.latest, it.released_by]
      .map(at => at.map(weekday_and_time) else "never")
      .join(", ")
  })
}

test "a window counts only sitting hours, and skips lunch and the night" {
  expect windows(two_day_plan([(60, 200), (150, 160), (10, 30)])) == [
    "Mon 10:00, Mon 10:00, Mon 14:20",
    "Mon 11:00, Mon 14:20, Tue 11:00",
    "Mon 14:30, Tue 11:00, Tue 11:30",
  ]
}

test "when a witness ends just as the tribunal rises, the next is called when it sits again" {
  expect windows(two_day_plan([(180, 300), (0, 0), (119, 300), (5, 5)])) == [
    "Mon 10:00, Mon 10:00, Mon 16:00",
    "Mon 14:00, Tue 10:00, Tue 10:00",
    "Mon 14:00, Tue 10:00, Tue 16:00",
    "Mon 15:59, never, never",
  ]
}

test "a missing estimate makes that window provisional, and every later one" {
  var plan = two_day_plan([(60, 60), (60, 60), (60, 60)])
  edit side = if each(true, false) { plan.estimates.claimant } else { plan.estimates.respondent }
  _ = side.swap_remove("2")
  expect appearances(plan).map(it => it.is_provisional) == [false, true, true]
  expect windows(plan)[2] == "Mon 11:30, Mon 11:30, Mon 12:30"
}

test "a hearing may have no days, or no witnesses" {
  var plan = two_day_plan([(0, 0)])
  plan.hearing.days = []
  expect windows(plan) == ["never, never, never"]
  expect windows(two_day_plan([])).is_empty()
}

test "windows count on from the last recorded time, on whichever side of a break it's given" {
  var plan = two_day_plan([(60, 200), (30, 60), (10, 30)])
  at = each("13:00", "14:00")
  plan.hearing.witnesses[0].timing = released(8, at, 30, 150)
  expect windows(plan) == [
    "never, never, Mon {at}",
    "Mon 14:00, Mon 14:00, Mon 15:00",
    "Mon 14:30, Mon 15:00, Mon 15:30",
  ]
}

test "one side's overrun on a part-heard witness takes nothing from the other's time to come" {
  var plan = two_day_plan([(60, 200), (30, 60)])
  plan.hearing.witnesses[0].timing = part_heard(8, "12:30", 130, 10)
  expect windows(plan) == ["Mon 12:30, Mon 12:30, Mon 15:00", "Mon 12:50, Mon 15:00, Mon 16:00"]
}

test "a release as the last sitting ends flags whoever is left, and nothing is awaited for it" {
  var plan = two_day_plan([(60, 200), (0, 0)])
  _ = plan.estimates.claimant.swap_remove("1")
  plan.hearing.witnesses[0].timing = released(9, "16:00", 0, 0)
  expect appearances(plan).map(it => it.status()) == [:released, :flagged(:may_not_be_reached)]
  expect appearances(plan).all(it => not it.is_provisional)
}

// ## A plain model, which lists every minute that the tribunal sits

fn every_sitting_minute() -> List<LocalTime> {
  var minutes = List<LocalTime>()
  for day in [8, 9] {
    for minute in 0..24 * 60 {
      if minute / 60 is 10 | 11 | 12 | 14 | 15 {
        minutes.push(LocalTime { date: march(day), minute })
      }
    }
  }

  minutes
}

fn days_among(minutes: [LocalTime]) -> List<time.Date> {
  [march(8), march(9)].filter(date => minutes.any(at => at.date == date))
}

// Tens of minutes often add up to just the end of a session.
type Tens = Int where 0 <= it <= 15
type DayOfMarch = Int where 7 <= it <= 10
type LeavingHour = Int where 9 <= it <= 17
data Traveler { shortest: Tens, extra: Tens, days: List<DayOfMarch>, leaves: LeavingHour? }

fn Traveler.is_home(self, at: LocalTime) -> Bool {
  @days.max() is some(last) and (Int(at.date.day), at.minute) >= (Int(last), (@leaves else 17) * 60)
}

fn Traveler.is_there(self, at: LocalTime) -> Bool {
  @days.any(day => day == at.date.day) and not @is_home(at)
}

// The tens of minutes that each side and the tribunal turn out to take on a witness.
data Heard { claimant: Tens, respondent: Tens, tribunal: Tens }

// Records these for the first witnesses, for as long as the sittings last, and returns the minutes
// sat.
fn hear(edit plan: Plan, history: [Heard], last: Outcome) -> Int {
  minutes = every_sitting_minute()
  var sat = 0, count = 0
  for heard in history {
    next = sat + 10 * (heard.claimant + heard.respondent + heard.tribunal)
    at = minutes.get(next) else break
    if count == plan.hearing.witnesses.size { break }
    used = BySide<Minutes> { claimant: 10 * heard.claimant, respondent: 10 * heard.respondent }
    plan.hearing.witnesses[count].timing = Timing {
      date: at.date,
      clock: clock_time(wording.clock(at.minute)),
      used,
      outcome: :released,
    }

    sat = next
    count += 1
  }

  if count > 0 and edit plan.hearing.witnesses[count - 1].timing is some(newest) {
    newest.outcome = last
  }

  sat
}

// Each side has estimated half of these minutes.
fn left_of(estimated: Int, heard: Timing?) -> Int {
  used = heard?.used else return estimated
  max(estimated / 2 - used.claimant, 0) + max(estimated / 2 - used.respondent, 0)
}

test "windows and flags agree with going through the hearing a minute at a time" (
  travelers: [Traveler; 5],
  history: List<Heard>,
  last: Outcome,
) {
  var plan = two_day_plan(travelers.map(it => (10 * it.shortest, 10 * (it.shortest + it.extra))))
  for index, traveler in travelers {
    leaves_at = if traveler.leaves is some(hour) { time.TimeOfDay.of(hour, 0, 0) } else { none }
    days = [10, 7, 9, 8].filter(day => traveler.days.any(it => it == day)).map(march)
    plan.stays["{index + 1}"] = Stay { days, leaves_at }
  }

  minutes = every_sitting_minute()
  sat = hear(edit plan, if each(false, true) { history } else { [] }, last)
  expect timekeeping.objection(plan.hearing) is none
  var quickest = sat, slowest = sat, has_overrun = false
  for index, found in appearances(plan) {
    (traveler, heard) = (travelers[index], plan.hearing.witnesses[index].timing)
    if heard?.outcome == :released {
      expect found.status() is :released and found.days_needed.is_empty()
      continue
    }

    longest = left_of(10 * (traveler.shortest + traveler.extra), heard)
    expect (found.earliest, found.latest) == (minutes.get(quickest), minutes.get(slowest))

    may_be_home = any i in quickest..=slowest {
      minutes.get(i) is some(at) and traveler.is_home(at)
    }

    expect found.flags.any(flag => flag is :called_after_leaving | :may_have_left) == may_be_home

    is_always_there = every i in quickest..slowest + max(longest, 1) {
      minutes.get(i) is some(at) and traveler.is_there(at)
    }

    if heard?.used is some(used)
        and max(used.claimant, used.respondent) > 5 * (traveler.shortest + traveler.extra) {
      has_overrun = true
    }

    expect found.is_provisional == has_overrun
    expect (found.status() == if heard is none { :clear } else { :part_heard })
      == (is_always_there and not has_overrun)

    needed = minutes[min(quickest, minutes.size)..min(slowest + max(longest, 1), minutes.size)]
    missed = needed.filter(at => not traveler.days.is_empty() and not traveler.is_there(at))
    expect (found.days_needed, found.days_missed) == (days_among(needed), days_among(missed))

    quickest += left_of(10 * traveler.shortest, heard)
    slowest += longest
  }
}
