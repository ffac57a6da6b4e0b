import ./samples { march, part_heard, released, session, two_day_plan }
import ./sitting_days { SittingDay }
import ./stay { Stay }
import ./timetable

test "a witness is moved no further than they need to be, and not at another's expense" {
  var plan = two_day_plan([(60, 100), (60, 150), (60, 100)])
  plan.stays["3"] = Stay { days: [march(8)] }
  expect find(plan, "3") == Suggestion { witness_id: "3", before_id: "2", number: 2 }
  expect find(plan, "1") is none

  plan.stays["2"] = Stay { days: [march(8)] }
  expect find(plan, "3") is none
}

test "a witness who arrives late can be moved to the end" {
  var plan = two_day_plan([(60, 100), (150, 150), (150, 200)])
  plan.stays["1"] = Stay { days: [march(9)] }
  expect find(plan, "1") == Suggestion { witness_id: "1", before_id: none, number: 3 }
}

test "nobody with recorded time is moved or passed, even if that would lift a flag" {
  var plan = two_day_plan([(60, 200), (60, 150), (150, 150)])
  plan.stays["1"] = Stay { days: [march(9)] }
  plan.stays["2"] = Stay { days: [march(8)] }
  expect find(plan, "2")?.number == 1

  plan.hearing.witnesses[0].timing = part_heard(8, "11:40", 5, 5)
  expect timetable.appearances(plan)[..2].all(it => not it.flags.is_empty())
  expect find(plan, "1") is none and find(plan, "2") is none
}

// Makes the move, and works out the whole timetable again.
fn is_good_move(plan: Plan, from: Int, to: Int) -> Bool {
  var moved = copy plan
  mover = moved.hearing.witnesses.remove(from)
  moved.hearing.witnesses.insert(to, mover)
  (before, after) = (timetable.appearances(plan), timetable.appearances(moved))
  after[to].flags.is_empty() and after.all(now => {
    before.any(was => was.witness == now.witness and now.flags.all(flag => was.flags.has(flag)))
  })
}

type HalfHours = Int where 0 <= it <= 4
data Traveler { shortest: HalfHours, extra: HalfHours, has_monday: Bool, has_tuesday: Bool }

test "a suggestion agrees with trying every place" (travelers: [Traveler; 5]) {
  var plan = two_day_plan(travelers.map(it => (30 * it.shortest, 30 * (it.shortest + it.extra))))
  for index, it in travelers {
    days = [8, 9].filter(day => if day == 8 { it.has_monday } else { it.has_tuesday })
    plan.stays["{index + 1}"] = Stay { days: days.map(march) }
  }

  heard = each(0, 1, 2)
  if heard > 0 {
    plan.hearing.witnesses[0].timing = released(8, "11:00", 20, 20)
  }

  if heard > 1 {
    plan.hearing.witnesses[1].timing = part_heard(8, "12:00", 30, 0)
  }

  for from, witness in plan.hearing.witnesses {
    good = [0, 1, 2, 3, 4].filter(to => min(from, to) >= heard and is_good_move(plan, from, to))
    nearest = if good.has(from) { none } else { good.min_by(to => (to - from).abs()) }
    found = find(plan, witness.id)
    expect found.map(it => it.number - 1) == nearest
    if found is some(it) {
      expect plan.with_move(it.witness_id, it.before_id).hearing.witnesses[it.number - 1] == witness
    }
  }
}

// The page does this whenever the plan changes. Stet fails a test that takes over 30 seconds.
test "looking for everyone's move doesn't take long, even in the largest hearing" {
  var plan = two_day_plan(List.filled_by(100, at => (0, if at == 0 { 35_800 } else { 1 })))
  dates = march(8).through(march(8).plus_days(99) else panic("that's a date"))
  sessions = List.filled_by(8, at => session("1{at}:00", "1{at}:45"))
  plan.hearing.days = dates.map(date => SittingDay { date, sessions })

  // Everyone could be needed on any day, and misses the last but one. They all arrived long ago.
  earlier = dates.filter_map(date => date.plus_days(-100))
  for it in copy plan.hearing.witnesses {
    plan.stays[it.id] = Stay { days: earlier + dates[..98] + dates[99..] }
  }

  for id in plan.hearing.witnesses[1..].map(it => it.id) {
    expect find(plan, id) == Suggestion { witness_id: id, before_id: "1", number: 1 }
  }
}
