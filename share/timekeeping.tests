import ./samples { part_heard, released, two_day_plan }
import ./timing { Timing }

// The witnesses are "1", "2" and "3".
fn recorded(timings: [Timing?]) -> Hearing {
  var listed = two_day_plan([(0, 0), (0, 0), (0, 0)]).hearing
  for position, given in timings { listed.witnesses[position].timing = given }
  listed
}

test "a time has to be in a session, or at either end of one" {
  for at in ["10:00", "13:00", "14:00", "16:00"] {
    expect objection(recorded([released(8, at, 0, 0)])) is none
  }

  for at in ["09:59", "13:01", "13:59", "16:01"] {
    expect objection(recorded([released(8, at, 0, 0)]))
      == "1's time, Mon 8 Mar, {at}, wouldn't be in a session."
  }

  expect objection(recorded([released(10, "11:00", 0, 0)])) is not none
}

test "the two sides' minutes have to fit since the previous release" {
  first = released(8, "12:30", 100, 50)
  expect objection(recorded([first, released(9, "10:10", 100, 60)])) is none
  expect objection(recorded([first, released(9, "10:10", 100, 61)]))
    == "2's 161 min wouldn't fit in the 160 min of sitting time since the previous release."
  expect objection(recorded([released(8, "11:00", 30, 31)]))
    == "1's 61 min wouldn't fit in the 60 min of sitting time since the first sitting began."
}

test "a time can't be before the previous release, even with no sitting time between them" {
  (morning, afternoon) = (released(8, "13:00", 0, 0), released(8, "14:00", 0, 0))
  expect objection(recorded([morning, afternoon, afternoon])) is none
  expect objection(recorded([afternoon, morning]))
    == "2's time, Mon 8 Mar, 13:00, would be before 1's release."
}

test "time is only recorded once everyone earlier is released" {
  expect objection(recorded([
    each(none, some(part_heard(8, "11:00", 0, 0))),
    released(8, "12:00", 0, 0),
  ])) == "2 can't have recorded time unless 1, who comes before them, is released."
}

test "whatever neither side used is the tribunal's" {
  listed = recorded([released(8, "11:45", 15, 70), part_heard(8, "14:10", 50, 30)])
  (calendar, order) = (Calendar(listed.days), listed.witnesses)
  expect stretch(calendar, order, 0) == Stretch { from: 0, to: 105, tribunal: 20 }
  expect stretch(calendar, order, 1) == Stretch { from: 105, to: 190, tribunal: 5 }
  expect stretch(calendar, order, 2) is none
  expect tribunal_total(calendar, order) == 25
  expect tribunal_total(calendar, recorded([]).witnesses) == 0
}
