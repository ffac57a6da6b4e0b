import ./samples { two_day_plan }
import ./wording

// Each witness's earliest and latest call, and when they're released.
fn windows(plan: Plan) -> List<Text> {
  appearances(plan).map(it => {
    [it.earliest, it.latest, it.released_by]
      .map(at => at.map(wording.weekday_and_time) else "never")
      .join(", ")
  })
}

test "a window counts only sitting hours, and skips lunch and the night" {
  expect windows(two_day_plan([(60, 200), (150, 160), (10, 30)])) == [
    "Mon 10:00, Mon 10:00, Mon 14:20",
    "Mon 11:00, Mon 14:20, Tue 11:00",
    "Mon 14:30, Tue 11:00, Tue 11:30",
  ]
}

test "when a witness ends just as the tribunal rises, the next is called when it sits again" {
  expect windows(two_day_plan([(180, 300), (0, 0), (119, 300), (5, 5)])) == [
    "Mon 10:00, Mon 10:00, Mon 16:00",
    "Mon 14:00, Tue 10:00, Tue 10:00",
    "Mon 14:00, Tue 10:00, Tue 16:00",
    "Mon 15:59, never, never",
  ]
}

test "a missing estimate makes that window provisional, and every later one" {
  var plan = two_day_plan([(60, 60), (60, 60), (60, 60)])
  edit side = if each(true, false) { plan.estimates.claimant } else { plan.estimates.respondent }
  _ = side.swap_remove("2")
  expect appearances(plan).map(it => it.is_provisional) == [false, true, true]
  expect windows(plan)[2] == "Mon 11:30, Mon 11:30, Mon 12:30"
}

test "a hearing may have no days, or no witnesses" {
  var plan = two_day_plan([(0, 0)])
  plan.hearing.days = []
  expect windows(plan) == ["never, never, never"]
  expect windows(two_day_plan([])).is_empty()
}
