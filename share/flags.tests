import ./samples { clock_time, march, two_day_plan }

// Monday's sittings are minutes 0 to 299, with lunch after 179, and Tuesday's are 300 to 599.
fn flags_for(
  earliest: Int,
  latest: Int,
  longest: Int,
  days: [Int],
  leaves_at: Str? = none,
) -> List<Flag> {
  stay = Stay { days: days.map(march), leaves_at: leaves_at.map(clock_time) }
  raised(Calendar(two_day_plan([]).hearing.days), Span { earliest, latest, longest }, stay)
}

test "a witness who leaves on Monday is flagged from the first minute that's on Tuesday" {
  expect flags_for(100, 240, 60, [8]) == []
  expect flags_for(100, 240, 61, [8]) == [:may_leave_part_heard]
  expect flags_for(100, 299, 60, [8]) == [:may_leave_part_heard]
  expect flags_for(299, 300, 0, [8]) == [:may_have_left]
  expect flags_for(300, 300, 0, [8]) == [:called_after_leaving]
}

test "a time of leaving counts on the last day alone, in whatever order the days are given" {
  expect flags_for(0, 480, 60, [9, 8], "15:00") == []
  expect flags_for(0, 480, 61, [9, 8], "15:00") == [:may_leave_part_heard]
  expect flags_for(0, 540, 10, [9, 8], "15:00") == [:may_have_left]
}

test "a witness is flagged if they could be called before they arrive, or between their days" {
  expect flags_for(299, 400, 60, [9]) == [:may_be_away]
  expect flags_for(300, 400, 60, [9]) == []
  expect flags_for(0, 290, 11, [8, 10]) == [:may_be_away]
}

test "a witness is flagged if the hearing could end first, even before their days are given" {
  expect flags_for(0, 540, 60, []) == []
  expect flags_for(0, 540, 61, []) == [:may_not_finish]
  expect flags_for(0, 600, 10, [8, 9]) == [:may_not_be_reached]
  expect flags_for(0, 600, 10, [8]) == [:may_have_left, :may_not_be_reached]
}
