import ../../share/samples { clock_time, march, two_day_plan }

// Monday's sittings are minutes 0 to 299, with lunch after 179, and Tuesday's are 300 to 599.
fn absent(days: [Int], leaves_at: Str? = none) -> List<(Int, Int)> {
  stay = Stay { days: days.map(march), leaves_at: leaves_at.map(clock_time) }
  absences(Calendar(two_day_plan([]).hearing.days), stay).map(range => (range.from, range.to))
}

expect absent([]) == []
expect absent([8, 9], "16:00") == []
expect absent([8], "13:30") == [(180, 600)]
expect absent([9], "15:00") == [(0, 300), (540, 600)]

// The chart works out absences by itself, so it could disagree with the flags beside it.
test "the chart marks just the minutes that the flags take a witness to miss" {
  calendar = Calendar(two_day_plan([]).hearing.days)
  days = [9, 7, 10, 8].filter(_ => each(true, false)).map(march)
  for leaves in [none, some("09:00"), "10:00", "10:01", "13:00", "13:30", "15:59", "17:00"] {
    stay = Stay { days, leaves_at: leaves.map(clock_time) }
    marked = absences(calendar, stay)
    for elapsed in 0..calendar.minutes {
      at = calendar.time_after(elapsed) else panic("the tribunal is sitting")
      expect marked.any(range => range.from <= elapsed < range.to) == stay.misses(at)
    }
  }
}
