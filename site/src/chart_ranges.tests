import ../../share/samples { clock_time, march, two_day_plan }

// Monday's sittings are minutes 0 to 299, with lunch after 179, and Tuesday's are 300 to 599.
fn absent(days: [Int], leaves_at: Str? = none) -> List<(Int, Int)> {
  stay = Stay { days: days.map(march), leaves_at: leaves_at.map(clock_time) }
  absences(Calendar(two_day_plan([]).hearing.days), stay).map(range => (range.from, range.to))
}

expect absent([]) == []
expect absent([8, 9], "16:00") == []
expect absent([8], "13:30") == [(180, 600)]
expect absent([9], "15:00") == [(0, 300), (540, 600)]
