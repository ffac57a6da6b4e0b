import ./samples { march, two_day_plan }

test "the time sat so far stands still over lunch and the night" {
  calendar = Calendar(two_day_plan([]).hearing.days)
  var sat = 0
  for day in 7..=10 {
    for minute in 0..24 * 60 {
      (at, is_sitting_day) = (LocalTime { date: march(day), minute }, day is 8 | 9)
      expect calendar.elapsed_by(at) == sat
      expect calendar.is_in_session(at) == (is_sitting_day and minute is 600..=780 | 840..=960)
      if is_sitting_day and minute / 60 is 10 | 11 | 12 | 14 | 15 { sat += 1 }
    }
  }
}

expect Calendar([]).elapsed_by(LocalTime { date: march(8), minute: 600 }) == 0
