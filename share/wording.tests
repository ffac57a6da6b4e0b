import ./samples { march }

expect day_and_year(time.Date { year: 2027, month: 12, day: 26 }) == "Sun 26 Dec 2027"
expect days([march(12), march(9), march(8), march(10)]) == "Mon 8 Mar to Wed 10 Mar, Fri 12 Mar"
expect clock(545) == "09:05"
expect [0, 59, 60, 135].map(duration) == ["0m", "59m", "1h", "2h 15m"]
