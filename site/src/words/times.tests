import ../rules/clock { at }

test "noon and midnight are twelve o'clock" {
  times = ["00:00", "00:59", "11:59", "12:00", "23:05"]
  expect times.map(it => clock_text(at("2027-01-08 {it}")))
    == ["12:00 AM", "12:59 AM", "11:59 AM", "12:00 PM", "11:05 PM"]
  expect [0, 7, 12, 17, 24].map(hour_text) == ["12 AM", "7 AM", "12 PM", "5 PM", "12 AM"]
}

test "a day is named by the calendar, and not by how many hours away it is" {
  now = at("2027-01-08 23:59")
  expect moment_text(now - 1439, now) == "12:00 AM today"
  expect moment_text(now + 1, now) == "12:00 AM tomorrow"
  expect moment_text(now - 1440, now) == "11:59 PM yesterday"
  expect moment_text(now + 1441, now) == "12:00 AM on Sun, Jan 10"
  expect day_text(at("2028-01-08 12:00"), now) == "on Sat, Jan 8, 2028"
}

expect [0, 59, 60, 1440, 2941].map(length_text)
  == ["0 min", "59 min", "1 hr", "1 day", "2 days 1 hr 1 min"]

expect [5, 603, 25200].map(money_text) == ["$0.05", "$6.03", "$252.00"]
