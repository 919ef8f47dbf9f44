fn at(text: Str) -> Start { Start.read(text) else panic("{text} isn't a time of day") }

test "every time of day is read as it's written" {
  for hour in 0..24 {
    for minute in 0..60 {
      text = "{hour / 10}{hour % 10}:{minute / 10}{minute % 10}"
      expect at(text) == Start { hour, minute } and closing_time(0, at(text)) == text
    }
  }
}

test "nothing else is" {
  wrong_shape = [
    "", ":", "0930", "9:30", "09:3", "009:30", "09:030", "09:30:00", "09.30", "09:30+1",
  ]
  wrong_digits = ["24:00", "12:60", "+9:30", "-0:30", "09:+3", " 9:30", "09:3 ", "0a:30", "٩:30"]
  for text in wrong_shape { expect Start.read(text) is none }
  for text in wrong_digits { expect Start.read(text) is none }
}

test "a later day counts the midnights since the start" {
  (start, minutes, shown) = each(
    ("23:50", 6, "23:56"),
    ("23:50", 10, "00:00+1"),
    ("23:50", 14, "00:04+1"),
    ("00:00", 1439, "23:59"),
    ("00:00", 1440, "00:00+1"),
    ("12:00", 14_400, "12:00+10"),
  )
  expect closing_time(minutes * 60, at(start)) == shown
  expect opening_time(minutes * 60, at(start)) == shown
}

test "a time goes to the nearest minute, unless that would show a blocked street as open" {
  (seconds, closing, opening) = each(
    (0, "23:59", "23:59"),
    (10, "23:59", "00:00+1"),
    (20, "23:59", "00:00+1"),
    (30, "23:59", "00:00+1"),
    (50, "23:59", "00:00+1"),
    (60, "00:00+1", "00:00+1"),
  )
  expect closing_time(seconds, at("23:59")) == closing
  expect opening_time(seconds, at("23:59")) == opening
}

expect closing_time(4130, none) == "1:08:50" and opening_time(90_010, none) == "25:00:10"
