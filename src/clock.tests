test "a reading is minutes, a colon and two digits of seconds" {
  (text, seconds) = each(
    ("0:00", 0),
    ("3:30", 210),
    ("01:04", 64),
    ("500:59", 30_059),
    ("000000000000000000000001:09", 69),
  )
  expect seconds_in(text) == seconds
}

test "text in any other form isn't a reading" {
  for text in ["", ":", "90", ":30", "1:", "1:5", "1:60", "1:005", "1:00:00", "1.30", "1:3o"] {
    expect not is_reading(text)
  }

  for text in ["-1:30", "+1:30", "1:+3", " 1:30", "1:30\n", "1_0:30", "1:30.5", "\u{663}:30"] {
    expect not is_reading(text)
  }
}

test "a time that's shown can be typed back" (time: u32) { expect seconds_in(show(time)) == time }

test "more minutes than can be counted are told as they are" {
  minutes = each("4294967296", "9223372036854775807", "100000000000000000000000")
  expect seconds_in("00{minutes}:00") fails TooLong { minutes: "{minutes}" }
}
