expect parse("0:00") == 0 and parse("01:05") == 65 and parse("90:00") == 5400
expect parse("71582788:15") == u32.max_value()
expect format(0) == "0:00" and format(65) == "1:05" and format(5400) == "90:00"

test "what isn't minutes and seconds is refused" {
  expect parse(each("", "5", ":05", "1:", "1:5", "1:005", "1:60", "-1:00", "1:+5", "1:00:00"))
    is none
}

test "a time that's too large is refused" {
  expect parse(each("71582788:16", "4294967296:00", "99999999999999999999:00")) is none
}

test "a time reads back as it was written" (seconds: Seconds) {
  expect parse(format(seconds)) == seconds
}
