test "a time is read in each way that a coach might type it" {
  expect parse(each("3:24.6", "3:24.60", "204.6", " 3:24,6 ", "3.24.6", "03:24.6")) == 20460
  expect parse("3:24") == 20400 and parse("3:04.05") == 18405 and parse("99:59.99") == 599_999
}

test "anything else is refused" {
  expect parse(each("", "0", "0:00.0", "-5", "+5", "3:5", "3:60", "3:24.", ":24", "3:24.123"))
    is none
  expect parse(each("fast", "1:02:03", "100:00", "6000", "1e3", "99999999999999999999")) is none
}

test "a time that's written reads back the same" (time: Time) { expect parse(clock(time)) == time }

test "hundredths are written only where there are some" {
  expect clock(18400) == "3:04.0" and clock(18405) == "3:04.05"
  expect seconds(-240) == "2.4 s" and seconds(5) == "0.05 s"
  expect signed(240) == "+2.4 s" and signed(-30) == "−0.3 s" and signed(0) == "0.0 s"
}
