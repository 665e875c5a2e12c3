test "a fraction is read as a decimal" {
  expect parse("1:02:03.45") == 3_723_450
  expect parse("0:00:00.5") == 500
  expect parse("0:00:00.05") == 50
  expect parse("0:00:00.005") == 5
}

test "text that lacks a part of a time, or has one too many, isn't a time" {
  expect parse(each("", "1:02:03", "02:03.45", "0:1:02:03.45", "0:00:00.", "0:00:00.1234")) is none
}

test "a time that's out of range is refused" {
  expect parse(each("0:60:00.00", "0:00:60.00", "-0:00:01.00", "9999999999999999:00:00.00")) is none
}

test "SRT times are padded, and their hours never wrap" {
  expect format(0) == "00:00:00,000"
  expect format(3_723_450) == "01:02:03,450"
  expect format(360_000_000) == "100:00:00,000"
}

test "a time that's written reads back" (time: Millis) {
  expect parse(format(time).replace(",", ".")) == time
}
