test "each unit" {
  expect parse("0s") == 0
  expect parse("7ns") == 7
  expect parse("250us") == 250_000
  expect parse("4ms") == 4_000_000
  expect parse("2s") == 2_000_000_000
  expect parse("3min") == 180_000_000_000
  expect parse("8h") == 28_800_000_000_000
}

test "a fraction is exact, or else it's refused" {
  expect parse("1.5us") == 1500
  expect parse("0.000000001s") == 1
  expect parse("0.25h") == 900_000_000_000
  expect parse("0.00000000005min") == 3
  expect parse("1.000000000000000000000000ns") == 1
  expect parse(each("0.5ns", "1.0001us", "0.0000000001s")) is none
}

test "what isn't a time" {
  expect parse(each("", "5", "ms", "-1s", "+1s", "1.s", ".5s", "1.2.3s", "1m", "1µs")) is none
}

test "the longest time" {
  expect parse("1000000000s") == max_time
  expect parse(each("1000000000.000000001s", "9999999999h", "99999999999999999999ns")) is none
  expect parse("9223372036.9s") is none
}

test "a printed time reads back the same" (time: Time) {
  expect parse(micros_text(time).replace(",", "") + "us") == time
}

expect micros_text(0) == "0.000"
expect micros_text(999_999) == "999.999"
expect micros_text(1_002_003_004) == "1,002,003.004"
expect micros_text(i128(max_time) * 100) == "100,000,000,000,000,000.000"
expect percent_text(2, 3) == "66.6667%"
expect percent_text(1, 10_000) == "0.0100%"
expect percent_text(3, 2) == "150.0000%"
