test "amounts are read as people type them" {
  expect parse("2") == 2
  expect parse(" .5 ") == 0.5
  expect parse("1,25") == 1.25
  expect parse("-3") == 3
  expect parse("−3") == 3
  expect parse("+1000") == 1000
}

test "anything else is refused" {
  expect parse(each("", " ", ".", "-", "--1", "two", "1.2.3", "0.125", "1,000", "1001")) is none
}

test "an amount reads back as it's shown" (amount: Amount) { expect parse(plain(amount)) == amount }

expect plain(10) == "10" and plain(0) == "0" and plain(2.5) == "2.5"
expect percent(1, 3) == 33 and percent(2, 3) == 67 and percent(1, 8) == 13
