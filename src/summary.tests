test "a summary keeps the count, sum, minimum and maximum" {
  summary = Summary.of_one(20.5).merged(Summary.of_one(-3)).merged(Summary.of_one(31.0625))
  expect summary == Summary { count: 3, sum: 48.5625, min: -3, max: 31.0625 }
  expect summary.mean() == 16.1875
  expect summary.is_above(31.0624) and not summary.is_above(31.0625)
}

test "a temperature is read exactly, or refused" {
  expect parse_temperature("21.0625") == 21.0625
  expect parse_temperature("-273.15") == -273.15
  expect parse_temperature("9999.9999") == 9999.9999
  expect parse_temperature(each("", "warm", "NaN", "21.00001", "-273.16", "10000")) is none
}
