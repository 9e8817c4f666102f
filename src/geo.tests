const campus_martius = Point { latitude: 42_331_600, longitude: -83_046_600 }

// At Detroit, a degree of latitude is 69.09 miles, and a degree of longitude is 51.08.
test "a trip is the miles north plus the miles east" {
  expect trip(campus_martius, Point { ..campus_martius, latitude: 42_431_600 }) == 6.91
  expect trip(campus_martius, Point { ..campus_martius, longitude: -83_146_600 }) == 5.11
  expect trip(campus_martius, Point { latitude: 42_431_600, longitude: -83_146_600 }) == 12.02
}

test "a trip is rounded up" {
  expect trip(campus_martius, Point { ..campus_martius, latitude: 42_331_601 }) == 0.01
}

test "a trip goes the short way around the world" {
  west = Point { latitude: 0, longitude: 179_950_000 }
  expect trip(west, Point { latitude: 0, longitude: -179_950_000 }) == 6.91
}

test "a trip is the same in both directions" (a: Point, b: Point) {
  expect trip(a, b) == trip(b, a)
  expect 0 <= trip(a, b) <= 25_000
  expect trip(a, a) == 0
}

test "degrees are read to the nearest millionth" {
  expect parse_microdegrees("-83.04660049") == -83_046_600
  expect parse_microdegrees("42") == 42_000_000
  expect parse_microdegrees(each("", "north", "NaN", "inf", "1e300", "42,3")) is none
}
