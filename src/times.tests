import ./samples { day }

test "a time before noon is on the morning after, and noon begins the night" {
  (since_midnight, since_noon, is_next_day) =
    each((720, 0, false), (1439, 719, false), (1440, 720, true), (0, 720, true), (719, 1439, true))
  reading = SinceMidnight(since_midnight).since_noon()
  expect Int(reading) == since_noon and reading.is_next_day() == is_next_day
  expect Int(reading.since_midnight()) == since_midnight % 1440
}

test "the clock shows a time from before the night's noon, and the noon that ends it" {
  expect SinceNoon(-1).since_midnight() == 719 and next_noon.since_midnight() == 720
}

test "a time on the clock is a real minute once its offset is known" {
  three = SinceMidnight(180).on(day("1970-01-02"))
  expect three.real_minute(120) == 1500 and local_minute(1500, 120) == three
  expect three.since_noon_on(0) == 900
}
