import ./samples { hours, usual_start }

test "a step is whole minutes that divide an hour" {
  accepted = List.filled_by(200, i => i - 70).filter_map(minutes => Step.read("{minutes}m"))
  expect accepted.map(step => step.minutes) == [1, 2, 3, 4, 5, 6, 10, 12, 15, 20, 30, 60]
  expect Step.read(each("0.5h", "1800s")) == Step { minutes: 30 }
}

test "working hours may cross midnight or noon, or fill the day" {
  (text, first, count) = each(
    ("18:00-02:00", 360, 480),
    ("18:00-24:00", 360, 360),
    ("09:00-15:00", 0, 360),
    ("20:00-20:00", 0, 1440),
    ("00:00-24:00", 0, 1440),
  )
  covered =
    List.filled_by(1640, i => i - 100).filter(reading => hours(text).covers(SinceNoon(reading)))
  expect (covered[0], covered.size) == (first, count)
}

test "working hours are two times of day" {
  expect Hours.read(each("", "18:00", "18-02", "18:00-25:00", "18:60-02:00", "6:00-9:00")) is none
}

test "a usual start before noon is on the morning after" {
  (typed, reading, shown) = each(
    ("12:00", 0, "12:00"),
    ("21:00", 540, "21:00"),
    ("24:00", 720, "00:00"),
    ("00:00", 720, "00:00"),
    ("11:59", 1439, "11:59"),
  )
  expect Int(usual_start(typed).reading) == reading and "{usual_start(typed)}" == shown
}
