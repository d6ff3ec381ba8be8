import ./samples { Minutes, clock_through, day }
import ./times { Offset, moment }

test "an ordinary night runs from local noon for 24 hours" {
  night = night_of(WallClock("Europe/Helsinki"), day("2026-12-21"))
  expect time.format(moment(night.start)) == "2026-12-21T10:00:00.000Z"
  expect night.readings == List.filled_by(1440, i => SinceNoon(i))
  expect night.jumps().is_empty()
}

test "the autumn change repeats 03:00 to 04:00" {
  night = night_of(WallClock("Europe/Helsinki"), day("2026-10-24"))
  expect night.readings.size == 1500
  expect night.jumps() == [Jump { from: 960, to: 900 }]
  expect night.minute_reaching(930) == night.start + 930
  expect night.minute_reaching(960) == night.start + 1020
}

test "the spring change skips 03:00 to 04:00" {
  night = night_of(WallClock("Europe/Helsinki"), day("2027-03-27"))
  expect night.readings.size == 1380
  expect night.jumps() == [Jump { from: 900, to: 960 }]
  expect night.minute_reaching(930) == night.start + 900
  expect night.minute_reaching(1440) == night.start + 1380
}

test "Samoa's skipped date leaves two half nights" {
  clock = WallClock("Pacific/Apia")
  expect night_of(clock, day("2011-12-29")).jumps() == [Jump { from: 720, to: 1440 }]
  expect night_of(clock, day("2011-12-30")).jumps() == [Jump { from: 0, to: 720 }]
}

test "each minute is in one night, however the clock is changed" (
  before: Offset,
  after: Offset,
  minutes: Minutes,
) {
  clock = clock_through(before, day("2027-01-10"), minutes, after)
  var end = night_of(clock, day("2027-01-07")).start
  for date in day("2027-01-07").through(day("2027-01-13")) {
    night = night_of(clock, date)
    expect night.start == end
    expect night.readings.all(reading => reading < 1440)
    end += night.readings.size
  }
}

test "noon is at the right moment in zones that aren't whole hours from UTC" {
  (name, date, utc) = each(
    ("+05:45", "2026-12-21", "06:15"),
    ("Asia/Kathmandu", "2026-12-21", "06:15"),
    ("-03:30", "2026-12-21", "15:30"),
    ("America/St_Johns", "2026-12-21", "15:30"),
    ("Europe/Helsinki", "1900-12-21", "10:21"),  // Its mean time was 1:39:49 ahead.
  )
  expect time.format(moment(night_of(WallClock(name), day(date)).start)) == "{date}T{utc}:00.000Z"
}
