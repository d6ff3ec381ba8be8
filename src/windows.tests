import ./samples { hours }

fn terms(working: Str = "12:00-12:00", shortest: Length = 2, longest: Length = 3) -> Terms {
  Terms { hours: hours(working), max_sun_height: -12.0, max_moonlight: 0.1, shortest, longest }
}

// Each character is a minute from noon on. S has too much sun and M too much moon. A digit is a
// dark minute's glow.
fn night(picture: Str) -> List<Minute> {
  List.filled_by(picture.size, at => Minute {
    reading: at,
    sun_height: if picture[at] == 'S' { -11.9 } else { -12.0 },
    moonlight: if picture[at] == 'M' { 0.11 } else { 0.1 },
    glow: u32(picture[at].to_digit(10) else 0),
  })
}

test "the longest window wins, then the darkest, then the first" {
  expect best_window(night("00M999S"), terms()) == Window { start: 3, end: 6 }
  expect best_window(night("S5421235S"), terms()) == Window { start: 3, end: 6 }
  expect best_window(night("11S11"), terms()) == Window { start: 0, end: 2 }
}

test "a night without enough dark minutes in a row has no window" {
  expect best_window(night(each("", "SSS", "MMM", "0S0M0")), terms()) is none
}

test "a night without a tour gets the first reason that applies" {
  (picture, working, reason) = each(
    ("", "12:00-12:00", Reason.hours),
    ("SM00", "12:00-12:01", Reason.hours),
    ("MSM0", "12:00-12:03", Reason.twilight),
    ("0S0S", "12:00-12:00", Reason.twilight),
    ("SSM0", "12:00-12:00", Reason.moon),
    ("0M00", "12:00-12:03", Reason.moon),
  )
  expect choose(night(picture), terms(working)) == :no_tour(reason)
}

test "working hours in two parts don't add up to a tour" {
  expect choose(night("000"), terms("12:02-12:01")) == :no_tour(:hours)
}

test "a window stops at both ends of the working hours" {
  expect best_window(night("0099900"), terms("12:02-12:05", longest: 9))
    == Window { start: 2, end: 5 }
}

test "working hours may cross midnight or noon, or fill the day" {
  (text, first, count) = each(
    ("18:00-02:00", 360, 480),
    ("18:00-24:00", 360, 360),
    ("09:00-15:00", 0, 360),
    ("20:00-20:00", 0, 1440),
    ("00:00-24:00", 0, 1440),
  )
  covered = List.filled_by(1640, i => i - 100).filter(reading => hours(text).covers(reading))
  expect (covered[0], covered.size) == (first, count)
}

test "working hours are two times of day" {
  expect Hours.read(each("", "18:00", "18-02", "18:00-25:00", "18:60-02:00", "6:00-9:00")) is none
}
