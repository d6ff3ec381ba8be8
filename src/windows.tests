import ./samples { hours, usual_start }
import ./tour_terms { Step }

fn terms(
  working: Str = "12:00-12:00",
  shortest: Length = 2,
  longest: Length = 3,
  step: Length = 1,
) -> Terms {
  Terms {
    hours: hours(working),
    max_sun_height: -12.0,
    max_moonlight: 0.1,
    shortest,
    longest,
    step: Step { minutes: step },
  }
}

// Each character is a minute from noon on. S has too much sun and M too much moon. A digit is a
// dark minute's glow.
fn night(picture: Str) -> List<Minute> {
  List.filled_by(picture.size, at => Minute {
    reading: SinceNoon(at),
    sun_height: if picture[at] == 'S' { -11.9 } else { -12.0 },
    moonlight: if picture[at] == 'M' { 0.11 } else { 0.1 },
    glow: u32(picture[at].to_digit(10) else 0),
  })
}

test "the longest window wins, then the darkest, then the first" {
  expect best_window(night("00M999S"), terms()) == Window { start: 3, end: 6 }
  expect best_window(night("S5421235S"), terms()) == Window { start: 3, end: 6 }
  expect best_window(night("11S11"), terms()) == Window { start: 0, end: 2 }
}

test "a night without enough dark minutes in a row has no window" {
  expect best_window(night(each("", "SSS", "MMM", "0S0M0")), terms()) is none
}

test "a night without a tour gets the first reason that applies" {
  (picture, working, reason) = each(
    ("", "12:00-12:00", Reason.hours),
    ("SM00", "12:00-12:01", Reason.hours),
    ("MSM0", "12:00-12:03", Reason.twilight),
    ("0S0S", "12:00-12:00", Reason.twilight),
    ("SSM0", "12:00-12:00", Reason.moon),
    ("0M00", "12:00-12:03", Reason.moon),
  )
  expect choose(night(picture), terms(working)) == :no_tour(reason)
}

test "working hours in two parts don't add up to a tour" {
  expect choose(night("000"), terms("12:02-12:01")) == :no_tour(:hours)
}

test "of the windows on the step, the longest wins, then the darkest, then the first" {
  by_twos = terms(longest: 5, step: 2)
  expect best_window(night("S0000S9999"), by_twos) == Window { start: 6, end: 10 }
  expect best_window(night("900001199"), by_twos) == Window { start: 2, end: 6 }
  expect best_window(night("S111S0110"), by_twos) == Window { start: 2, end: 4 }
}

test "the step is only the reason if a tour would fit without it" {
  expect choose(night("S00S"), terms(step: 2)) == :no_tour(:step)
  expect choose(night("000000"), terms(shortest: 3, step: 2)) == :no_tour(:step)
  expect choose(night("0000"), terms("12:01-12:03", step: 2)) == :no_tour(:step)
  expect choose(night("S0MS"), terms("12:01-12:03", step: 2)) == :no_tour(:moon)
}

test "a window stops at both ends of the working hours" {
  expect best_window(night("0099900"), terms("12:02-12:05", longest: 9))
    == Window { start: 2, end: 5 }
}

test "a tour moves to the usual start and keeps its length, even if it's less dark there" {
  expect move_to(usual_start("12:01"), Window { start: 5, end: 8 }, night("S999M000"), terms())
    == Window { start: 1, end: 4 }
  expect move_to(usual_start("12:03"), Window { start: 0, end: 2 }, night("00S99"), terms())
    == Window { start: 3, end: 5 }
}

test "a tour stays if a minute of it would be too bright, after hours or in the next night" {
  (picture, working) = each(
    ("0000S11", "12:00-12:00"),
    ("00001M1", "12:00-12:00"),
    ("000011S", "12:00-12:00"),
    ("0000111", "12:00-12:06"),
    ("0000111", "12:05-12:04"),
    ("000011", "12:00-12:00"),
    ("0000", "12:00-12:00"),
  )
  best = Window { start: 0, end: 3 }
  expect move_to(usual_start("12:04"), best, night(picture), terms(working)) == best
}

// This tour is three minutes long on a step of two, since the clock skips a minute of it.
test "a tour stays if it would start or end off the step" {
  var minutes = night("00011111")
  for edit minute in minutes[1..] { minute.reading += 1 }
  best = Window { start: 0, end: 3 }
  expect best_window(minutes, terms(step: 2)) == best
  expect move_to(usual_start(each("12:04", "12:05")), best, minutes, terms(step: 2)) == best
}

test "a tour stays if it only fits the second time that the clock shows the usual start" {
  var minutes = night("000M1111")
  for edit minute in minutes[5..] { minute.reading -= 2 }
  best = Window { start: 0, end: 3 }
  expect move_to(usual_start("12:03"), best, minutes, terms()) == best
}
