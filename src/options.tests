import ./samples { day, hours }

// A test can't parse these from words, since they include a file. main.tests runs the real command.
fn southern_winter() -> Options {
  Options {
    latitude: -54.8,
    longitude: -68.3,
    first: day("2027-05-01"),
    last: day("2027-08-31"),
    zone: "-03:00",
    changes: [],
    off: [],
    longest: none,
    shortest: none,
    usual: none,
    list: false,
    out: none,
  }
}

test "a request has the guide's place, dates and clock, and the default terms" {
  request = southern_winter().request()
  expect request.place == Place { latitude: -54.8, longitude: -68.3 }
  expect "{request.first} {request.last} {request.clock.name}" == "2027-05-01 2027-08-31 UTC-03:00"
  expect request.terms == Terms {
    hours: hours("18:00-02:00"),
    max_sun_height: -12.0,
    max_moonlight: 0.1,
    shortest: 60,
    longest: 180,
    step: Step { minutes: 1 },
  }
}

test "the limits on light are kept as they're given" {
  (degrees, percent, share) = each((0.0, 0.0, 0.0), (15.5, 12.5, 0.125), (90.0, 100.0, 1.0))
  terms = Options { ..southern_winter(), sun_below: degrees, moonlight: percent }.request().terms
  expect terms.max_sun_height == -degrees and terms.max_moonlight == share
}
