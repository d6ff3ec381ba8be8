import time
import ./orbits

const abisko = Place { latitude: 68.35, longitude: 18.82 }

fn utc(text: Str) -> Moment { time.parse(text) else panic("not a time") }

// Meeus's examples are at midnight in uniform time.
test "the sun is where Meeus's example 25.a has it" {
  sun = sun_at(-0.072183436)
  expect sun.longitude.floor_mod(360.0).is_near(199.90599, 0.005)
}

test "the moon is where Meeus's example 47.a has it" {
  moon = moon_at(-0.077221081451)
  expect moon.direction.longitude.floor_mod(360.0).is_near(133.162655, 0.03)
  expect moon.direction.latitude.is_near(-3.229126, 0.03)
  expect moon.distance_km.is_near(368_409.7, 500.0)
}

// These are the points of greatest eclipse, where the two stand at the same published height.
test "the moon covers the sun at total eclipses" {
  (moment, latitude, longitude, height) = each(
    ("2015-03-20T09:45:39Z", 64.43, -6.65, 18.5),
    ("2017-08-21T18:25:32Z", 36.97, -87.67, 63.9),
    ("2024-04-08T18:17:20Z", 25.29, -104.14, 69.8),
    ("2026-08-12T17:45:54Z", 65.22, -25.23, 25.8),
  )
  sky = Place { latitude, longitude }.sky_at(utc(moment))
  expect sky.sun_height.is_near(height, 0.1)
  expect sky.moon_height.is_near(sky.sun_height, 0.06)
  expect sky.moon_brightness < 0.001
}

// Each step is to another season, phase, time of day and place.
test "all this century, the sky agrees with one that's worked out another way" {
  for step in 0..5000 {
    moment = utc("2000-01-01T00:00:00Z") + 10_517m * step
    place = Place { latitude: F64(step * 7 % 181 - 90), longitude: F64(step * 11 % 361 - 180) }
    sky = place.sky_at(moment)
    other = orbits.sighting(place.latitude, place.longitude, moment)
    expect sky.sun_height.is_near(other.sun_height, 0.02)
    expect sky.moon_height.is_near(other.moon_height, 0.05)

    // This is Allen's phase law and the inverse square law, in magnitudes.
    phase = 180.0 - other.elongation
    fainter = 2.6 * (phase / 100.0)
      + 0.4 * (phase / 100.0).powi(4)
      + 5.0 * (other.moon_distance_km / 356_000.0).log10()
    expect (-2.5 * sky.moon_brightness.log10()).is_near(fainter, 0.02)
  }
}

test "each thickness of air takes a fifth of a magnitude from the moon" {
  (above_rising, air_mass) =
    each((1e-6, 40.0), (5.0, 10.34), (10.0, 5.64), (30.0, 2.0), (90.0, 1.0))
  sky = Sky { sun_height: -30.0, moon_height: above_rising - 0.833, moon_brightness: 0.5 }
  expect (-2.5 * (sky.moonlight() / 0.5).log10()).is_near((air_mass - 1.0) / 5.0, 0.002)
}

test "the moon is brightest when it's full, and far dimmer at the quarter" {
  expect abisko.sky_at(utc("2016-11-14T13:52:00Z")).moon_brightness > 0.85  // a near full moon
  expect 0.06 < abisko.sky_at(utc("2024-04-15T19:13:00Z")).moon_brightness < 0.09
}

test "Abisko has polar night in December and midnight sun in June" {
  noon = abisko.sky_at(utc("2026-12-21T10:43:00Z"))
  expect noon.sun_height.is_near(90.0 - 68.35 - 23.436, 0.02)
  midnight = abisko.sky_at(utc("2026-06-21T22:47:00Z"))
  expect midnight.sun_height.is_near(68.35 + 23.436 - 90.0, 0.02)
}

test "the sun circles at one height at the poles" {
  moment = utc("2026-12-21T00:00:00Z") + 1h * each(0..24)
  expect Place { latitude: 90.0, longitude: 0.0 }.sky_at(moment).sun_height.is_near(-23.436, 0.01)
  expect Place { latitude: -90.0, longitude: 0.0 }.sky_at(moment).sun_height.is_near(23.436, 0.01)
}

test "moonlight starts at moonrise and grows as the moon climbs" {
  var sky = Sky { sun_height: -30.0, moon_height: -0.84, moon_brightness: 1.0 }
  expect sky.moonlight() == 0.0
  for _ in 0..90 {
    before = sky.moonlight()
    sky.moon_height += 1.0
    expect sky.moonlight() > before
  }

  expect sky.moonlight().is_near(1.0, 0.001)
}

// The planning counts on this, since it raises the moon a little to be on the safe side.
test "a higher moon never gives less light, even overhead" {
  var sky = Sky { sun_height: -30.0, moon_height: -1.0, moon_brightness: 1.0 }
  while sky.moon_height < 90.1 {
    before = sky.moonlight()
    sky.moon_height += 0.05
    expect sky.moonlight() >= before
  }
}

test "every place and date has a sky in range" (place: Place, date: time.Date, second: u16) {
  sky = place.sky_at(date.start_of_day() + 1s * Int(second))
  expect -90.0 <= sky.sun_height <= 90.0
  expect -90.0 <= sky.moon_height <= 90.0
  expect 0.0 <= sky.moonlight() <= 1.0
}

test "half a day's drift from two nights meets at the same sky" {
  evening = utc("2026-12-15T19:00:00Z")
  later = abisko.sky_at(evening, drift: 0.5)
  earlier = abisko.sky_at(evening + 24h, drift: -0.5)
  expect later.sun_height.is_near(earlier.sun_height, 1e-6)
  expect later.moon_height.is_near(earlier.moon_height, 1e-6)
}
