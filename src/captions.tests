import ./readback { attribute, number }
import ./samples { hours, inari, nights_off, usual_start }
import ./time_text { clock_time_text }
import ./times { SinceMidnight }
import ./timetable
import ./tour_terms { Step }

test "the heading gives the place, the dates, the clock and the count of tours" {
  request = inari("2026-12-08", "2026-12-08")
  expect heading("Inari", request, season.plan(request))
    .text()
    .contains(
      "68.91°N 27.03°E · 2026-12-08 to 2026-12-08 · clock: Europe/Helsinki · a tour fits on 1 of 1 night<"
    )
  expect place_text(Place { latitude: -45.9, longitude: -170.5 }) == "45.9°S 170.5°W"
}

test "the heading ends with the usual start, even if no tour can start then" {
  request = Request { ..inari("2026-12-08", "2026-12-08"), usual: usual_start("09:05") }
  expect heading("Inari", request, season.plan(request))
    .text()
    .contains("a tour fits on 1 of 1 night · usual start 09:05 on 0 of 1 tour<")
  all_off = Request { ..request, off: nights_off("Tue") }
  expect heading("Inari", all_off, season.plan(all_off))
    .text()
    .contains(" · 1 off · usual start 09:05 on 0 of 0 tours<")
}

// The moon is still up on the first pass, so the tour can't have been moved.
test "a tour that starts on the second pass of the usual time is counted" {
  var request = Request { ..inari("2028-10-28", "2028-10-28"), usual: usual_start("03:10") }
  request.terms.hours = hours("03:10-05:00")
  request.terms.max_moonlight = 0.0
  expect timetable.write(request).contains(",Sat,2028-10-29T03:10+02:00,")
  expect heading("Inari", request, season.plan(request)).text().contains("03:10 on 1 of 1 tour<")
}

test "the terms are spelled out" {
  var terms = inari("2026-12-08", "2026-12-08").terms
  expect terms_text(terms).starts_with(
    "A tour lasts 1 h to 3 h, within 18:00-02:00, with the sun at least 12° below the horizon and moonlight at most 10%."
  )
  terms.shortest = 180
  terms.hours = hours("00:00-24:00")
  expect terms_text(terms).starts_with("A tour lasts 3 h, at any hour,")
}

test "the terms give a step that's over a minute" {
  (minutes, shown) = each((2, "2 min"), (30, "30 min"), (60, "1 h"))
  var terms = inari("2026-12-08", "2026-12-08").terms
  terms.step = Step { minutes }
  expect terms_text(terms).contains("within 18:00-02:00, on a {shown} step, with the sun")
}

test "each caption for moonlight is under as many layers as the chart gives that light" {
  tags = moon_legend().text().split('<').map(tag => "{tag}")
  layers = tags.filter(tag => attribute(tag, "fill") == shading.moon_color)
  captions = tags.filter(tag => attribute(tag, "class") == "caption")
  expect captions.size == 5
  for at, percent in [1, 5, 10, 25, 50] {
    x = number(captions[at], "x")
    expect captions[at].ends_with(">{percent}%+")
    expect layers.count(layer => 0.0 <= x - number(layer, "x") < number(layer, "width")) == at + 1
  }
}

type HalfHour = Int where 0 <= it < 48

// The moon is setting in the small hours of these nights, and the clock goes back on the third.
test "the heading counts just the tours whose listed start is the usual time" (
  usual: HalfHour,
  is_moon_allowed: Bool,
) {
  shown = clock_time_text(SinceMidnight(usual * 30))
  var request = Request {
    ..inari("2028-10-26", "2028-10-31"),
    usual: usual_start(shown),
    off: nights_off("Fri"),
  }

  request.terms.hours = hours("20:00-06:00")
  request.terms.step = Step { minutes: 30 }
  request.terms.max_moonlight = if is_moon_allowed { 0.3 } else { 0.0 }
  starts = timetable.write(request).lines()[1..].map(line => "{line.split(',').list()[2]}")
  tours = starts.count(start => start != "")
  on_time = starts.count(start => start.contains("T{shown}"))
  expect heading("Inari", request, season.plan(request))
    .text()
    .contains(" · usual start {shown} on {on_time} of {tours} tours<")
}
