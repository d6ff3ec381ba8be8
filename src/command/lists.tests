// The lines of `--list`.
import server/scenarios
import ../main { expect_list, inari, lord_howe, new_moon, with_tool }

test "the list has a line for each night, and is printed or saved whatever the title"
    with scenarios {
  with_tool(() => {
    expect_list("{inari} --from 2026-09-22 --to 2026-09-24", [
      "2026-09-22,Tue,2026-09-22T23:00+03:00,2026-09-23T02:00+03:00,180,",
      "2026-09-23,Wed,2026-09-24T00:25+03:00,2026-09-24T02:00+03:00,95,",
      "2026-09-24,Thu,,,,moon",
    ])
  })
}

test "the list says when the step is all that rules a tour out" with scenarios {
  terms = "--step 30m --shortest 2h10m"
  with_tool(() => {
    expect_list("{inari} --from 2026-09-02 --to 2026-09-05 {terms}", [
      "2026-09-02,Wed,,,,moon",
      "2026-09-03,Thu,,,,step",
      "2026-09-04,Fri,2026-09-04T23:30+03:00,2026-09-05T02:00+03:00,150,",
      "2026-09-05,Sat,2026-09-05T23:30+03:00,2026-09-06T02:00+03:00,150,",
    ])
  })
}

test "the list goes from twilight to the step to a tour, as the nights draw in" with scenarios {
  fairbanks = "--lat 64.8 --lon -147.7 --zone America/Anchorage"
  terms = "--hours 22:00-04:00 --sun-below 18 --moonlight 100 --step 1h"
  with_tool(() => {
    expect_list("{fairbanks} --from 2026-09-03 --to 2026-09-05 {terms}", [
      "2026-09-03,Thu,,,,twilight",
      "2026-09-04,Fri,,,,step",
      "2026-09-05,Sat,2026-09-06T01:00-08:00,2026-09-06T02:00-08:00,60,",
    ])
  })
}

test "a --longest of under an hour is the shortest tour too" with scenarios {
  with_tool(() => {
    expect_list("{inari} {new_moon} --hours 19:00-19:30 --longest 30m", [
      "2026-12-08,Tue,2026-12-08T19:00+02:00,2026-12-08T19:30+02:00,30,",
    ])
  })
}

test "a tour can fill the day from noon to noon, and never crosses noon" with scenarios {
  pole = "--lat 90 --lon 0 --zone UTC --from 2026-12-31 --to 2026-12-31"
  with_tool(() => {
    expect_list("{pole} --hours 20:00-20:00 --moonlight 100 --longest 30h", [
      "2026-12-31,Thu,2026-12-31T12:00+00:00,2027-01-01T12:00+00:00,1440,",
    ])
    expect_list("{inari} {new_moon} --hours 11:20-12:40 --sun-below 0 --moonlight 100", [
      "2026-12-08,Tue,,,,hours",
    ])
  })
}

test "the list blames the hours before the sky when a skipped hour cuts them short" with scenarios {
  terms = "--hours 02:30-04:15 --moonlight 100"
  with_tool(() => {
    expect_list("{inari} --from 2027-03-26 --to 2027-03-27 {terms}", [
      "2027-03-26,Fri,,,,twilight",
      "2027-03-27,Sat,,,,hours",
    ])
  })
}

test "a listed tour through a repeated hour has both offsets, and its real length" with scenarios {
  terms = "--step 30m --hours 01:50-04:10 --moonlight 100 --longest 4h"
  with_tool(() => {
    expect_list("{inari} --from 2026-10-23 --to 2026-10-25 {terms}", [
      "2026-10-23,Fri,2026-10-24T02:00+03:00,2026-10-24T04:00+03:00,120,",
      "2026-10-24,Sat,2026-10-25T02:00+03:00,2026-10-25T04:00+02:00,180,",
      "2026-10-25,Sun,2026-10-26T02:00+02:00,2026-10-26T04:00+02:00,120,",
    ])
  })
}

test "a listed tour keeps to the step when the clock changes by half of one" with scenarios {
  terms = "--hours 23:50-04:10 --longest 5h --step 1h"
  with_tool(() => {
    expect_list("{lord_howe} --from 2027-10-01 --to 2027-10-03 {terms}", [
      "2027-10-01,Fri,2027-10-02T00:00+10:30,2027-10-02T04:00+10:30,240,",
      "2027-10-02,Sat,2027-10-03T00:00+10:30,2027-10-03T04:00+11:00,210,",
      "2027-10-03,Sun,2027-10-04T00:00+11:00,2027-10-04T04:00+11:00,240,",
    ])
  })
}

test "a date that the zone skips has its line" with scenarios {
  apia = "--lat -13.83 --lon -171.76 --zone Pacific/Apia"
  with_tool(() => {
    expect_list("{apia} --from 2011-12-29 --to 2011-12-31 --hours 22:00-01:00 --moonlight 100", [
      "2011-12-29,Thu,2011-12-29T22:00-10:00,2011-12-30T00:00-10:00,120,",
      "2011-12-30,Fri,2011-12-31T00:00+14:00,2011-12-31T01:00+14:00,60,",
      "2011-12-31,Sat,2011-12-31T22:00+14:00,2012-01-01T01:00+14:00,180,",
    ])
  })
}
