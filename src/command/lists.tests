// The lines of `--list`.
import server/scenarios
import ../main { expect_list, inari, lord_howe, with_tool }

test "the list has a line for each night, and is printed or saved whatever the title"
    with scenarios {
  with_tool(() => {
    expect_list("{inari} --from 2026-09-22 --to 2026-09-24", [
      "2026-09-22,Tue,2026-09-22T23:00+03:00,2026-09-23T02:00+03:00,180,",
      "2026-09-23,Wed,2026-09-24T00:25+03:00,2026-09-24T02:00+03:00,95,",
      "2026-09-24,Thu,,,,moon",
    ])
  })
}

test "the list says when the step is all that rules a tour out" with scenarios {
  terms = "--step 30m --shortest 2h10m"
  with_tool(() => {
    expect_list("{inari} --from 2026-09-02 --to 2026-09-05 {terms}", [
      "2026-09-02,Wed,,,,moon",
      "2026-09-03,Thu,,,,step",
      "2026-09-04,Fri,2026-09-04T23:30+03:00,2026-09-05T02:00+03:00,150,",
      "2026-09-05,Sat,2026-09-05T23:30+03:00,2026-09-06T02:00+03:00,150,",
    ])
  })
}

test "the list blames the hours before the sky when a skipped hour cuts them short" with scenarios {
  terms = "--hours 02:30-04:15 --moonlight 100"
  with_tool(() => {
    expect_list("{inari} --from 2027-03-26 --to 2027-03-27 {terms}", [
      "2027-03-26,Fri,,,,twilight",
      "2027-03-27,Sat,,,,hours",
    ])
  })
}

test "a listed tour through a repeated hour has both offsets, and its real length" with scenarios {
  terms = "--step 30m --hours 01:50-04:10 --moonlight 100 --longest 4h"
  with_tool(() => {
    expect_list("{inari} --from 2026-10-23 --to 2026-10-25 {terms}", [
      "2026-10-23,Fri,2026-10-24T02:00+03:00,2026-10-24T04:00+03:00,120,",
      "2026-10-24,Sat,2026-10-25T02:00+03:00,2026-10-25T04:00+02:00,180,",
      "2026-10-25,Sun,2026-10-26T02:00+02:00,2026-10-26T04:00+02:00,120,",
    ])
  })
}

test "a listed tour keeps to the step when the clock changes by half of one" with scenarios {
  terms = "--hours 23:50-04:10 --longest 5h --step 1h"
  with_tool(() => {
    expect_list("{lord_howe} --from 2027-10-01 --to 2027-10-03 {terms}", [
      "2027-10-01,Fri,2027-10-02T00:00+10:30,2027-10-02T04:00+10:30,240,",
      "2027-10-02,Sat,2027-10-03T00:00+10:30,2027-10-03T04:00+11:00,210,",
      "2027-10-03,Sun,2027-10-04T00:00+11:00,2027-10-04T04:00+11:00,240,",
    ])
  })
}
