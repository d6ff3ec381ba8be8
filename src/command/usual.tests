// `--usual`: the tours that move, those that stay, the heading and the refusals.
import server/scenarios { CommandResult, read_file, run_command }
import ../main { expect_list, expect_refusal, inari, lord_howe, new_moon, with_tool }
import ../readback { marks_of }

test "tours start at the usual time" with scenarios {
  with_tool(() => {
    expect_list("{inari} --from 2026-11-06 --to 2026-11-08 --usual 21:00", [
      "2026-11-06,Fri,2026-11-06T21:00+02:00,2026-11-07T00:00+02:00,180,",
      "2026-11-07,Sat,2026-11-07T21:00+02:00,2026-11-08T00:00+02:00,180,",
      "2026-11-08,Sun,2026-11-08T21:00+02:00,2026-11-09T00:00+02:00,180,",
    ])
  })
}

test "a usual time before noon is on the morning after the night's date" with scenarios {
  terms = "--hours 20:00-04:00 --step 30m --longest 2h45m --usual 00:30"
  with_tool(() => {
    expect_list("{inari} --from 2026-12-08 --to 2026-12-09 {terms}", [
      "2026-12-08,Tue,2026-12-09T00:30+02:00,2026-12-09T03:00+02:00,150,",
      "2026-12-09,Wed,2026-12-10T00:30+02:00,2026-12-10T03:00+02:00,150,",
    ])
  })
}

test "with a usual time, a night without a tour keeps its reason" with scenarios {
  with_tool(() => {
    expect_list("{inari} --from 2026-12-26 --to 2026-12-30 --step 30m --off Mon --usual 18:00", [
      "2026-12-26,Sat,,,,moon",
      "2026-12-27,Sun,2026-12-27T18:00+02:00,2026-12-27T21:00+02:00,180,",
      "2026-12-28,Mon,,,,off",
      "2026-12-29,Tue,2026-12-29T18:00+02:00,2026-12-29T21:00+02:00,180,",
      "2026-12-30,Wed,2026-12-30T18:00+02:00,2026-12-30T21:00+02:00,180,",
    ])
  })
}

const small_hours = "--hours 22:00-05:00 --moonlight 100 --longest 1h"

test "a tour starts the first time that the clock shows the usual time" with scenarios {
  with_tool(() => {
    expect_list("{inari} --from 2026-10-23 --to 2026-10-25 {small_hours} --usual 03:30", [
      "2026-10-23,Fri,2026-10-24T03:30+03:00,2026-10-24T04:30+03:00,60,",
      "2026-10-24,Sat,2026-10-25T03:30+03:00,2026-10-25T03:30+02:00,60,",
      "2026-10-25,Sun,2026-10-26T03:30+02:00,2026-10-26T04:30+02:00,60,",
    ])
  })
}

test "a tour stays where it was if the clock skips the usual time" with scenarios {
  helsinki = "--lat 60.17 --lon 24.94 --zone Europe/Helsinki"
  terms = "{small_hours} --step 1h --usual 03:00"
  with_tool(() => {
    expect_list("{helsinki} --from 2027-03-26 --to 2027-03-28 {terms}", [
      "2027-03-26,Fri,2027-03-27T03:00+02:00,2027-03-27T04:00+02:00,60,",
      "2027-03-27,Sat,2027-03-28T00:00+02:00,2027-03-28T01:00+02:00,60,",
      "2027-03-28,Sun,2027-03-29T03:00+03:00,2027-03-29T04:00+03:00,60,",
    ])
  })
}

test "a tour never moves into twilight or moonlight, past the hours or across noon" with scenarios {
  (night, usual) = each(
    ("{inari} --from 2026-09-08 --to 2026-09-08", "21:00"),
    ("{inari} --from 2026-12-27 --to 2026-12-27", "21:00"),
    ("{inari} {new_moon}", "17:59"),
    ("{inari} {new_moon}", "23:01"),
    ("--lat 89 --lon 27.03 --zone Europe/Helsinki {new_moon} --hours 12:00-12:00", "09:01"),
  )
  with_tool(() => {
    found = run_command("{night} --list")
    fields = found.stdout.lines()[1].split(',').list()
    expect not fields[2].contains("T{usual}") and fields[4] == "180"
    expect run_command("{night} --list --usual {usual}") == found
  })
}

// On the Saturday, two hours from 01:00 would end at 03:30.
test "a tour stays where it was if a clock change would put its end off the step" with scenarios {
  terms = "--hours 21:00-05:00 --longest 2h --step 1h --usual 01:00"
  with_tool(() => {
    expect_list("{lord_howe} --from 2027-10-01 --to 2027-10-03 {terms}", [
      "2027-10-01,Fri,2027-10-02T01:00+10:30,2027-10-02T03:00+10:30,120,",
      "2027-10-02,Sat,2027-10-02T23:00+10:30,2027-10-03T01:00+10:30,120,",
      "2027-10-03,Sun,2027-10-04T01:00+11:00,2027-10-04T03:00+11:00,120,",
    ])
  })
}

test "the chart gives the usual start, and its marks and tooltips have moved" with scenarios {
  nights = "--from 2026-11-07 --to 2026-11-10 --off Mon"
  with_tool(() => {
    expect run_command("{inari} {nights} --usual 20:30 -o usual.svg") == CommandResult {}
    chart = read_file("usual.svg") else panic("not saved")
    expect chart.contains(
      "a tour fits on 3 of 4 nights · 1 off · usual start 20:30 on 3 of 3 tours<"
    )
    expect chart.contains(">Sun 2026-11-08: tour from 20:30 to 23:30 (3 h)<")
    expect marks_of(chart).map(mark => mark.times())
      == ["20:30-23:30", "20:30-23:30", "20:30-23:30"]
  })
}

test "the heading says how many tours have the usual start" with scenarios {
  week = "--from 2026-10-18 --to 2026-10-24 --step 30m --usual 21:00"
  with_tool(() => {
    expect run_command("{inari} {week} -o missed.svg") == CommandResult {}
    chart = read_file("missed.svg") else panic("not saved")
    expect chart.contains("a tour fits on 4 of 7 nights · usual start 21:00 on 3 of 4 tours<")
  })
}

test "a --usual that isn't a time is refused" with scenarios {
  typed = each("21:60", "24:01", "9:00", "21", "-1:00", "21:00:00", "21:00-23:00", "dusk")
  with_tool(() => {
    expect_refusal("{inari} {new_moon} --usual {typed}", "--usual has to be a time like 21:00")
  })
}

test "a --usual that isn't on the step is refused" with scenarios {
  terms = each("--step 30m --usual 21:15", "--usual 00:30 --step 1h", "--step 2m --usual 11:59")
  with_tool(() => {
    expect_refusal("{inari} {new_moon} {terms}", "--usual has to be on the step that --step gives")
  })
}
