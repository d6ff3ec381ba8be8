// `--change`: the clock that it makes, its warnings and its refusals.
import server/scenarios { CommandResult, read_file, run_command }
import ../main {
  Days, LastNight, date_after, expect_list, expect_refusal, november_night, place, warning,
  with_tool,
}

test "a clock change can be given by hand" with scenarios {
  with_tool(() => {
    clock = "--zone -08:00 --change 2026-11-01T02:00=-09:00"
    chart = run_command("--lat 64.8 --lon -147.7 {clock} --from 2026-10-31 --to 2026-10-31").stdout
    expect chart.contains("the clock goes from 02:00 to 01:00")
  })
}

test "a --change can go back to the --zone offset, and be typed first" with scenarios {
  clock = "--zone +03:00 --change 2027-03-28T03:00=+03:00 --change 2026-10-25T04:00=+02:00"
  with_tool(() => {
    expect run_command("{place} {clock} --from 2027-04-01 --to 2027-04-01 -o both.svg")
      == CommandResult {
        stderr: warning("--change 2027-03-28T03:00") + warning("--change 2026-10-25T04:00"),
      }

    chart = read_file("both.svg") else panic("not saved")
    expect chart.contains(">Thu 2027-04-01: tour from 23:00 to 02:00 (3 h)<")
  })
}

// 21:00 on this clock is midnight in UTC.
test "a --change after the year 9999 in UTC is accepted, and doesn't move the clock"
    with scenarios {
  (when, offset) = each(("20:59", "-04:00"), ("21:00", "-03:00"), ("23:00", "-03:00"))
  clock = "--zone -03:00 --change 9999-12-31T{when}=-04:00"
  terms = "--hours 23:30-01:00 --moonlight 100"
  with_tool(() => {
    expect_list("--lat 90 --lon 0 {clock} --from 9999-12-31 --to 9999-12-31 {terms}", [
      "9999-12-31,Fri,9999-12-31T23:30{offset},10000-01-01T01:00{offset},90,",
    ])
  })
}

test "a --change with the wrong year gets a warning" with scenarios {
  with_tool(() => {
    expect_list(
      "{place} --zone +03:00 --change 2027-10-25T04:00=+02:00 {november_night}",
      ["2026-11-28,Sat,2026-11-28T18:00+03:00,2026-11-28T21:00+03:00,180,"],
      stderr: warning("--change 2027-10-25T04:00"),
    )
  })
}

type ChangeDays = List<Days> where it.size <= 4

test "each --change gets a warning unless it's typed for a charted evening or morning" (
  last: LastNight,
  typed: ChangeDays,
  choice: u8,
) with scenarios {
  time_of_day = ["00:00", "04:00", "12:00", "23:59", "24:00"][choice % 5]
  charted = List.filled_by(last + 1, night => night)
  var arguments = "{place} --zone +03:00 --from 2026-12-31 --to {date_after(last)}", expected = ""
  for days in Set.of(typed) {
    when = "{date_after(days)}T{time_of_day}"
    arguments += " --change {when}=+02:{30 + days}"
    if not charted.has(days) and not charted.has(days - 1) {
      expected += warning("--change {when}")
    }
  }

  with_tool(() => {
    listed = run_command("{arguments} --list")
    expect listed.stderr == expected
    expect listed.exit_code == 0 and listed.stdout.lines().size == 1 + charted.size
  })
}

test "a warning comes with a printed chart, and not with a refusal or a failed save"
    with scenarios {
  stray = "{place} {november_night} --change 2027-10-25T04:00=+02:00"
  with_tool(() => {
    printed = run_command("{stray} --zone +03:00")
    expect printed.exit_code == 0 and printed.stderr == warning("--change 2027-10-25T04:00")
    expect printed.stdout.starts_with("<svg ") and printed.stdout.ends_with("</svg>\n")
    expect_refusal("{stray} --zone UTC", "--change needs a --zone that's an offset, like +03:00")
    expect run_command("{stray} --zone +03:00 -o missing/chart.svg") == CommandResult {
      exit_code: 1,
      stderr: "dark-hours: \"missing/chart.svg\": no such file or folder\n",
    }
  })
}

test "a --change that changes nothing is refused, even outside the dates" with scenarios {
  (clock, idle) = each(
    ("+02:00 --change 2026-10-25T04:00=+02:00", "2026-10-25T04:00=+02:00"),
    (
      "+03:00 --change 2027-03-28T03:00=+02:00 --change 2026-10-25T04:00=+02:00",
      "2027-03-28T03:00=+02:00",
    ),
    (
      "+02:00 --change 2027-03-28T03:00=+02:00 --change 2026-10-25T04:00=+02:00",
      "2026-10-25T04:00=+02:00",
    ),
    ("-00:00 --change 2026-10-25T04:00=+00:00", "2026-10-25T04:00=+00:00"),
  )
  dates = each("--from 2026-09-05 --to 2026-09-06", "--from 2027-04-01 --to 2027-04-01")
  with_tool(() => {
    expect_refusal(
      "{place} --zone {clock} {dates}",
      "--change \"{idle}\" changes nothing: the clock already has that offset",
    )
  })
}

test "an overlap or a named zone is reported before a change that changes nothing" with scenarios {
  idle = "--change 2026-10-25T04:00=+02:00"
  spring = "--change 2027-03-28T03:00=+03:00 --change 2027-03-28T03:30=+02:00"
  overlap = "one --change is at a time that another repeats or skips"
  (clock, message) = each(
    ("+03:00 {idle} {idle}", overlap),
    ("+02:00 {idle} {spring}", overlap),
    ("Etc/GMT-2 {idle}", "--change needs a --zone that's an offset, like +03:00"),
  )
  with_tool(() => {
    expect_refusal("{place} --zone {clock} --from 2026-10-24 --to 2026-10-24", message)
  })
}
