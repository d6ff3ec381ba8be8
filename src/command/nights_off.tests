// `--off`: the nights that it takes off, its warnings and its refusals.
import server/scenarios { run_command }
import ../main {
  Days, LastNight, date_after, expect_list, expect_refusal, inari, new_moon, november_night, place,
  warning, with_tool,
}

test "the list has a line for each night off" with scenarios {
  terms =
    "--step 30m --off Mon --off Tue --off 2026-12-31..2027-01-01 --off 2026-12-25 --off 2027-06-01"
  with_tool(() => {
    expect_list(
      "{inari} --from 2026-12-25 --to 2027-01-01 {terms}",
      [
        "2026-12-25,Fri,,,,off",
        "2026-12-26,Sat,,,,moon",
        "2026-12-27,Sun,2026-12-27T18:00+02:00,2026-12-27T21:00+02:00,180,",
        "2026-12-28,Mon,,,,off",
        "2026-12-29,Tue,,,,off",
        "2026-12-30,Wed,2026-12-30T22:30+02:00,2026-12-31T01:30+02:00,180,",
        "2026-12-31,Thu,,,,off",
        "2027-01-01,Fri,,,,off",
      ],
      stderr: warning("--off 2027-06-01"),
    )
  })
}

test "a night off with the wrong year gets a warning, and so does a range after the chart"
    with scenarios {
  with_tool(() => {
    expect_list(
      "{inari} --from 2026-12-31 --to 2027-01-01 --usual 21:00 --off 2026-12-31 --off 2026-01-01",
      [
        "2026-12-31,Thu,,,,off",
        "2027-01-01,Fri,2027-01-01T21:00+02:00,2027-01-02T00:00+02:00,180,",
      ],
      stderr: warning("--off 2026-01-01"),
    )
    expect_list(
      "{inari} {november_night} --step 30m --off 2026-11-29..2026-11-30",
      ["2026-11-28,Sat,2026-11-28T18:00+02:00,2026-11-28T20:00+02:00,120,"],
      stderr: warning("--off 2026-11-29..2026-11-30"),
    )
  })
}

test "a range of one date is named once in its warning" with scenarios {
  terms = "--longest 2h --usual 24:00 --off 2027-06-01..2027-06-01 --list"
  with_tool(() => {
    expect_list(
      "{inari} {new_moon} {terms}",
      ["2026-12-08,Tue,2026-12-09T00:00+02:00,2026-12-09T02:00+02:00,120,"],
      stderr: warning("--off 2027-06-01"),
    )
  })
}

test "a weekday, a range that reaches the chart and a change on its last morning get no warning"
    with scenarios {
  clock = "--zone +03:00 --change 2026-10-25T04:00=+02:00"
  terms = "--hours 02:00-04:00 --moonlight 100 --off Mon --off 2026-10-01..2026-10-23"
  with_tool(() => {
    expect_list("{place} {clock} --from 2026-10-23 --to 2026-10-24 {terms}", [
      "2026-10-23,Fri,,,,off",
      "2026-10-24,Sat,2026-10-25T02:00+03:00,2026-10-25T04:00+02:00,180,",
    ])
  })
}

type Ranges = List<(Days, Days)> where it.size <= 4

test "each dated --off either takes a charted night off or gets a warning" (
  last: LastNight,
  typed: Ranges,
) with scenarios {
  var arguments = "{inari} --from 2026-12-31 --to {date_after(last)}", expected = ""
  var is_off = List.filled(last + 1, false)
  for (one_end, other_end) in typed {
    (from, to) = (min(one_end, other_end), max(one_end, other_end))
    option = "--off {date_after(from)}" + if from == to { "" } else { "..{date_after(to)}" }
    arguments += " {option}"
    included = List.filled_by(last + 1, night => night).filter(night => from <= night <= to)
    for night in included { is_off[night] = true }
    if included.is_empty() { expected += warning(option) }
  }

  with_tool(() => {
    listed = run_command("{arguments} --list")
    expect listed.stderr == expected
    expect listed.exit_code == 0
    expect listed.stdout.lines()[1..].map(line => line.ends_with(",off")) == is_off
  })
}

test "an --off that isn't a weekday, a date or a forward range is refused" with scenarios {
  when = each("Monday", "2026-12-32", "2026-12-26..2026-12-24")
  with_tool(() => {
    expect_refusal(
      "{inari} {new_moon} --off Tue --off {when}",
      "--off has to be a weekday (Mon to Sun), a date, or a forward range like 2026-12-24..2026-12-26",
    )
  })
}
