// These tests run the real main on a simulated machine.
import time
import server/scenarios { CommandResult, read_file, run_command, write_file }
import ./readback { marks_of, tooltip_of }
import ./samples { day }
import ./sky { Place, Sky }

fn with_tool(scene: fn()) { scenarios.run(main, autostart: false, scene) }

const place = "--lat 68.91 --lon 27.03"
const inari = "--lat 68.91 --lon 27.03 --zone Europe/Helsinki"
const new_moon = "--from 2026-12-08 --to 2026-12-08"
const november_night = "--from 2026-11-28 --to 2026-11-28"

fn refused(message: Str) -> CommandResult {
  CommandResult { exit_code: 2, stderr: "dark-hours: {message} (see --help)\n" }
}

test "the chart is printed, or saved" with scenarios {
  with_tool(() => {
    printed = run_command("{inari} {new_moon}")
    expect printed.exit_code == 0 and printed.stderr == ""
    expect printed.stdout.contains("Tue 2026-12-08: tour from 22:34 to 01:34 (3 h)")
    expect run_command("{inari} {new_moon} -o chart.svg") == CommandResult {}
    expect read_file("chart.svg") == printed.stdout
  })
}

test "each option reaches the window" with scenarios {
  (arguments, outcome) = each(
    ("--hours 19:00-21:30", "tour from 19:00 to 21:30 (2 h 30 min)"),
    ("--hours 19:00-21:30 --shortest 2h31m", "no tour (hours)"),
    ("--hours 19:00-19:59", "no tour (hours)"),
    ("--hours 19:00-19:30 --longest 30m", "tour from 19:00 to 19:30 (30 min)"),
    ("--step 30m", "tour from 22:30 to 01:30 (3 h)"),
    ("--hours 19:05-20:55 --step 1h", "no tour (step)"),
    ("--sun-below 45", "no tour (twilight)"),
  )
  with_tool(() => {
    expect run_command("{inari} {new_moon} {arguments}").stdout.contains("12-08: {outcome}<")
  })
}

test "--moonlight is a percentage" with scenarios {
  with_tool(() => {
    full_moon = "{inari} --from 2026-12-23 --to 2026-12-23"
    expect run_command("{full_moon} --moonlight 20").stdout.contains("12-23: no tour (moon)<")
    expect run_command("{full_moon} --moonlight 100").stdout.contains("12-23: tour from")
  })
}

// Returns the sky over Inari at the start and the end of the winter tour that the command prints.
fn skies_of_tour(date: Str, arguments: Str) -> List<Sky> {
  chart = run_command("{inari} --from {date} --to {date} {arguments}").stdout
  times = tooltip_of(chart).cut_text("{date}: tour from ").1 else panic("no tour")
  [start, "to", end, ..] = times.words().list() else panic("no times")
  [start, end].map(shown => {
    moment = time.parse("{date}T{shown}:00+02:00") else panic("not a time")
    Place { latitude: 68.91, longitude: 27.03 }.sky_at(
      if shown < "12:00" { moment + 24h } else { moment }
    )
  })
}

// In these two, the slack is a minute's change and the margin.
test "under a rising moon, a tour runs until the moonlight that was typed" with scenarios {
  (option, limit) = each(("--moonlight 2.5", 0.025), ("", 0.1), ("--moonlight 20", 0.2))
  with_tool(() => {
    at_end = skies_of_tour("2026-12-27", "--hours 17:00-06:00 --longest 13h {option}")[1]
    expect limit - 0.005 < at_end.moonlight() <= limit
  })
}

test "at dusk, a tour starts once the sun is as low as was typed" with scenarios {
  (option, limit) = each(("--sun-below 6.5", -6.5), ("", -12.0), ("--sun-below 18", -18.0))
  with_tool(() => {
    at_start = skies_of_tour("2026-12-08", "--hours 12:00-20:00 --longest 8h {option}")[0]
    expect limit - 0.15 < at_start.sun_height <= limit
  })
}

test "a clock change can be given by hand" with scenarios {
  with_tool(() => {
    clock = "--zone -08:00 --change 2026-11-01T02:00=-09:00"
    chart = run_command("--lat 64.8 --lon -147.7 {clock} --from 2026-10-31 --to 2026-10-31").stdout
    expect chart.contains("the clock goes from 02:00 to 01:00")
  })
}

test "a skipped hour can leave the hours too short, and is told after the reason" with scenarios {
  with_tool(() => {
    chart = run_command("{inari} --from 2027-03-27 --to 2027-03-27 --hours 02:30-04:15").stdout
    expect chart.contains(">Sat 2027-03-27: no tour (hours); the clock goes from 03:00 to 04:00<")
  })
}

// The mistake is refused whether a chart or a list would be printed, saved, or saved over a file.
fn expect_refusal(arguments: Str, message: Str) {
  write_file("old.svg", "last year's")
  for out in ["", "-o never.svg", "-o old.svg", "--list", "--list -o old.svg"] {
    expect run_command("{arguments} {out}") == refused(message)
  }

  expect read_file("never.svg") is none and read_file("old.svg") == "last year's"
}

test "a --change that changes nothing is refused, even outside the dates" with scenarios {
  (clock, idle) = each(
    ("+02:00 --change 2026-10-25T04:00=+02:00", "2026-10-25T04:00=+02:00"),
    (
      "+03:00 --change 2027-03-28T03:00=+02:00 --change 2026-10-25T04:00=+02:00",
      "2027-03-28T03:00=+02:00",
    ),
    (
      "+02:00 --change 2027-03-28T03:00=+02:00 --change 2026-10-25T04:00=+02:00",
      "2026-10-25T04:00=+02:00",
    ),
    ("-00:00 --change 2026-10-25T04:00=+00:00", "2026-10-25T04:00=+00:00"),
  )
  dates = each("--from 2026-09-05 --to 2026-09-06", "--from 2027-04-01 --to 2027-04-01")
  with_tool(() => {
    expect_refusal(
      "--lat 68.91 --lon 27.03 --zone {clock} {dates}",
      "--change \"{idle}\" changes nothing: the clock already has that offset",
    )
  })
}

test "an overlap or a named zone is reported before a change that changes nothing" with scenarios {
  idle = "--change 2026-10-25T04:00=+02:00"
  spring = "--change 2027-03-28T03:00=+03:00 --change 2027-03-28T03:30=+02:00"
  overlap = "one --change is at a time that another repeats or skips"
  (clock, message) = each(
    ("+03:00 {idle} {idle}", overlap),
    ("+02:00 {idle} {spring}", overlap),
    ("Etc/GMT-2 {idle}", "--change needs a --zone that's an offset, like +03:00"),
  )
  with_tool(() => {
    expect_refusal(
      "--lat 68.91 --lon 27.03 --zone {clock} --from 2026-10-24 --to 2026-10-24",
      message,
    )
  })
}

test "a --change can go back to the --zone offset, and be typed first" with scenarios {
  clock = "--zone +03:00 --change 2027-03-28T03:00=+03:00 --change 2026-10-25T04:00=+02:00"
  with_tool(() => {
    expect run_command(
      "--lat 68.91 --lon 27.03 {clock} --from 2027-04-01 --to 2027-04-01 -o both.svg"
    )
      == CommandResult {
        stderr: warning("--change 2027-03-28T03:00") + warning("--change 2026-10-25T04:00"),
      }

    chart = read_file("both.svg") else panic("not saved")
    expect chart.contains(">Thu 2027-04-01: tour from 23:00 to 02:00 (3 h)<")
  })
}

test "a --step that isn't whole minutes dividing an hour is refused" with scenarios {
  step = each("45m", "2h", "0m", "-30m", "90s", "30s", "30", "often", "99999999999999999999h")
  with_tool(() => {
    expect_refusal(
      "{inari} {new_moon} --step {step}",
      "--step has to be whole minutes that divide an hour, like 15m",
    )
  })
}

test "a chart has round times and a night off" with scenarios {
  week = "--from 2026-11-01 --to 2026-11-04 --step 30m --longest 2h45m --off Mon"
  with_tool(() => {
    expect run_command("{inari} {week} -o week.svg") == CommandResult {}
    chart = read_file("week.svg") else panic("not saved")
    expect chart.count(`class="column"`) == 4
    expect chart.contains("a tour fits on 3 of 4 nights · 1 off<")
    expect chart.contains(">Sun 2026-11-01: tour from 18:30 to 21:00 (2 h 30 min)<")
    expect chart.contains(">Mon 2026-11-02: no tour (off)<")
  })
}

test "an --off that isn't a weekday, a date or a forward range is refused" with scenarios {
  when = each("Monday", "2026-12-32", "2026-12-26..2026-12-24")
  with_tool(() => {
    expect_refusal(
      "{inari} {new_moon} --off Tue --off {when}",
      "--off has to be a weekday (Mon to Sun), a date, or a forward range like 2026-12-24..2026-12-26",
    )
  })
}

const too_many_nights = "--to is too long after --from: a chart has at most 3660 nights"

// test/run.sh draws the 3,660 nights that end a day sooner.
test "more than 3660 nights are refused" with scenarios {
  last = each("2036-09-08", "2062-04-20", "9027-04-20")
  with_tool(() => expect_refusal("{inari} --from 2026-09-01 --to {last}", too_many_nights))
}

// The zone is checked after the dates, so a wrong one shows that they passed, with nothing drawn.
test "the limit counts nights, whatever the year and its leap days" with scenarios {
  (first, last, one_more) = each(
    ("0000-01-01", "0010-01-07", "0010-01-08"),
    ("2095-03-01", "2105-03-08", "2105-03-09"),
    ("9989-12-23", "9999-12-30", "9999-12-31"),
  )
  with_tool(() => {
    expect run_command("{place} --zone Lapland --from {first} --to {last}").stderr
      .contains("--zone has to be")
    expect run_command("{inari} --from {first} --to {one_more}") == refused(too_many_nights)
  })
}

test "a single night in the year 9999 has its column" with scenarios {
  with_tool(() => {
    expect run_command("{inari} --from 9999-12-31 --to 9999-12-31 -o far.svg") == CommandResult {}
    chart = read_file("far.svg") else panic("not saved")
    expect chart.count(`class="column"`) == 1 and chart.contains(">Fri 9999-12-31: ")
  })
}

test "a mistake in the options is named" with scenarios {
  (arguments, message) = each(
    ("--lat 90.1", "--lat: has to be from -90 to 90"),
    ("--lon -181", "--lon: has to be from -180 to 180"),
    ("--to 2026-12-07", "--to is before --from"),
    ("--hours 18-02", "--hours has to be like 18:00-02:00"),
    ("--sun-below -12", "--sun-below: has to be from 0 to 90"),
    ("--moonlight 101", "--moonlight: has to be from 0 to 100"),
    ("--longest 90s", "--longest: has to be whole minutes, like 90m or 2h30m"),
    ("--shortest 4h", "--shortest is longer than --longest"),
    ("--zone Lapland", "--zone has to be a name like Europe/Helsinki or an offset like +02:00"),
    ("--change 2026-10-25T04:00=+02:00", "--change needs a --zone that's an offset, like +03:00"),
  )
  with_tool(() => {
    required = "{inari} {new_moon}"
    others = required.words()
      .list()
      .chunks(2)
      .filter(pair => pair[0] != arguments.cut(' ').0)
      .map(pair => pair.join(" "))
    expect run_command("{others.join(" ")} {arguments}") == refused(message)
  })
}

test "a chart that can't be saved is reported" with scenarios {
  with_tool(() => {
    expect run_command("{inari} {new_moon} -o missing/chart.svg") == CommandResult {
      exit_code: 1,
      stderr: "dark-hours: \"missing/chart.svg\": no such file or folder\n",
    }
  })
}

fn expect_list(arguments: Str, lines: [Str], stderr: Str = "") {
  csv = "night,day,start,end,minutes,reason\n{lines.join("\n")}\n"
  expect run_command("{arguments} --list") == CommandResult { stdout: csv, stderr }
  expect run_command("{arguments} --list --title Inari -o tours.csv") == CommandResult { stderr }
  expect read_file("tours.csv") == csv
}

test "the list has a line for each night, and is printed or saved whatever the title"
    with scenarios {
  with_tool(() => {
    expect_list("{inari} --from 2026-09-22 --to 2026-09-24", [
      "2026-09-22,Tue,2026-09-22T23:00+03:00,2026-09-23T02:00+03:00,180,",
      "2026-09-23,Wed,2026-09-24T00:25+03:00,2026-09-24T02:00+03:00,95,",
      "2026-09-24,Thu,,,,moon",
    ])
  })
}

test "the list says when the step is all that rules a tour out" with scenarios {
  terms = "--step 30m --shortest 2h10m"
  with_tool(() => {
    expect_list("{inari} --from 2026-09-02 --to 2026-09-05 {terms}", [
      "2026-09-02,Wed,,,,moon",
      "2026-09-03,Thu,,,,step",
      "2026-09-04,Fri,2026-09-04T23:30+03:00,2026-09-05T02:00+03:00,150,",
      "2026-09-05,Sat,2026-09-05T23:30+03:00,2026-09-06T02:00+03:00,150,",
    ])
  })
}

test "the list has a line for each night off" with scenarios {
  terms =
    "--step 30m --off Mon --off Tue --off 2026-12-31..2027-01-01 --off 2026-12-25 --off 2027-06-01"
  with_tool(() => {
    expect_list(
      "{inari} --from 2026-12-25 --to 2027-01-01 {terms}",
      [
        "2026-12-25,Fri,,,,off",
        "2026-12-26,Sat,,,,moon",
        "2026-12-27,Sun,2026-12-27T18:00+02:00,2026-12-27T21:00+02:00,180,",
        "2026-12-28,Mon,,,,off",
        "2026-12-29,Tue,,,,off",
        "2026-12-30,Wed,2026-12-30T22:30+02:00,2026-12-31T01:30+02:00,180,",
        "2026-12-31,Thu,,,,off",
        "2027-01-01,Fri,,,,off",
      ],
      stderr: warning("--off 2027-06-01"),
    )
  })
}

test "a listed tour through a repeated hour has both offsets, and its real length" with scenarios {
  terms = "--step 30m --hours 01:50-04:10 --moonlight 100 --longest 4h"
  with_tool(() => {
    expect_list("{inari} --from 2026-10-23 --to 2026-10-25 {terms}", [
      "2026-10-23,Fri,2026-10-24T02:00+03:00,2026-10-24T04:00+03:00,120,",
      "2026-10-24,Sat,2026-10-25T02:00+03:00,2026-10-25T04:00+02:00,180,",
      "2026-10-25,Sun,2026-10-26T02:00+02:00,2026-10-26T04:00+02:00,120,",
    ])
  })
}

test "the list blames the hours before the sky when a skipped hour cuts them short" with scenarios {
  terms = "--hours 02:30-04:15 --moonlight 100"
  with_tool(() => {
    expect_list("{inari} --from 2027-03-26 --to 2027-03-27 {terms}", [
      "2027-03-26,Fri,,,,twilight",
      "2027-03-27,Sat,,,,hours",
    ])
  })
}

test "a listed tour keeps to the step when the clock changes by half of one" with scenarios {
  lord_howe = "--lat -31.55 --lon 159.08 --zone Australia/Lord_Howe"
  terms = "--hours 23:50-04:10 --longest 5h --step 1h"
  with_tool(() => {
    expect_list("{lord_howe} --from 2027-10-01 --to 2027-10-03 {terms}", [
      "2027-10-01,Fri,2027-10-02T00:00+10:30,2027-10-02T04:00+10:30,240,",
      "2027-10-02,Sat,2027-10-03T00:00+10:30,2027-10-03T04:00+11:00,210,",
      "2027-10-03,Sun,2027-10-04T00:00+11:00,2027-10-04T04:00+11:00,240,",
    ])
  })
}

test "tours start at the usual time" with scenarios {
  with_tool(() => {
    expect_list("{inari} --from 2026-11-06 --to 2026-11-08 --usual 21:00", [
      "2026-11-06,Fri,2026-11-06T21:00+02:00,2026-11-07T00:00+02:00,180,",
      "2026-11-07,Sat,2026-11-07T21:00+02:00,2026-11-08T00:00+02:00,180,",
      "2026-11-08,Sun,2026-11-08T21:00+02:00,2026-11-09T00:00+02:00,180,",
    ])
  })
}

test "a usual time before noon is on the morning after the night's date" with scenarios {
  terms = "--hours 20:00-04:00 --step 30m --longest 2h45m --usual 00:30"
  with_tool(() => {
    expect_list("{inari} --from 2026-12-08 --to 2026-12-09 {terms}", [
      "2026-12-08,Tue,2026-12-09T00:30+02:00,2026-12-09T03:00+02:00,150,",
      "2026-12-09,Wed,2026-12-10T00:30+02:00,2026-12-10T03:00+02:00,150,",
    ])
  })
}

test "with a usual time, a night without a tour keeps its reason" with scenarios {
  with_tool(() => {
    expect_list("{inari} --from 2026-12-26 --to 2026-12-30 --step 30m --off Mon --usual 18:00", [
      "2026-12-26,Sat,,,,moon",
      "2026-12-27,Sun,2026-12-27T18:00+02:00,2026-12-27T21:00+02:00,180,",
      "2026-12-28,Mon,,,,off",
      "2026-12-29,Tue,2026-12-29T18:00+02:00,2026-12-29T21:00+02:00,180,",
      "2026-12-30,Wed,2026-12-30T18:00+02:00,2026-12-30T21:00+02:00,180,",
    ])
  })
}

const small_hours = "--hours 22:00-05:00 --moonlight 100 --longest 1h"

test "a tour starts the first time that the clock shows the usual time" with scenarios {
  with_tool(() => {
    expect_list("{inari} --from 2026-10-23 --to 2026-10-25 {small_hours} --usual 03:30", [
      "2026-10-23,Fri,2026-10-24T03:30+03:00,2026-10-24T04:30+03:00,60,",
      "2026-10-24,Sat,2026-10-25T03:30+03:00,2026-10-25T03:30+02:00,60,",
      "2026-10-25,Sun,2026-10-26T03:30+02:00,2026-10-26T04:30+02:00,60,",
    ])
  })
}

test "a tour stays where it was if the clock skips the usual time" with scenarios {
  helsinki = "--lat 60.17 --lon 24.94 --zone Europe/Helsinki"
  terms = "{small_hours} --step 1h --usual 03:00"
  with_tool(() => {
    expect_list("{helsinki} --from 2027-03-26 --to 2027-03-28 {terms}", [
      "2027-03-26,Fri,2027-03-27T03:00+02:00,2027-03-27T04:00+02:00,60,",
      "2027-03-27,Sat,2027-03-28T00:00+02:00,2027-03-28T01:00+02:00,60,",
      "2027-03-28,Sun,2027-03-29T03:00+03:00,2027-03-29T04:00+03:00,60,",
    ])
  })
}

test "a tour never moves into twilight or moonlight, past the hours or across noon" with scenarios {
  (night, usual) = each(
    ("{inari} --from 2026-09-08 --to 2026-09-08", "21:00"),
    ("{inari} --from 2026-12-27 --to 2026-12-27", "21:00"),
    ("{inari} {new_moon}", "17:59"),
    ("{inari} {new_moon}", "23:01"),
    ("--lat 89 --lon 27.03 --zone Europe/Helsinki {new_moon} --hours 12:00-12:00", "09:01"),
  )
  with_tool(() => {
    found = run_command("{night} --list")
    fields = found.stdout.lines()[1].split(',').list()
    expect not fields[2].contains("T{usual}") and fields[4] == "180"
    expect run_command("{night} --list --usual {usual}") == found
  })
}

// On the Saturday, two hours from 01:00 would end at 03:30.
test "a tour stays where it was if a clock change would put its end off the step" with scenarios {
  lord_howe = "--lat -31.55 --lon 159.08 --zone Australia/Lord_Howe"
  terms = "--hours 21:00-05:00 --longest 2h --step 1h --usual 01:00"
  with_tool(() => {
    expect_list("{lord_howe} --from 2027-10-01 --to 2027-10-03 {terms}", [
      "2027-10-01,Fri,2027-10-02T01:00+10:30,2027-10-02T03:00+10:30,120,",
      "2027-10-02,Sat,2027-10-02T23:00+10:30,2027-10-03T01:00+10:30,120,",
      "2027-10-03,Sun,2027-10-04T01:00+11:00,2027-10-04T03:00+11:00,120,",
    ])
  })
}

test "the chart gives the usual start, and its marks and tooltips have moved" with scenarios {
  nights = "--from 2026-11-07 --to 2026-11-10 --off Mon"
  with_tool(() => {
    expect run_command("{inari} {nights} --usual 20:30 -o usual.svg") == CommandResult {}
    chart = read_file("usual.svg") else panic("not saved")
    expect chart.contains(
      "a tour fits on 3 of 4 nights · 1 off · usual start 20:30 on 3 of 3 tours<"
    )
    expect chart.contains(">Sun 2026-11-08: tour from 20:30 to 23:30 (3 h)<")
    expect marks_of(chart).map(mark => mark.times())
      == ["20:30-23:30", "20:30-23:30", "20:30-23:30"]
  })
}

test "a --usual that isn't a time is refused" with scenarios {
  typed = each("21:60", "24:01", "9:00", "21", "-1:00", "21:00:00", "21:00-23:00", "dusk")
  with_tool(() => {
    expect_refusal("{inari} {new_moon} --usual {typed}", "--usual has to be a time like 21:00")
  })
}

test "a --usual that isn't on the step is refused" with scenarios {
  terms = each("--step 30m --usual 21:15", "--usual 00:30 --step 1h", "--step 2m --usual 11:59")
  with_tool(() => {
    expect_refusal("{inari} {new_moon} {terms}", "--usual has to be on the step that --step gives")
  })
}

fn warning(typed: Str) -> Text {
  "dark-hours: warning: {typed} is outside the charted nights\n"
}

test "a --change with the wrong year gets a warning" with scenarios {
  with_tool(() => {
    expect_list(
      "{place} --zone +03:00 --change 2027-10-25T04:00=+02:00 {november_night}",
      ["2026-11-28,Sat,2026-11-28T18:00+03:00,2026-11-28T21:00+03:00,180,"],
      stderr: warning("--change 2027-10-25T04:00"),
    )
  })
}

// These count days from New Year's Eve, which is the first charted night.
type Days = Int where -4 <= it <= 6
type LastNight = Int where 0 <= it <= 2
type ChangeDays = List<Days> where it.size <= 4

fn date_after(days: Int) -> time.Date {
  day("2026-12-31").plus_days(days) else panic("no such date")
}

test "each --change gets a warning unless it's typed for a charted evening or morning" (
  last: LastNight,
  typed: ChangeDays,
  choice: u8,
) with scenarios {
  time_of_day = ["00:00", "04:00", "12:00", "23:59", "24:00"][choice % 5]
  charted = List.filled_by(last + 1, night => night)
  var arguments = "{place} --zone +03:00 --from 2026-12-31 --to {date_after(last)}", expected = ""
  for days in Set.of(typed) {
    when = "{date_after(days)}T{time_of_day}"
    arguments += " --change {when}=+02:{30 + days}"
    if not charted.has(days) and not charted.has(days - 1) {
      expected += warning("--change {when}")
    }
  }

  with_tool(() => {
    listed = run_command("{arguments} --list")
    expect listed.stderr == expected
    expect listed.exit_code == 0 and listed.stdout.lines().size == 1 + charted.size
  })
}

test "a warning comes with a printed chart, and not with a refusal or a failed save"
    with scenarios {
  stray = "{place} {november_night} --change 2027-10-25T04:00=+02:00"
  with_tool(() => {
    printed = run_command("{stray} --zone +03:00")
    expect printed.exit_code == 0 and printed.stderr == warning("--change 2027-10-25T04:00")
    expect printed.stdout.starts_with("<svg ") and printed.stdout.ends_with("</svg>\n")
    expect_refusal("{stray} --zone UTC", "--change needs a --zone that's an offset, like +03:00")
    expect run_command("{stray} --zone +03:00 -o missing/chart.svg") == CommandResult {
      exit_code: 1,
      stderr: "dark-hours: \"missing/chart.svg\": no such file or folder\n",
    }
  })
}

test "a second --hours is refused, and so is the same --step again" with scenarios {
  (typed, option) = each(
    ("--hours 18:00-20:00 --hours 22:00-02:00", "--hours"),
    ("--step 30m --step 30m", "--step"),
  )
  with_tool(() => expect_refusal("{inari} {november_night} {typed}", "{option} was given twice"))
}

const every_option: [Str] = [
  "--lat 68.91",
  "--lon 27.03",
  "--from 2026-11-28",
  "--to 2026-11-28",
  "--zone +02:00",
  "--hours 18:00-20:00",
  "--sun-below 12",
  "--moonlight 10",
  "--longest 3h",
  "--shortest 1h",
  "--step 1m",
  "--usual 18:00",
  "--title Inari",
  "--out tours",
]

// This goes through the options in --help, so that it covers any that are added later.
test "no option's value is dropped for a later one, however it's typed" with scenarios {
  once = "{every_option.join(" ")} --list"
  with_tool(() => {
    var tried = 0
    for line in run_command("--help").stdout.lines().filter(line => line.starts_with("  -")) {
      [.., option, value_name] = line.trim().cut_text("  ").0.words().list() else continue
      if value_name.starts_with("-") or option is "--change" | "--off" { continue }
      again = every_option.first_where(typed => typed.cut(' ').0 == option) else panic("no sample")
      for arguments in ["{once} {again}", "{again.replace(" ", "=")} {once}"] {
        expect run_command(arguments) == refused("{option} was given twice")
      }

      tried += 1
    }

    expect tried == every_option.size
    expect run_command("{once} -o other") == refused("--out was given twice")
    expect read_file("tours") is none and read_file("other") is none

    // A flag has no value to lose.
    expect run_command("{once} --list") == CommandResult {}
  })
}

test "a night off with the wrong year gets a warning, and so does a range after the chart"
    with scenarios {
  with_tool(() => {
    expect_list(
      "{inari} --from 2026-12-31 --to 2027-01-01 --usual 21:00 --off 2026-12-31 --off 2026-01-01",
      [
        "2026-12-31,Thu,,,,off",
        "2027-01-01,Fri,2027-01-01T21:00+02:00,2027-01-02T00:00+02:00,180,",
      ],
      stderr: warning("--off 2026-01-01"),
    )
    expect_list(
      "{inari} {november_night} --step 30m --off 2026-11-29..2026-11-30",
      ["2026-11-28,Sat,2026-11-28T18:00+02:00,2026-11-28T20:00+02:00,120,"],
      stderr: warning("--off 2026-11-29..2026-11-30"),
    )
  })
}

test "a weekday, a range that reaches the chart and a change on its last morning get no warning"
    with scenarios {
  clock = "--zone +03:00 --change 2026-10-25T04:00=+02:00"
  terms = "--hours 02:00-04:00 --moonlight 100 --off Mon --off 2026-10-01..2026-10-23"
  with_tool(() => {
    expect_list("{place} {clock} --from 2026-10-23 --to 2026-10-24 {terms}", [
      "2026-10-23,Fri,,,,off",
      "2026-10-24,Sat,2026-10-25T02:00+03:00,2026-10-25T04:00+02:00,180,",
    ])
  })
}

type Ranges = List<(Days, Days)> where it.size <= 4

test "each dated --off either takes a charted night off or gets a warning" (
  last: LastNight,
  typed: Ranges,
) with scenarios {
  var arguments = "{inari} --from 2026-12-31 --to {date_after(last)}", expected = ""
  var is_off = List.filled(last + 1, false)
  for (one_end, other_end) in typed {
    (from, to) = (min(one_end, other_end), max(one_end, other_end))
    option = "--off {date_after(from)}" + if from == to { "" } else { "..{date_after(to)}" }
    arguments += " {option}"
    included = List.filled_by(last + 1, night => night).filter(night => from <= night <= to)
    for night in included { is_off[night] = true }
    if included.is_empty() { expected += warning(option) }
  }

  with_tool(() => {
    listed = run_command("{arguments} --list")
    expect listed.stderr == expected
    expect listed.exit_code == 0
    expect listed.stdout.lines()[1..].map(line => line.ends_with(",off")) == is_off
  })
}

test "the heading says how many tours have the usual start" with scenarios {
  week = "--from 2026-10-18 --to 2026-10-24 --step 30m --usual 21:00"
  with_tool(() => {
    expect run_command("{inari} {week} -o missed.svg") == CommandResult {}
    chart = read_file("missed.svg") else panic("not saved")
    expect chart.contains("a tour fits on 4 of 7 nights · usual start 21:00 on 3 of 4 tours<")
  })
}
