// Printing and saving a chart, and the options that set its terms.
import time
import server/scenarios { CommandResult, read_file, run_command }
import ../main { inari, new_moon, with_tool }
import ../readback { tooltip_of }
import ../sky { Place, Sky }

test "the chart is printed, or saved" with scenarios {
  with_tool(() => {
    printed = run_command("{inari} {new_moon}")
    expect printed.exit_code == 0 and printed.stderr == ""
    expect printed.stdout.contains("Tue 2026-12-08: tour from 22:34 to 01:34 (3 h)")
    expect run_command("{inari} {new_moon} -o chart.svg") == CommandResult {}
    expect read_file("chart.svg") == printed.stdout
  })
}

test "a chart that can't be saved is reported" with scenarios {
  with_tool(() => {
    expect run_command("{inari} {new_moon} -o missing/chart.svg") == CommandResult {
      exit_code: 1,
      stderr: "dark-hours: \"missing/chart.svg\": no such file or folder\n",
    }
  })
}

test "a single night in the year 9999 has its column" with scenarios {
  with_tool(() => {
    expect run_command("{inari} --from 9999-12-31 --to 9999-12-31 -o far.svg") == CommandResult {}
    chart = read_file("far.svg") else panic("not saved")
    expect chart.count(`class="column"`) == 1 and chart.contains(">Fri 9999-12-31: ")
  })
}

test "a chart has round times and a night off" with scenarios {
  week = "--from 2026-11-01 --to 2026-11-04 --step 30m --longest 2h45m --off Mon"
  with_tool(() => {
    expect run_command("{inari} {week} -o week.svg") == CommandResult {}
    chart = read_file("week.svg") else panic("not saved")
    expect chart.count(`class="column"`) == 4
    expect chart.contains("a tour fits on 3 of 4 nights · 1 off<")
    expect chart.contains(">Sun 2026-11-01: tour from 18:30 to 21:00 (2 h 30 min)<")
    expect chart.contains(">Mon 2026-11-02: no tour (off)<")
  })
}

test "each option reaches the window" with scenarios {
  (arguments, outcome) = each(
    ("--hours 19:00-21:30", "tour from 19:00 to 21:30 (2 h 30 min)"),
    ("--hours 19:00-21:30 --shortest 2h31m", "no tour (hours)"),
    ("--hours 19:00-19:59", "no tour (hours)"),
    ("--hours 19:00-19:30 --longest 30m", "tour from 19:00 to 19:30 (30 min)"),
    ("--step 30m", "tour from 22:30 to 01:30 (3 h)"),
    ("--hours 19:05-20:55 --step 1h", "no tour (step)"),
    ("--sun-below 45", "no tour (twilight)"),
  )
  with_tool(() => {
    expect run_command("{inari} {new_moon} {arguments}").stdout.contains("12-08: {outcome}<")
  })
}

test "a skipped hour can leave the hours too short, and is told after the reason" with scenarios {
  with_tool(() => {
    chart = run_command("{inari} --from 2027-03-27 --to 2027-03-27 --hours 02:30-04:15").stdout
    expect chart.contains(">Sat 2027-03-27: no tour (hours); the clock goes from 03:00 to 04:00<")
  })
}

test "--moonlight is a percentage" with scenarios {
  with_tool(() => {
    full_moon = "{inari} --from 2026-12-23 --to 2026-12-23"
    expect run_command("{full_moon} --moonlight 20").stdout.contains("12-23: no tour (moon)<")
    expect run_command("{full_moon} --moonlight 100").stdout.contains("12-23: tour from")
  })
}

// Returns the sky over Inari at the start and the end of the winter tour that the command prints.
fn skies_of_tour(date: Str, arguments: Str) -> List<Sky> {
  chart = run_command("{inari} --from {date} --to {date} {arguments}").stdout
  times = tooltip_of(chart).cut_text("{date}: tour from ").1 else panic("no tour")
  [start, "to", end, ..] = times.words().list() else panic("no times")
  [start, end].map(shown => {
    moment = time.parse("{date}T{shown}:00+02:00") else panic("not a time")
    Place { latitude: 68.91, longitude: 27.03 }.sky_at(
      if shown < "12:00" { moment + 24h } else { moment }
    )
  })
}

// In these two, the slack is a minute's change and the margin.
test "under a rising moon, a tour runs until the moonlight that was typed" with scenarios {
  (option, limit) = each(("--moonlight 2.5", 0.025), ("", 0.1), ("--moonlight 20", 0.2))
  with_tool(() => {
    at_end = skies_of_tour("2026-12-27", "--hours 17:00-06:00 --longest 13h {option}")[1]
    expect limit - 0.005 < at_end.moonlight() <= limit
  })
}

test "at dusk, a tour starts once the sun is as low as was typed" with scenarios {
  (option, limit) = each(("--sun-below 6.5", -6.5), ("", -12.0), ("--sun-below 18", -18.0))
  with_tool(() => {
    at_start = skies_of_tour("2026-12-08", "--hours 12:00-20:00 --longest 8h {option}")[0]
    expect limit - 0.15 < at_start.sun_height <= limit
  })
}
