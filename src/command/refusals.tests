// Mistakes in the options. Those in `--change`, `--off` and `--usual` are with their other tests.
import server/scenarios { CommandResult, read_file, run_command }
import ../main { expect_refusal, inari, new_moon, november_night, place, refused, with_tool }

// Returns the required options, less the one that a test is about to give a wrong value. With both,
// the run would be refused for giving that option twice, and its value wouldn't be looked at.
fn required_besides(option: Str) -> Text {
  required = "{inari} {new_moon}"
  pairs = required.words().list()
  pairs.chunks(2).filter(pair => pair[0] != option).map(pair => pair.join(" ")).join(" ")
}

test "a mistake in the options is named" with scenarios {
  (arguments, message) = each(
    ("--lat 90.1", "--lat: has to be from -90 to 90"),
    ("--lon -181", "--lon: has to be from -180 to 180"),
    ("--to 2026-12-07", "--to is before --from"),
    ("--hours 18-02", "--hours has to be like 18:00-02:00"),
    ("--sun-below -12", "--sun-below: has to be from 0 to 90"),
    ("--moonlight 101", "--moonlight: has to be from 0 to 100"),
    ("--longest 90s", "--longest: has to be whole minutes, like 90m or 2h30m"),
    ("--shortest 4h", "--shortest is longer than --longest"),
    ("--zone Lapland", "--zone has to be a name like Europe/Helsinki or an offset like +02:00"),
    ("--change 2026-10-25T04:00=+02:00", "--change needs a --zone that's an offset, like +03:00"),
  )
  with_tool(() => {
    expect run_command("{required_besides(arguments.cut(' ').0)} {arguments}") == refused(message)
  })
}

test "a --step that isn't whole minutes dividing an hour is refused" with scenarios {
  step = each("45m", "2h", "0m", "-30m", "90s", "30s", "30", "often", "99999999999999999999h")
  with_tool(() => {
    expect_refusal(
      "{inari} {new_moon} --step {step}",
      "--step has to be whole minutes that divide an hour, like 15m",
    )
  })
}

const too_many_nights = "--to is too long after --from: a chart has at most 3660 nights"

// test/run.sh draws the 3,660 nights that end a day sooner.
test "more than 3660 nights are refused" with scenarios {
  last = each("2036-09-08", "2062-04-20", "9027-04-20")
  with_tool(() => expect_refusal("{inari} --from 2026-09-01 --to {last}", too_many_nights))
}

// The zone is checked after the dates, so a wrong one shows that they passed, with nothing drawn.
test "the limit counts nights, whatever the year and its leap days" with scenarios {
  (first, last, one_more) = each(
    ("0000-01-01", "0010-01-07", "0010-01-08"),
    ("2095-03-01", "2105-03-08", "2105-03-09"),
    ("9989-12-23", "9999-12-30", "9999-12-31"),
  )
  with_tool(() => {
    expect run_command("{place} --zone Lapland --from {first} --to {last}").stderr
      .contains("--zone has to be")
    expect run_command("{inari} --from {first} --to {one_more}") == refused(too_many_nights)
  })
}

test "a second --hours or --out is refused, and so is the same --step again" with scenarios {
  (typed, option) = each(
    ("--hours 18:00-20:00 --hours 22:00-02:00", "--hours"),
    ("-o a.svg --out b.svg", "--out"),
    ("--step 30m --step 30m", "--step"),
  )
  with_tool(() => expect_refusal("{inari} {november_night} {typed}", "{option} was given twice"))
}

const every_option: [Str] = [
  "--lat 68.91",
  "--lon 27.03",
  "--from 2026-11-28",
  "--to 2026-11-28",
  "--zone +02:00",
  "--hours 18:00-20:00",
  "--sun-below 12",
  "--moonlight 10",
  "--longest 3h",
  "--shortest 1h",
  "--step 1m",
  "--usual 18:00",
  "--title Inari",
  "--out tours",
]

// This goes through the options in --help, so that it covers any that are added later.
test "no option's value is dropped for a later one, however it's typed" with scenarios {
  once = "{every_option.join(" ")} --list"
  with_tool(() => {
    var tried = 0
    for line in run_command("--help").stdout.lines().filter(line => line.starts_with("  -")) {
      [.., option, value_name] = line.trim().cut_text("  ").0.words().list() else continue
      if value_name.starts_with("-") or option is "--change" | "--off" { continue }
      again = every_option.first_where(typed => typed.cut(' ').0 == option) else panic("no sample")
      for arguments in ["{once} {again}", "{again.replace(" ", "=")} {once}"] {
        expect run_command(arguments) == refused("{option} was given twice")
      }

      tried += 1
    }

    expect tried == every_option.size
    expect run_command("{once} -o other") == refused("--out was given twice")
    expect read_file("tours") is none and read_file("other") is none

    // A flag has no value to lose.
    expect run_command("{once} --list") == CommandResult {}
  })
}
