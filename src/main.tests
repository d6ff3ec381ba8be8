// The tests in command/ run the real main on a simulated machine, with these helpers.
import time
import server/scenarios { CommandResult, read_file, run_command, write_file }
import ./samples { day }

pub fn with_tool(scene: fn()) { scenarios.run(main, autostart: false, scene) }

pub const place = "--lat 68.91 --lon 27.03"
pub const inari = "{place} --zone Europe/Helsinki"
pub const lord_howe = "--lat -31.55 --lon 159.08 --zone Australia/Lord_Howe"
pub const new_moon = "--from 2026-12-08 --to 2026-12-08"
pub const november_night = "--from 2026-11-28 --to 2026-11-28"

pub fn refused(message: Str) -> CommandResult {
  CommandResult { exit_code: 2, stderr: "dark-hours: {message} (see --help)\n" }
}

pub fn warning(typed: Str) -> Text {
  "dark-hours: warning: {typed} is outside the charted nights\n"
}

// The mistake is refused whether a chart or a list would be printed, saved, or saved over a file.
pub fn expect_refusal(arguments: Str, message: Str) {
  write_file("old.svg", "last year's")
  for out in ["", "-o never.svg", "-o old.svg", "--list", "--list -o old.svg"] {
    expect run_command("{arguments} {out}") == refused(message)
  }

  expect read_file("never.svg") is none and read_file("old.svg") == "last year's"
}

// The list has these lines, whether it's printed or saved.
pub fn expect_list(arguments: Str, lines: [Str], stderr: Str = "") {
  csv = "night,day,start,end,minutes,reason\n{lines.join("\n")}\n"
  expect run_command("{arguments} --list") == CommandResult { stdout: csv, stderr }
  expect run_command("{arguments} --list --title Inari -o tours.csv") == CommandResult { stderr }
  expect read_file("tours.csv") == csv
}

// These count days from New Year's Eve, which is the first charted night.
pub type Days = Int where -4 <= it <= 6
pub type LastNight = Int where 0 <= it <= 2

pub fn date_after(days: Int) -> time.Date {
  day("2026-12-31").plus_days(days) else panic("no such date")
}
