import ./readback { attribute, number, y_at }
import ./samples { inari }

fn labels(drawn: Html, class: Str) -> List<Text> {
  drawn.text()
    .lines()
    .filter(line => line.starts_with("<text class=\"{class}"))
    .map(line => "{(line.cut('>').1 else panic("no text")).cut('<').0}")
}

test "the hours run from noon down to noon" {
  drawn = hours(Layout(100))
  expect labels(drawn, "end").size == 25
  expect labels(drawn, "end major") == ["12:00", "18:00", "00:00", "06:00", "12:00"]
  expect drawn.text().contains(`<text class="end major" x="62" y="500">00:00</text>`)
}

test "the working hours have a line at each end, unless they fill the day" {
  expect working_hours(Layout(100), samples.hours("18:00-02:00")).text().lines()
    == [`<path class="working" d="M72,316H1172"/>`, `<path class="working" d="M72,556H1172"/>`]
  expect working_hours(Layout(100), samples.hours("12:00-12:00")).text() == ""
}

test "wide columns are all numbered, and narrow ones every few days" {
  nights = season.plan(inari("2026-12-30", "2027-01-05"))
  wide = dates(Layout(7), nights)
  expect labels(wide, "month").join(",") == "December 2026,December 2026,January 2027,January 2027"
  expect labels(wide, "date").join(" ") == "30 30 31 31 1 1 2 2 3 3 4 4 5 5"

  narrow = dates(Layout { nights: 7, column_width: 4 }, nights)
  expect labels(narrow, "month") == ["Jan 2027", "Jan 2027"]
  expect labels(narrow, "date") == ["1", "1", "5", "5"]
}

test "working hours that end at noon are ruled off at the bottom" {
  expect working_hours(Layout(100), samples.hours("04:00-12:00")).text().lines()
    == [`<path class="working" d="M72,616H1172"/>`, `<path class="working" d="M72,856H1172"/>`]
}

test "each hour is named on both sides, level with its line" {
  drawn = hours(Layout(100)).into_text()
  for hour in 0..=24 {
    (y, name) = (y_at(60 * hour), "{((12 + hour) % 24).zero_pad(2)}:00")
    expect drawn.contains("d=\"M72,{y}H1172\"")
    expect [62, 1182].all(x => drawn.contains("x=\"{x}\" y=\"{y + 4.0}\">{name}<"))
  }
}

test "a month's name begins at its first column" {
  nights = season.plan(inari("2026-12-30", "2027-01-05"))
  drawn = dates(Layout { nights: 7, column_width: 20 }, nights)
  months = drawn.text().lines().filter(line => attribute(line, "class") == "month")
  expect labels(drawn, "month") == ["Dec", "Dec", "January 2027", "January 2027"]
  expect months.map(line => number(line, "x")) == [72.0, 72.0, 112.0, 112.0]
}
