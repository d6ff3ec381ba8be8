#!/bin/sh
# Runs the built program, $PROGRAM, and reads its charts with a real XML parser.
set -eu

# check FILE FIRST LAST MARKED: the chart has a column for each date, and marks "some" or "none".
check() {
  python3 - "$@" <<'END'
import sys
from datetime import date, timedelta
from xml.etree import ElementTree

path, first, last, marked = sys.argv[1:]
first, last = date.fromisoformat(first), date.fromisoformat(last)
page = ElementTree.parse(path).getroot()
nights = page.findall(".//*[@class='night']")
dates = [night[0].text[4:14] for night in nights]
assert dates == [str(first + timedelta(n)) for n in range((last - first).days + 1)], dates
marks = [night.find("*[@class='window']") is not None for night in nights]
assert marks == ["no tour" not in night[0].text for night in nights]
assert any(marks) == (marked == "some")

# However narrow the columns are, they're side by side on the page, and their marks can be seen.
def span(box):
    return float(box.get("x")), float(box.get("x")) + float(box.get("width"))

columns = [span(night.find("*[@class='column']")) for night in nights]
assert all(a[1] == b[0] for a, b in zip(columns, columns[1:]))
assert 0 <= columns[0][0] and columns[-1][1] <= float(page.get("viewBox").split()[2])
for night, (left, right) in zip(nights, columns):
    for start, end in map(span, night.findall("*[@class='window']")):
        assert left < start and start + 2 <= end < right
END
}

inari="--lat 68.91 --lon 27.03 --zone Europe/Helsinki"

"$PROGRAM" $inari --from 2026-08-20 --to 2027-04-20 --title 'Åke & <Sons>' -o winter.svg
check winter.svg 2026-08-20 2027-04-20 some
grep -qF '>Åke &amp; &lt;Sons&gt;<' winter.svg

for heading in "21:00 on 118" "09:00 on 0"; do
  "$PROGRAM" $inari --from 2026-08-20 --to 2027-04-20 --step 30m --usual "${heading%% *}" > usual.svg
  grep -qF " · usual start $heading of 168 tours<" usual.svg
done

"$PROGRAM" $inari --from 2027-05-01 --to 2027-07-31 > summer.svg
check summer.svg 2027-05-01 2027-07-31 none

"$PROGRAM" --lat 90 --lon 0 --zone UTC --from 2026-01-01 --to 2030-12-31 > pole.svg
check pole.svg 2026-01-01 2030-12-31 some

# The longest chart has 3,660 nights.
"$PROGRAM" $inari --from 2026-09-01 --to 2036-09-07 > longest.svg
check longest.svg 2026-09-01 2036-09-07 some

# So has the longest list, whose tours are round, as long as it says, and never on a night off.
"$PROGRAM" $inari --from 2026-09-01 --to 2036-09-07 --step 30m --off Mon --list > longest.csv
python3 - <<'END'
import csv
from datetime import date, datetime, timedelta

rows = list(csv.DictReader(open("longest.csv")))
assert len(rows) == 3660 and any(row["start"] for row in rows)
for position, row in enumerate(rows):
    night = date(2026, 9, 1) + timedelta(position)
    assert (row["night"], row["day"]) == (str(night), night.strftime("%a")), row
    assert (row["reason"] == "off") == (row["day"] == "Mon"), row
    if row["reason"]:
        assert row["start"] == row["end"] == row["minutes"] == "", row
    else:
        start, end = datetime.fromisoformat(row["start"]), datetime.fromisoformat(row["end"])
        assert start.minute % 30 == end.minute % 30 == 0, row
        assert end - start == timedelta(minutes=int(row["minutes"])), row
        assert (start - timedelta(hours=12)).date() == night, row
END

# A usual start moves some of those tours, and changes nothing else.
"$PROGRAM" $inari --from 2026-09-01 --to 2036-09-07 --step 30m --off Mon --usual 21:00 --list \
  > usual.csv
python3 - <<'END'
import csv
from datetime import datetime, timedelta

found, usual = (list(csv.DictReader(open(path))) for path in ["longest.csv", "usual.csv"])
moved = [(before, row) for before, row in zip(found, usual) if row != before]
assert len(usual) == 3660 and moved
for before, row in moved:
    assert row == {**before, "start": row["start"], "end": row["end"]}, row
    assert row["start"].startswith(row["night"] + "T21:00"), row
    start, end = datetime.fromisoformat(row["start"]), datetime.fromisoformat(row["end"])
    assert end - start == timedelta(minutes=int(row["minutes"])), row
END

code=0
"$PROGRAM" $inari --from 2027-01-02 --to 2027-01-01 -o never.svg 2> error || code=$?
test "$code" = 2
test ! -e never.svg
grep -q -- '--to is before --from' error
