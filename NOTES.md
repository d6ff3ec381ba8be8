# Notes

## Rules that must always hold
1. Every night from my first date to my last has exactly one column, or one line of the list, in order, even when the sun never rises or never sets. A run of more than 3660 nights is refused before any is worked out, and never cut short.
2. A tour lasts from my shortest length to my longest, starts and ends on my step, and doesn't cross noon, even if my working hours do. No part of it is brighter than I asked for, from twilight or from the moon, or outside my working hours as my clock shows them, even on a night when it changes.
3. A night has no tour if it's a night off or no window keeps rule 2, and only then. A night off changes no other night's tour.
4. A tour is its night's best window: the longest, up to a full tour, then the darkest, then the earliest. `--usual` moves it to the first time that night's clock shows my usual time, if it keeps rule 2 there. Otherwise, or if the clock skips that time, it stays where it was. So `--usual` never changes which nights have a tour, how long a tour really is, or why a night has none.
5. The shading and the marks are at the times when they really happen. A mark shows every minute of its tour, on the right pass of the clock, and no other.
6. The list and the chart agree on every night's tour or reason, and the reason is true.
7. Every clock change that I type either moves the clock or is refused. The one limit is that a change that falls after the year 9999 in UTC is accepted and doesn't move the clock.
8. No value that I type is dropped in silence for a later one.

## Other rules
Tours:
- "Darkest" adds up moonlight and twilight over the window. Twilight equals a full moon with the sun 10° down, and halves with each degree lower. Each degree of the sun's height also adds 1/50,000 of a full moon, so where both are negligible, the lowest sun wins.
- The working hours only hold a tour in one unbroken stretch of real time. If noon or a clock change cuts them into parts that are each too short, the reason is `hours`.

Clocks:
- An hour that the clock repeats is working time on both passes, if it's within the working hours. Its shading shows the first pass. A mark leaves out an hour that the clock skips.
- If a clock is set back across noon, the repeated minutes before that noon get no tour on their second pass. Their first pass is in the night before, where a tour has the left half of its mark.
- If a clock is set forward across noon, each of the two nights shows its own part of the jump. So a date that a zone skips still has its column.
- Changes by hand are made in the order of their times, however they're typed. They overlap if one skips, repeats or lands on another's time.
- A change that changes nothing is refused even outside the charted dates, and `-00:00` is the same as `+00:00`. The message names the earliest such change. An overlap, or a change with a named zone, is reported first.
- The odd seconds in old local mean times are dropped.

Options:
- Working hours that start and end at the same time are the whole day.
- `--moonlight 100` lifts the moon's limit.
- If `--longest` is under an hour, `--shortest` defaults to the same length.
- A `--step` that isn't a length at all, such as `30`, gets the same refusal as one that doesn't divide an hour.
- `--usual 24:00` is midnight, and is shown as `00:00`. `--usual 12:00` is the noon that begins the night.
- `--list` may be given twice. The refusal of a second `-o` names `--out`.

Warnings:
- Warnings come once the chart or the list has been written, so a run that can't write it gets none. Those for `--change` come first, and then those for `--off`, each in the order typed.
- A change at `24:00` goes by the date that's typed, for its warning, and not by the next one.
- A range of nights off may start and end on the same date, which its warning then gives once.

The chart and the list:
- The middle of a column is exactly its night, and the bands blend into the next night toward its edges.
- Moonlight isn't shaded over daylight or civil twilight.
- In the heading, a total of 1,000 nights or tours or more has a comma, as in `on 1655 of 3,660 nights`.
- A title is one line, and is cut off at the edge of the page.
- In the list, the morning after 9999-12-31 is `10000-01-01`.
