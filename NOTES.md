# Notes

## Open questions
- Should a `--change` that falls after the year 9999 in UTC be refused? `--zone -03:00 --change 9999-12-31T23:00=-04:00` is accepted and doesn't move the clock, against rule 7, since the time zone library stops at that year. Refusing it would add a limit, and applying it would change that night's list.

## Rules that must always hold
1. Every night from my first date to my last has exactly one column, or one line of the list, in order, even when the sun never rises or never sets. A run of more than 3660 nights is refused before any is worked out, and never cut short.
2. No part of a suggested window is brighter than I asked for, from twilight or from the moon.
3. No part of a suggested window is outside my working hours, as my clock shows them, even on a night when it changes.
4. A night is left unmarked if it's a night off or has no such window on my step, and only then.
5. Every tour starts and ends on my step. Unless it has moved to my usual time, it's the best of its night that does: the longest, up to a full tour, then the darkest, then the earliest.
6. The shading and the marks are at the times when they really happen. A mark shows every minute of its tour, on the right pass of the clock, and no other.
7. Every clock change that I type either moves the clock or is refused.
8. The list and the chart agree on every night's tour or reason, and the reason is true.
9. A night off never has a tour, and changes no other night's.
10. `--usual` never changes which nights have a tour, how long a tour really is, or why a night has none.
11. A tour moves to the first time that night's clock shows my usual time, if it then keeps rules 2, 3 and 5 and doesn't cross noon. Otherwise, or if the clock skips that time, it stays where it was.
12. No value that I type is dropped in silence for a later one.

## Other rules
- A night has the date of its evening, and begins when the clock first reaches noon.
- A window starts and ends on a whole minute, and never crosses noon, even if the working hours do.
- Working hours that start and end at the same time are the whole day.
- The sun and moon count as 0.05° higher than calculated, so a window keeps just clear of its limits, and a night that would only fit a tour without that margin is unmarked.
- The sun and the moonlight each have a limit, and `--moonlight 100` lifts the moon's.
- "Darkest" adds up moonlight and twilight over the window. Twilight equals a full moon with the sun 10° down, and halves with each degree lower. Each degree of the sun's height also adds 1/50,000 of a full moon, so where both are negligible, the lowest sun wins.
- A tour's length is real time. A mark leaves out an hour that the clock skips.
- An hour that the clock repeats is working time on both passes, if it's within the working hours. Its shading shows the first pass.
- If a clock is set back across noon, the repeated minutes before that noon get no tour on their second pass. Their first pass is in the night before, where a tour has the left half of its mark.
- If a clock is set forward across noon, each of the two nights shows its own part of the jump.
- A date that a zone skips still has its column.
- Changes by hand are made in the order of their times, however they're typed. They overlap if one skips, repeats or lands on another's time.
- A change to the offset that the clock already has by then is refused, even outside the charted dates, and `-00:00` is the same as `+00:00`. The message names the earliest such change. An overlap, or a change with a named zone, is reported first.
- Warnings come once the chart or the list has been written, so a run that can't write it gets none. Those for `--change` come first, and then those for `--off`, each in the order typed.
- A change at `24:00` goes by the date that's typed, for its warning, and not by the next one.
- The middle of a column is exactly its night, and the bands blend into the next night toward its edges.
- Moonlight isn't shaded over daylight or civil twilight.
- If `--longest` is under an hour, `--shortest` defaults to the same length.
- A tour that ends just as the clock changes ends at the old clock's time, and one that starts then starts at the new clock's. Those are the times that have to be on the step.
- The working hours only hold a tour in one unbroken stretch of real time. If noon or a clock change cuts them into parts that are each too short, the reason is `hours`.
- A `--step` that isn't a length at all, such as `30`, gets the same refusal as one that doesn't divide an hour.
- If the clock shows the usual time twice and a tour only fits at the second, it stays where it was.
- `--usual 24:00` is midnight, and is shown as `00:00`. `--usual 12:00` is the noon that begins the night.
- In the heading, a total of 1,000 or more has a comma, as in `on 1655 of 3,660 nights`. The same goes for tours.
- `--list` has no value, so it may be given twice. The refusal of a second `-o` names `--out`.
- A range of nights off may start and end on the same date, which its warning then gives once.
- In the list, the morning after 9999-12-31 is `10000-01-01`.
- A title is one line, and is cut off at the edge of the page.
- The odd seconds in old local mean times are dropped.
