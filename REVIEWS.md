# Reviews

## 2027-01-08, at c0418a6
**No bug found.**

### What I tried
- The 24 given cases, and about 120 odd option values, titles and dates, from the year 0 to 9999.
- 3,000 nights at random places and terms, against a sky and a clock that I wrote separately. Most runs had a clock change: in named zones such as Nuuk, Troll, Lord Howe and Apia, or by hand, of 7 minutes to 2 hours, at noon too. I checked each tour's darkness, hours, length and move to `--usual`, and that the list, tooltip, mark and shading agree.
- 100 runs without `--usual`, as chart and as list, against the program from before that option. Only the sign of a night off differs.
- `-o` through a link, to a folder and past a limit on file size, which leaves the old file whole, and printing to a full disk.
- The longest chart, which takes about 5 s, and three charts in a browser, where the sign of a night off is quiet and still clear.

### For the owner to decide
None of these breaks a rule, but each could mislead a guide. All are at `--lat 68.91 --lon 27.03`, and the last three have `--zone Europe/Helsinki`.

1. **Should a `--change` far outside the charted dates get a warning?** A mistyped year passes in silence. `--zone +03:00 --change 2027-10-25T04:00=+02:00 --from 2026-11-28 --to 2026-11-28`, where 2026 was meant, gives a tour from 18:00 to 21:00. On the real clock, the moon is too bright from 20:21.
2. **Should the chart say how many tours missed the usual start?** From 2026-08-20 to 2027-04-20 with `--step 30m --usual 21:00`, the heading says `a tour fits on 168 of 244 nights · usual start 21:00`, though 50 of those start at other times. `--usual 09:00`, typed for nine in the evening, moves no tour, and the heading still says `usual start 09:00`. README.md warns that tours may stay, but the output doesn't.
3. **Should a tour that can't start at the usual time move nearer to it?** This is the open question in NOTES.md. Of those 50 tours, 20 could. On 2026-09-22 and from 2027-03-25 to 27, the tour stays at 23:00, which the ticket calls late for families, though the same tour fits at 21:30.
4. **Should a second `--hours` be refused?** The last one wins in silence. A guide with a split shift who types `--hours 18:00-20:00 --hours 22:00-02:00` loses the early one, and with it the tour on 2026-11-28.

## 2027-01-08, at 081b587
**No bug found.** This review looked where the one above didn't.

### What I tried
- 598 named zones through the winters of 2026-27 and 2040-41, against Python's offsets. 585 agree. The other 13 are in Canada, Morocco, Western Sahara and Cuba. The built-in tz database is 2026f and Python's was 2025b, so I take those for newer laws, but couldn't confirm it.
- Ten years of the moon's phase signs in three zones, against Meeus's phase times. Of 1,488, one is a night late, for a quarter that falls two minutes before noon.
- 200 random runs of up to 276 nights, each made in ways that have to agree: a named zone and its changes by hand, a season whole and in two parts, and with and without overlapping nights off. I also checked their headings' counts, and their date and month labels.
- `-o` to a named pipe, to `/dev/stdout`, through a dangling or looping link, over a private file, and from eight runs at once.
- About 40 more odd options, and titles with control characters, markup, invalid UTF-8 or 100,000 letters. Every chart was valid XML.
- 3,660 nights with 12-hour and 24-hour tours, and with 1,830 `--off` dates. None took over 6 s.
- Four charts in a browser: a single night, a fortnight with a long line of terms, an Antarctic winter and the North Pole. Nothing is cut off.

### For the owner to decide
None of these breaks a rule, but each could mislead a guide. The four questions above are still open.

5. **Should a longitude that's hours away from the clock get a warning?** A forgotten minus sign passes in silence, and the list doesn't show the place. For Reykjavik, `--lat 64.15 --lon 21.94 --zone Atlantic/Reykjavik --from 2027-03-08 --to 2027-03-08 --usual 18:00 --list` gives a tour from 18:00 to 21:00. At the real `--lon -21.94`, the sun is up until 19:00, and it isn't dark enough until 20:51. Likewise `--zone Etc/GMT+2` is two hours *behind* UTC, as the tz database has it, so a guide who meant `+02:00` gets times that are four hours out.
6. **Should an `--off` date far outside the charted dates get a warning?** A winter spans two years, so the wrong one is easily typed. `--lat 68.91 --lon 27.03 --zone Europe/Helsinki --from 2026-12-31 --to 2027-01-01 --off 2026-12-31 --off 2026-01-01 --list` lists a tour at 22:45 on New Year's Day, which was meant to be off. A given case accepts such a date, so it can't simply be refused.
7. **Should a mark show which pass of a repeated hour it's on?** `--lat 68.91 --lon 27.03 --zone Europe/Helsinki --from 2028-10-28 --to 2028-10-28 --hours 20:00-06:00 --moonlight 0` has a tour from 03:43 summer time, once the moon has set, to 05:43 winter time. The two passes are drawn over each other, as one bar from 03:00 to 05:43. The tooltip and the list are right, but a guide with a printed chart would set out 43 minutes early, with the moon still up.
