# Reviews

## 2027-01-08, at c0418a6
**No bug found.**

### What I tried
- The 24 given cases, and about 120 odd option values, titles and dates, from the year 0 to 9999.
- 3,000 nights at random places and terms, against a sky and a clock that I wrote separately. Most runs had a clock change: in named zones such as Nuuk, Troll, Lord Howe and Apia, or by hand, of 7 minutes to 2 hours, at noon too. I checked each tour's darkness, hours, length and move to `--usual`, and that the list, tooltip, mark and shading agree.
- 100 runs without `--usual`, as chart and as list, against the program from before that option. Only the sign of a night off differs.
- `-o` through a link, to a folder and past a limit on file size, which leaves the old file whole, and printing to a full disk.
- The longest chart, which takes about 5 s, and three charts in a browser, where the sign of a night off is quiet and still clear.

### For the owner to decide
None of these breaks a rule, but each could mislead a guide. All are at `--lat 68.91 --lon 27.03`, and the last three have `--zone Europe/Helsinki`.

1. **Should a `--change` far outside the charted dates get a warning?** A mistyped year passes in silence. `--zone +03:00 --change 2027-10-25T04:00=+02:00 --from 2026-11-28 --to 2026-11-28`, where 2026 was meant, gives a tour from 18:00 to 21:00. On the real clock, the moon is too bright from 20:21.
2. **Should the chart say how many tours missed the usual start?** From 2026-08-20 to 2027-04-20 with `--step 30m --usual 21:00`, the heading says `a tour fits on 168 of 244 nights · usual start 21:00`, though 50 of those start at other times. `--usual 09:00`, typed for nine in the evening, moves no tour, and the heading still says `usual start 09:00`. README.md warns that tours may stay, but the output doesn't.
3. **Should a tour that can't start at the usual time move nearer to it?** This is the open question in NOTES.md. Of those 50 tours, 20 could. On 2026-09-22 and from 2027-03-25 to 27, the tour stays at 23:00, which the ticket calls late for families, though the same tour fits at 21:30.
4. **Should a second `--hours` be refused?** The last one wins in silence. A guide with a split shift who types `--hours 18:00-20:00 --hours 22:00-02:00` loses the early one, and with it the tour on 2026-11-28.
