# Notes

## Open questions
- **What makes a window the best?** The spec doesn't say. Here it's the longest one, up to the length of a full tour. Among those it's the darkest, and among equals the earliest. So a long tour under a thin moon beats a short one under none.
- **Does the required darkness include the moon?** Here it does. The sun and the moonlight each have a limit, and `--moonlight 100` lifts the moon's.

## Rules that must always hold
1. Every night from my first date to my last has exactly one column, in order, even when the sun never rises or never sets.
2. No part of a suggested window is brighter than I asked for, from twilight or from the moon.
3. No part of a suggested window is outside my working hours, as my clock shows them, even on a night when it changes.
4. A night is left unmarked if it has no such window, and only then.
5. The marked window is the best of its night.
6. The shading and the marks are at the times when they really happen.
