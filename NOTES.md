# Notes

## Open questions about the spec
- **Does warmth count before a cold quota is met?** The spec totals everything "from its sowing date", so it does. The milestone still waits for the cold.
- **Are milestones stages in order?** Taken as yes: one is never reached before those listed above it.
- **Is a temperature exactly at the chill threshold cold?** Taken as no: it has to be below.
- **Does a gap in the light readings put a warmth milestone in doubt?** Taken as no: a date is only marked for a gap in the readings that it depends on.
- **Do several sensors make one line?** Taken as no: each has its own, and a planting follows one for temperature and one for light.

## Rules that must always hold
1. The same temperatures give me exactly the same totals, in Celsius or in Fahrenheit.
2. When the line between two readings crosses my threshold, just the part past the exact crossing counts.
3. A gap longer than my limit adds nothing.
4. A milestone date that comes after such a gap is always marked as uncertain.
5. Nothing from before I sowed counts toward a planting, and no time counts twice.
6. A milestone is dated on the day when the last of its quotas was met, never earlier or later.
7. A reading that can't be understood is refused with its line number, and never guessed at or skipped.
