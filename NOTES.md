# Notes

## Rules that must always hold
1. The same temperatures give me exactly the same totals, in Celsius or in Fahrenheit.
2. When the line between two readings crosses my threshold, just the part past the exact crossing counts.
3. A gap longer than my limit adds nothing.
4. A milestone date that comes after such a gap is always marked as uncertain.
5. Nothing from before I sowed counts toward a planting, and no time counts twice.
6. A milestone is dated on the day when the last of its quotas was met, never earlier or later.
7. A reading that can't be understood is refused with its line number, and never guessed at or skipped.
8. A meter that's silent through its nights (as README.md defines them) gives the same light a day, and the same estimated date, as one that logs zero all through them, if the readings on either side are zero.
9. A night adds nothing to any total, and a date that depends on light and comes after one is still marked as uncertain.
10. Each moment counts once, from the sensors where the planting then stood: its totals are exactly the sum of its stays, and a gap wholly outside them marks no date.
11. A move that keeps both sensors changes no figure, date or mark.
12. A planned move changes no total, and no milestone that's reached.
13. An error value is never used as a temperature: the report is the same whichever of the listed values my probe wrote.
14. A plan with no `error values` line has no errors, and isn't slowed by looking for them.
15. A second copy of a file never counts a reading twice, even if one copy spells out offsets that the file alone is read with: I get the same report, or a refusal.
16. An estimate is never dated before a milestone above it, or before a quota that it needs was met.
17. Totals stay exact, and what gets faster gives the same figures, dates and marks.

## Other rules
- Warmth counts from the sowing, even before a cold quota is met. The milestone still waits for the cold.
- Milestones are stages in order: one is never reached before those listed above it.
- A temperature exactly at the chill threshold isn't cold.
- A date is marked only for a gap in the readings that it depends on.
- Each sensor has its own line. At any time, a planting follows one for temperature and one for light.
- A move's time ends at its first ` to `, and its sensor's name at the first comma that's followed by `light `. Both words ignore case, and any other comma is part of a name.
- A move to the sensor that a planting is already at still takes that sensor's light, if it has any and the move names no meter.
- A total's brackets are left out if it's "not measured", or if its only stay so far is with the sensor `unnamed`.
- A sowing with no time starts when its day does. The report runs to the newest reading of any sensor, leaving out error values, and never looks at today's date.
- The wait from a stay's start to its sensor's first reading adds nothing, and nor does the one from its last to the stay's end, or to the report's if that's sooner. Each is a gap if it's longer than the limit by itself, even where two of them meet at a move.
- A gap is judged by its whole length, even if the sowing, a move or a milestone falls inside it.
- A quota that's met on the stroke of midnight belongs to the day that just ended.
- A milestone that asks for less of something than an earlier one is refused, since its quota was probably meant to count from that one.
- Temperatures are kept to 0.00001 °F, which holds four decimals of Celsius exactly, light to 0.01 lux and times to the millisecond. Finer digits of a reading are rounded after conversion, so both scales round alike.
- Totals are exact until they're printed, to the nearest tenth. What's left of a quota is rounded up.
- So that the exact arithmetic can't overflow, temperatures run from absolute zero to 1000 °C, light from 0 to 2000 klux, and the gap limit up to 365 days. A number may have 24 decimals, and be up to a trillion.
- A repeated reading counts once. Two that differ, for the same sensor and time, are refused, unless one is an error value.
- A reading is an error if it's the same temperature as a listed value, in either scale, once both are rounded as above. So `85C` also catches `185F`, as rule 1 needs. A value may be listed twice.
- An error value has to be a possible temperature, as `base` does. So `-999C` can't be listed, and a row that has it is still refused.
- An error is counted even if its sensor has a good reading for the same time, or if it's later than the report's end. Logs with nothing but errors are refused, as having no readings.
- Sensor names ignore case. Rows that name none come from the sensor `unnamed`. A plan that names a sensor with no readings, or leaves a choice of sensors open, is refused.
- A reading at a local time that the clocks skipped is refused. A time that they showed twice means the first of the two that's after the sensor's previous row in that file. It's refused if neither is, or if the sensor's next row there is earlier. A row of light may share its time with the row of temperature before it, or the other way round.
- If a sensor's rows in a file begin in that repeated hour, they carry on from an earlier file whose rows stopped in it, unless that one's last row has a quantity that this file lacks, or this file's first repeats a reading. Otherwise they begin before the clocks went back. That's refused if another file has the sensor's rows in that hour, unless this file's own times go back. All of this holds whether or not the other rows have offsets, but a first row that has one is settled by it. Rows with offsets that are just out of order don't count as going back.
- A file that would carry on is refused if another has the same rows in that hour and puts them at other times, or if the one that it follows is given twice before it, with other rows of that hour between.
- The second copy of rule 15 is the one that's named later. The first still has to be named in its right place, since the next file carries on from it.
- While the clocks go back, a row with no offset that repeats the last is an hour later. A log that never shows them going back is in the first of the two hours. Rule 7 doesn't count either as a guess.
- An error's row keeps its place in the order that settles a repeated hour, so there a good reading in the next row, with the same time, is an hour later. Between files, any error repeats any other, and none repeats a good reading.
- A reading with a date and no time is at midnight. A row with no temperature and no light is ignored, whatever its time says.
- A sowing or a move at a time that the clocks showed twice means the first. One that they skipped is read as if they hadn't changed yet.
- In a sowing or a move, `-00:00` is a minus offset. A range that happens to end in the zone's own offset, as `18:00-00:00` does in UTC, is read as its first time.
- A period that lies wholly in nights has no mean, which is the exception to rule 8. Readings of zero do count as measured, and give a mean of 0.
- A night outside a planting's stays counts toward a pace whose recent days reach it. Like any gap outside them, it marks no date.
- A sensor's pace is its mean over its last `recent days` × 24 hours, whether or not the planting was there. A quota runs on from the present sensor's last reading, or from the report's end if that sensor has fallen into a gap, or from the stay's start if that's later.
- Until a planting is sown, its present sensors are those of its first place.
- A quota that would be met on the stroke of a planned move doesn't come to the next stay.
- An estimate may be dated before the report's end when its sensor lags another, by no more than the gap limit.
- There's no estimated date if an unmet quota comes to a sensor with no recent readings, or has no recent progress in its last stay, or else would take over 365 days from when it runs on, waiting included. It comes to every stay that begins while it's unmet, even one that's over a year away.
- A date after the year 9999 is printed as 9999-12-31.
