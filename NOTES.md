# Notes

## Rules that must always hold
1. The same temperatures give me exactly the same totals, in Celsius or in Fahrenheit.
2. Totals stay exact. When the line between two readings crosses my threshold, just the part past the exact crossing counts.
3. A gap longer than my limit adds nothing, even if it's a night. A later milestone date that depends on those readings is always marked as uncertain, unless the gap lies wholly outside the planting's stays. No other date is marked.
4. A planting's totals are exactly the sum of its stays. Nothing from before I sowed counts, and each moment since counts once, from the sensors where the planting then stood.
5. A milestone is dated on the day when the last of its quotas was met, never earlier or later.
6. An estimate is never dated before a milestone above it, or before a quota that it needs was met.
7. A reading that can't be understood is refused with its line number, and never guessed at or skipped.
8. A meter that's silent through its nights (as README.md defines them) gives the same light a day, and the same estimated date, as one that logs zero all through them, if the readings on either side are zero.
9. A move that keeps both sensors changes no figure, date or mark.
10. A planned move changes no total, and no milestone that's reached.
11. An error value is never used as a temperature: the report is the same whichever of the listed values my probe wrote.
12. A second copy of a file never counts a reading twice, even if one copy spells out offsets that the file alone is read with: I get the same report, or a refusal.

## Other rules

### The plan
- A sowing with no time starts when its day does. A sowing or a move at a time that the clocks showed twice means the first. One that they skipped is read as if they hadn't changed yet.
- In a sowing or a move, `-00:00` is a minus offset. A range that happens to end in the zone's own offset, as `18:00-00:00` does in UTC, is read as its first time.
- A move's time ends at its first ` to `, and its sensor's name at the first comma that's followed by `light `. Both words ignore case, and any other comma is part of a name.
- A move to the sensor that a planting is already at still takes that sensor's light, if it has any and the move names no meter.
- A plan that names a sensor with no readings, or leaves a choice of sensors open, is refused.
- A milestone that asks for less of something than an earlier one is refused, since its quota was probably meant to count from that one.

### Numbers
- Temperatures are kept to 0.00001 °F, which holds four decimals of Celsius exactly, light to 0.01 lux and times to the millisecond. Finer digits of a reading are rounded after conversion, so both scales round alike, as rule 1 needs.
- So that the exact arithmetic can't overflow, temperatures run from absolute zero to 1000 °C, light from 0 to 2000 klux, and the gap limit up to 365 days. A number may have 24 decimals, and be up to a trillion.
- Totals are printed to the nearest tenth. What's left of a quota is rounded up.

### The logs
- Sensor names ignore case. Rows that name none come from the sensor `unnamed`.
- A reading with a date and no time is at midnight, and one at a local time that the clocks skipped is refused. A row with no temperature and no light is ignored, whatever its time says.
- Readings and error values are compared once both are rounded as above. A value may be listed twice, but has to be a possible temperature. So `-999C` can't be listed, and a row that has it is still refused.
- An error is counted even if its sensor has a good reading for the same time, or if it's later than the report's end. Logs with nothing but errors are refused, as having no readings.
- In the repeated hour, a time with no offset means the first of the two that's after the sensor's previous row. It's refused if neither is, or if the sensor's next row is earlier. Rule 7 doesn't count this, or README.md's limits on it, as a guess.
  - Rows with offsets and rows with errors keep their places in that order. A row of light may share its time with the row of temperature before it, or the other way round.
  - If it's the sensor's first row in its file, it carries on from an earlier file whose rows stopped in that hour, unless that one's last row has a quantity that this file lacks, or this row repeats a reading. Any error repeats any other, and none repeats a good reading.
  - A first row that doesn't carry on is before the clocks went back. That's refused if another file has the sensor's rows in that hour, unless this file's own times go back. Rows with offsets that are just out of order don't count as going back.
  - A file that would carry on is refused if another has the same rows in that hour and puts them at other times, or if the one that it follows is given twice before it, with other rows of that hour between. The second copy of rule 12 is the one that's named later, so the first still has to be named in its right place.

### Totals and dates
- A temperature exactly at the chill threshold isn't cold.
- A quota that's met on the stroke of midnight belongs to the day that just ended.
- A gap is judged by its whole length, even if the sowing or a milestone falls inside it.
- The wait after a sensor's last reading stops at the report's end, if its stay runs on past that. Where it meets the wait for another's first reading at a move, each is only a gap if it's longer than the limit by itself.
- A period that lies wholly in nights has no mean, which is the exception to rule 8. Readings of zero do count as measured, and give a mean of 0.
- A total's brackets are left out if it's "not measured", or if its only stay so far is with the sensor `unnamed`.
- A date after the year 9999 is printed as 9999-12-31.

### Estimates
- A sensor's pace is its mean over its last `recent days` × 24 hours, whether or not the planting was there. So a night outside the planting's stays counts toward it too.
- A quota runs on from the present sensor's last reading, or from the report's end if that sensor has fallen into a gap, or from the stay's start if that's later. So an estimate may be dated before the report's end when its sensor lags another, by no more than the gap limit.
- Until a planting is sown, its present sensors are those of its first place.
- A quota comes to every stay that begins while it's unmet, even one that's over a year away. If it would be met on the stroke of a planned move, it doesn't come to the next stay.
- An estimate's 365 days count from when the quota runs on, and include any waiting.
