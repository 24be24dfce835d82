# The calendar that the scripts share. It has no #! line, so it isn't run as a test.

# Prints each date of a year that isn't a leap year, as in "2026-03-01".
dates_of() {
  awk -v year="$1" 'BEGIN {
    split("31 28 31 30 31 30 31 31 30 31 30 31", days_in)
    for (month = 1; month <= 12; month++)
      for (day = 1; day <= days_in[month]; day++)
        printf "%d-%02d-%02d\n", year, month, day
  }'
}

# Prints each minute of such a year, as in "2026-03-01 14:30".
minutes_of() {
  dates_of "$1" | awk '{
    for (minute = 0; minute < 1440; minute++) printf "%s %02d:%02d\n", $0, minute / 60, minute % 60
  }'
}
