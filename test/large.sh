#!/bin/sh
# Converts a large archive: $SHEETS ordinary sheets, each a retest of the one before, one sheet
# whose tray is divided again and again, and one whose trays are counted on every day
# from the sowing to day 365.
set -eu
sheets=${SHEETS:-20000}

mkdir in
awk -v n="$sheets" 'BEGIN {
  s = "in/sheets.csv"; t = "in/trays.csv"; c = "in/counts.csv"
  print "sheet,lot,analyst,sown_on,retest_of,healthy_percent,abnormal_percent,dead_percent," \
    "ungerminated_percent" > s
  print "sheet,tray,seeds,ungerminated,divided_from" > t
  print "sheet,tray,date,healthy,abnormal,dead" > c

  for (i = 1; i <= n; i++) {
    print i ",L,analyst " i % 40 ",2026-03-01," (i > 1 ? i - 1 : "") ",90,4,6,0" > s
    for (tray = 1; tray <= 4; tray++) {
      print i "," tray ",100,," > t
      print i "," tray ",day 4,50,,1" > c
      print i "," tray ",day 7," (i % 2 ? "80,1,3" : "30,1,2") > c
      print i "," tray ",day 10," (i % 2 ? "90,4,6" : "10,3,3") > c
    }
  }

  print "deep,L,,2026-03-01,,100,,," > s
  print "long,L,,2026-03-01,,100,,," > s
  for (i = 1; i <= n; i++) {
    print "deep," i "," n - i + 1 ",," (i > 1 ? i - 1 : "") > t
    print "deep," i ",day " int(365 * i / n) ",1,," > c

    tray = int((i - 1) / 366); day = (i - 1) % 366
    print "long," tray ",day " day "," day + 1 ",," > c
    if (day == 365 || i == n) print "long," tray "," day + 1 ",0," > t
  }
}'

"$PROGRAM" in out
grep -qx "$sheets,L,analyst $((sheets % 40)),2026-03-01,$((sheets - 1)),1,converted,400,360,16,24,0" \
  out/tests.csv

# The observations come to every seed that was sown.
observed=$(awk -F, 'NR > 1 { sum += $4 + $5 + $6 } END { printf "%d", sum }' out/observations.csv)
test "$observed" = $((sheets * 402))
