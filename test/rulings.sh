#!/bin/sh
# Settles or writes off many sheets by as many rulings, each time in a few seconds. Work that grew with
# the square of their number would take minutes, and be stopped.
set -eu
n=200000

# Each sheet is sown on a day of its own. $1 is sheet i's analyst, and $2 is the sheet, analyst, from
# and to of its ruling.
settle_all() {
  echo "sheet i is by $1, and its ruling has $2"
  rm -rf in out
  mkdir in
  awk -v n=$n 'BEGIN {
    s = "in/sheets.csv"; t = "in/trays.csv"; c = "in/counts.csv"; r = "in/rulings.csv"
    print "sheet,lot,analyst,sown_on,retest_of,healthy_percent,abnormal_percent,dead_percent," \
      "ungerminated_percent" > s
    print "sheet,tray,seeds,ungerminated,divided_from" > t
    print "sheet,tray,date,healthy,abnormal,dead" > c
    print "ruling,sheet,analyst,from,to,wrote,leftovers" > r

    for (i = n; i >= 1; i--) {
      day = sprintf("%d-%02d-%02d", 2000 + int(i / 336), 1 + int(i / 28) % 12, 1 + i % 28)
      print i ",," '"$1"' "," day ",,,,," > s
      print i ",1,100,," > t
      print i ",1,day 4,30,,\n" i ",1,day 7,70,," > c
      print i "," '"$2"' ",running,ungerminated" > r
    }
  }'

  summary=$(ulimit -t 60; "$PROGRAM" in out)
  test "$summary" = "200,000 sheets: $n converted, 0 ambiguous, 0 rejected
200,000 rulings settled 200,000 sheets: 0 to look at"
  test "$(awk -F, '$1 == $2 && $3 == "settled"' out/ruled_sheets.csv | wc -l)" -eq $n
}

# A ruling for each sheet, for each analyst, and for each day of one analyst's, the latest first.
settle_all '"Ann"' 'i ",,,"'
settle_all i '"," i ",,"'
settle_all '"Ann"' '",Ann," day "," day'

echo "the same rulings write every sheet off"
rm -r out
sed 's/,running,ungerminated$/,unusable,/' in/rulings.csv > rulings.csv
mv rulings.csv in
summary=$(ulimit -t 60; "$PROGRAM" in out)
test "$summary" = "200,000 sheets: 0 converted, 0 ambiguous, 0 rejected, $n written off
200,000 rulings settled 0 sheets: 0 to look at"
test "$(awk -F, '$1 == $2 && $3 == "written_off"' out/ruled_sheets.csv | wc -l)" -eq $n
