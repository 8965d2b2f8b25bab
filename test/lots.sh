#!/bin/sh
# Links large families of retests whose lots disagree, each in a few seconds. Work that grew with the
# square of their size would take minutes, and be stopped.
set -eu
n=200000

# Sheet 1 has a blank lot. $1 is the sheet that sheet i repeats, $2 is its lot, and $3 is how many
# sheets are rejected.
link_family() {
  echo "sheet i repeats $1, and its lot is $2"
  rm -rf in out
  mkdir in
  awk -v n=$n 'BEGIN {
    s = "in/sheets.csv"; t = "in/trays.csv"; c = "in/counts.csv"
    print "sheet,lot,analyst,sown_on,retest_of,healthy_percent,abnormal_percent,dead_percent," \
      "ungerminated_percent" > s
    print "sheet,tray,seeds,ungerminated,divided_from" > t
    print "sheet,tray,date,healthy,abnormal,dead" > c

    for (i = n; i >= 1; i--) {
      print i "," (i > 1 ? '"$2"' : "") ",,2026-03-01," (i > 1 ? '"$1"' : "") ",,,," > s
      print i ",1,100,," > t
      print i ",1,day 7,90,4,6" > c
    }
  }'

  code=0
  summary=$(ulimit -t 60; "$PROGRAM" in out) || code=$?
  test $code = 1
  test "$summary" = "200,000 sheets: $((n - $3)) converted, 0 ambiguous, $3 rejected"
}

# A fan with a lot for each retest, and two chains that have lots only at their tops, or their ends.
link_family 1 i $((n - 1))
link_family '(i > 2 ? i - 2 : 1)' '(i <= 3 ? i : "")' $((n - 1))
link_family '(i > 2 ? i - 2 : 1)' '(i >= n - 1 ? i : "")' 2
