#!/bin/sh
# Converts large families of trays, each in a second or two. Work that grew with the square of their
# size would take minutes, and be stopped.
set -eu
n=400000

# Writes sheet S, whose trays 1 to n each have a seed of their own. $1 is the tray that tray i was
# divided from, and $2 says whether it was counted itself, or gave that seed to one more part.
write_family() {
  rm -rf in out
  mkdir in
  printf '%s,%s\nS,,,2026-03-01,,,,,\n' sheet,lot,analyst,sown_on,retest_of \
    healthy_percent,abnormal_percent,dead_percent,ungerminated_percent > in/sheets.csv
  awk -v n=$n 'BEGIN {
    t = "in/trays.csv"; c = "in/counts.csv"
    print "sheet,tray,seeds,ungerminated,divided_from" > t
    print "sheet,tray,date,healthy,abnormal,dead" > c

    for (i = n; i >= 1; i--) {
      parent = i > 1 ? '"$1"' : ""
      seeds[parent] += ++seeds[i]
      print "S," i "," seeds[i] ",," parent > t
      if ('"$2"') {
        print "S," i ",day 4,1,," > c
      } else {
        print "S," i "a,1,," i > t
        print "S," i "a,day 4,1,," > c
      }
    }
  }'
}

# A fan, a balanced tree, a chain, and two chains side by side.
for parent in 1 'int(i / 2)' 'i - 1' '(i > 2 ? i - 2 : 1)'; do
  for is_counted in 1 0; do
    echo "tray i comes from $parent, and is_counted is $is_counted"
    write_family "$parent" $is_counted
    (ulimit -t 30; "$PROGRAM" in out)
    grep -qx "S,1,2026-03-05,$n,0,0" out/observations.csv
  done
done
