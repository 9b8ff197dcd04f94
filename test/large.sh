#!/bin/sh
# Runs the built program, $PROGRAM, on large inputs. It runs in an empty folder.
set -eu

# Checks that the picture on standard input has this width and height, and that many pixels.
expect_size() {
  read -r magic
  read -r size
  read -r depth
  test "$magic $size $depth" = "P6 $1 $2 255"
  test "$(wc -c)" -eq $((3 * $1 * $2))
}

# A million passes by 50 missions at 200 stations, some of which cross the ends of the day.
awk 'BEGIN {
  print "station,mission,kind,start,end"
  for (i = 0; i < 1000000; i++) {
    start = (i * 7919) % 87000 - 300
    printf "s%d,m%d,%s,%d,%d\n", i % 200, int(i / 200) % 50, i % 3 ? "request" : "grant", start, start + i % 601
  }
}' > busy.csv
"$PROGRAM" busy.csv 2> report | expect_size 1440 8000

# 100,000 missions that want one antenna all day, in the widest and tallest row.
awk 'BEGIN {
  print "station,mission,kind,start,end"
  for (i = 0; i < 100000; i++) printf "Troll,m%d,request,0,86400\n", i
}' > crowded.csv
"$PROGRAM" crowded.csv --span 1 --row-height 1000 2> report | expect_size 86400 1000
grep -Eq '^ +1 +Troll +86400 s +0 s +86400 s$' report
