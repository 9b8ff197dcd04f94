#!/bin/sh
# Runs the built program on large inputs.
set -eu
. "$(dirname "$0")/helpers.sh"

# Checks that the picture on standard input has this width and height, and that many pixels.
expect_size() {
  read -r magic
  read -r size
  read -r depth
  test "$magic $size $depth" = "P6 $1 $2 255"
  test "$(wc -c)" -eq $((3 * $1 * $2))
}

# A million passes by 50 missions at 200 stations, some of which cross the ends of the day.
awk 'BEGIN {
  print "station,mission,kind,start,end"
  for (i = 0; i < 1000000; i++) {
    start = (i * 7919) % 87000 - 300
    printf "s%d,m%d,%s,%d,%d\n", i % 200, int(i / 200) % 50, i % 3 ? "request" : "grant", start, start + i % 601
  }
}' > busy.csv
contention busy.csv 2> report | expect_size 1440 8000

# 100,000 missions that want one antenna all day, in the widest and tallest row.
awk 'BEGIN {
  print "station,mission,kind,start,end"
  for (i = 0; i < 100000; i++) printf "Troll,m%d,request,0,86400\n", i
}' > crowded.csv
contention crowded.csv --span 1 --row-height 1000 2> report | expect_size 86400 1000
grep -Eq '^ +1 +Troll +86400 s +0 s +86400 s$' report

# They make one entry, and each has its totals.
contention crowded.csv --disputes 2> report > list
test "$(head -n 1 list)" = 'Troll [0, 86400), from 00:00:00, 86400 s: open'
test "$(grep -c '^  m[0-9]*: waiting$' list)" = 100000
test "$(grep -c ': 0 s won, 0 s lost, 86400 s waiting, 0 s double-booked, 0 s taken$' list)" = 100000

# A million short passes by 50 missions at 20 stations. The list's entries add up to the report's
# totals for each station, and to the list's own for each mission.
awk 'BEGIN {
  print "station,mission,kind,start,end"
  for (i = 0; i < 1000000; i++) {
    start = (i * 7919) % 86413 - 5
    printf "s%d,m%d,%s,%d,%d\n", i % 20, i * 31 % 997 % 50, i % 3 ? "request" : "grant", start, start + i % 7
  }
}' > short.csv
contention short.csv --disputes 2> report > list
awk '
  FILENAME == "report" {
    if (NF == 8 && $8 == "s") sums["contested " $2] -= $7
    if (/^  s[0-9]+: /) sums["double-booked " $1] -= $2
    next
  }
  /^s/ {
    station = $1; seconds = $6; requests = 0
    if ($8 == "double-booked") sums["double-booked " station ":"] += seconds
  }
  /^  m/ && NF == 2 {
    sums[$1] += seconds
    if ($2 != "taken" && ++requests == 2) sums["contested " station] += seconds
  }
  /^  m/ && NF > 2 { sums[$1] -= $2 + $5 + $8 + $11 + $14 }
  END {
    for (name in sums) {
      checked++
      if (sums[name] != 0) { print name, "is out by", sums[name]; exit 1 }
    }
    if (checked != 20 + 20 + 50) { print "checked", checked, "totals"; exit 1 }
  }' report list

# Their report of 10 MB is the same when it's saved, or printed through a pipe.
contention short.csv --disputes --report saved | cmp - list
cmp report saved
contention short.csv -o /dev/null --report /dev/stdout | cmp - report

# 40,000 nested requests make a list of over a billion lines. The picture and the report don't wait
# for it, and it starts to arrive at once.
awk 'BEGIN {
  print "station,mission,kind,start,end"
  for (i = 0; i < 40000; i++) printf "Troll,m%d,request,%d,%d\n", i, i, 86400 - i
}' > nested.csv
contention nested.csv 2> report | expect_size 1440 40
{ contention nested.csv --disputes 2> report || echo $? > code; } | head -n 1 > list
test "$(cat code list)" = "$(printf '141\nTroll [1, 2), from 00:00:01, 1 s: open')"
