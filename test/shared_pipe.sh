#!/bin/sh
# The built program, $PROGRAM, can send its report and its picture down one named pipe. It runs in
# an empty folder.
set -eu

printf 'station,mission,kind,start,end\nTroll,Aqua,grant,0,43200\n' > day.csv
"$PROGRAM" day.csv 2>&1 | cat > expected

# A reader that's slow to see the end of the report could hide the fault, so this tries often.
mkfifo p
for _ in 1 2 3 4 5 6 7 8 9 10; do
  timeout 20 cat p > received &
  timeout 20 "$PROGRAM" day.csv --report p -o p
  wait $!
  cmp expected received
done
