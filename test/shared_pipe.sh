#!/bin/sh
# However the built program is told to send its report and its picture or list down one named pipe,
# the reader gets both in order, and the run ends.
set -eu
. "$(dirname "$0")/helpers.sh"

printf 'station,mission,kind,start,end\nTroll,Aqua,grant,0,43200\n' > quiet.csv

# Its report and its list are each more than a pipe holds.
awk 'BEGIN {
  print "station,mission,kind,start,end"
  for (i = 0; i < 20000; i++) printf "Troll,m%d,grant,%d,%d\n", i % 7, 4 * i, 4 * i + 5
}' > busy.csv

mkfifo p q
ln p hard
ln -s p soft

# Takes the exit code to expect, the program's arguments, and a reader to run beside it.
expect_exit_beside() {
  eval "timeout 20 $3" > received &
  expect_exit "$1" "timeout 20 \"\$PROGRAM\" $2"
  wait $! || wrong 'its reader failed'
}

for day in quiet.csv busy.csv 'quiet.csv --disputes' 'busy.csv --disputes'; do
  contention $day 2>&1 | cat > expected

  for report in '--report p' '--report hard' '--report soft' '--report /dev/fd/3 3> p' '2> p' \
    '--report /dev/stderr 2> p' '--report /dev/stdout > p'; do
    for out in '-o p' '-o hard' '-o soft' '-o "$PWD/p"' '> p' '-o /dev/stdout > p'; do
      expect_exit_beside 0 "$day $report $out" 'cat p'
      cmp expected received || wrong 'the reader got something else'
    done
  done

  # With two pipes, the report ends before the other is opened, so one reader can take them in turn.
  expect_exit_beside 0 "$day --report q -o p" 'cat q p'
  cmp expected received || wrong 'the reader got something else'
done

# If the reader leaves early, the run fails, and doesn't wait for another.
expect_exit_beside 3 'quiet.csv --report p -o p 2> errors' 'head -c 1 p'
grep -q "^contention: can't write the picture: .*closed" errors

expect_exit_beside 3 'busy.csv --report p -o p 2> errors' 'head -c 1 p'
grep -q "^contention: can't write the report: .*closed" errors
