#!/bin/sh
# However the built program, $PROGRAM, is told to send its report and its picture or list down one
# named pipe, the reader gets both in order, and the run ends. It runs in an empty folder.
set -eu

printf 'station,mission,kind,start,end\nTroll,Aqua,grant,0,43200\n' > quiet.csv

# Its report and its list are each more than a pipe holds.
awk 'BEGIN {
  print "station,mission,kind,start,end"
  for (i = 0; i < 20000; i++) printf "Troll,m%d,grant,%d,%d\n", i % 7, 4 * i, 4 * i + 5
}' > busy.csv

mkfifo p q
ln p hard
ln -s p soft

# Runs the program with these arguments beside a reader, and sets code to its exit code.
run_beside() {
  echo "$1, beside $2"
  eval "timeout 20 $2" > received &
  code=0
  eval "timeout 20 \"\$PROGRAM\" $1" || code=$?
  wait $!
}

for day in quiet.csv busy.csv 'quiet.csv --disputes' 'busy.csv --disputes'; do
  "$PROGRAM" $day 2>&1 | cat > expected

  for report in '--report p' '--report hard' '--report soft' '--report /dev/fd/3 3> p' '2> p' \
    '--report /dev/stderr 2> p' '--report /dev/stdout > p'; do
    for out in '-o p' '-o hard' '-o soft' '-o "$PWD/p"' '> p' '-o /dev/stdout > p'; do
      run_beside "$day $report $out" 'cat p'
      test "$code" = 0
      cmp expected received
    done
  done

  # With two pipes, the report ends before the other is opened, so one reader can take them in turn.
  run_beside "$day --report q -o p" 'cat q p'
  test "$code" = 0
  cmp expected received
done

# If the reader leaves early, the run fails, and doesn't wait for another.
run_beside 'quiet.csv --report p -o p 2> errors' 'head -c 1 p'
test "$code" = 3
grep -q "^contention: can't write the picture: .*closed" errors

run_beside 'busy.csv --report p -o p 2> errors' 'head -c 1 p'
test "$code" = 3
grep -q "^contention: can't write the report: .*closed" errors
