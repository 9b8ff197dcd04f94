#!/bin/sh
# Tries the built program, $PROGRAM, on real streams. It runs in an empty folder.
set -eu

printf 'station,mission,kind,start,end\nTroll,Aqua,request,0,43200\nTroll,Aqua,grant,0,43260\n' > day.csv

# Standard output has the picture and nothing else, and the report goes to standard error.
"$PROGRAM" --span 43200 --row-height 1 < day.csv > printed.ppm 2> report
printf 'P6\n2 1\n255\n\233\350\310\024\033\046' | cmp - printed.ppm
grep -qx '  Aqua: 60 s' report

"$PROGRAM" day.csv --span 43200 --row-height 1 -o saved.ppm 2> report
cmp printed.ppm saved.ppm

# By default there's a column for each minute, and a row is 40 pixels high.
"$PROGRAM" day.csv 2> report > default.ppm
test "$(head -n 2 default.ppm)" = "$(printf 'P6\n1440 40')"

# The input can be a pipe.
cat day.csv | "$PROGRAM" 2> report | cmp - default.ppm

"$PROGRAM" day.csv -o /dev/null 2> report
"$PROGRAM" day.csv -o /dev/stdout 2> report | cmp - default.ppm

# The report and the picture can't share a file, though they can share a device.
refusal='contention: the picture and the report would go to the same file'
code=0
"$PROGRAM" day.csv > day.ppm 2>&1 || code=$?
test "$code $(cat day.ppm)" = "2 $refusal"

code=0
"$PROGRAM" day.csv -o day.ppm 2> day.ppm || code=$?
test "$code $(cat day.ppm)" = "2 $refusal"

"$PROGRAM" day.csv > /dev/null 2>&1
"$PROGRAM" day.csv -o day.ppm > log 2>&1
cmp default.ppm day.ppm
cmp report log

# The list can share a pipe with the report.
{ cat report; echo 'No disputes.'; } > report_and_list
"$PROGRAM" day.csv --disputes 2>&1 | cmp - report_and_list

# It can go to a device, by any name, though the picture can't.
ln -s /dev/zero zero
for name in /dev/null /dev/zero zero; do "$PROGRAM" day.csv --disputes -o "$name" 2> report; done
code=0
"$PROGRAM" day.csv -o /dev/zero 2> refused || code=$?
test "$code" = 2

# On a real terminal, which util-linux's script provides, no name for it gets the picture.
if script -qec true /dev/null < /dev/null > /dev/null 2>&1; then
  for name in /dev/stdout /dev/stderr /dev/tty; do
    code=0
    script -qec "'$PROGRAM' day.csv -o $name" /dev/null < /dev/null > screen || code=$?
    test "$code" = 2
    grep -q "can't be printed on a terminal" screen
  done

  # The list may go there, after the report.
  for out in '' '-o /dev/stdout' '-o /dev/stderr' '-o /dev/tty' '-o "$(tty)"'; do
    script -qec "'$PROGRAM' day.csv --disputes $out" /dev/null < /dev/null > screen
    tr -d '\r' < screen | cmp - report_and_list
  done
fi

if [ -e /dev/full ]; then
  code=0
  "$PROGRAM" day.csv -o unreported.ppm 2> /dev/full || code=$?
  test "$code" = 3
  test ! -e unreported.ppm

  code=0
  "$PROGRAM" day.csv > /dev/full 2> report || code=$?
  test "$code" = 3

  code=0
  "$PROGRAM" day.csv --disputes -o unreported.txt 2> /dev/full || code=$?
  test "$code" = 3
  test ! -e unreported.txt

  for out in '>' '-o'; do
    code=0
    eval "\"\$PROGRAM\" day.csv --disputes $out /dev/full" 2> report || code=$?
    test "$code" = 3
    grep -q "^contention: can't write the list: .*full" report
  done
fi

# Whatever is printed, and however standard output refuses it, the run names it and exits with 3.
for printed in 'help --help' 'help -h' 'help day.csv --help' 'picture day.csv' \
  'list day.csv --disputes' 'report day.csv -o /dev/null --report /dev/stdout'; do
  for out in '> /dev/full' '>&-' '1< report'; do
    if [ "$out" = '> /dev/full' ] && [ ! -e /dev/full ]; then continue; fi
    code=0
    eval "\"\$PROGRAM\" ${printed#* } $out" 2> errors || code=$?
    test "$code" = 3 || { echo "${printed#* } $out: exit code $code"; exit 1; }
    grep -q "^contention: can't write the ${printed%% *}" errors
  done
done

# The help's reader may leave, as the picture's may. Descriptor 4 is a pipe whose reader has gone.
mkfifo pipe
exec 3<> pipe 4> pipe 3<&-
code=0
"$PROGRAM" --help >&4 || code=$?
test "$code" = 141
