#!/bin/sh
# Tries --report in the built program, $PROGRAM, on real files, pipes and devices. It runs in an
# empty folder.
set -eu

printf 'station,mission,kind,start,end\nTroll,Aqua,request,0,43200\nTroll,Aqua,grant,0,43260\n' > day.csv
"$PROGRAM" day.csv > expected.ppm 2> expected.txt
{ cat expected.txt; echo 'No disputes.'; } > report_and_list

"$PROGRAM" --help | grep -q -e '--report REPORT'

# Runs a command, which has to succeed and leave standard error empty.
quietly() {
  "$@" 2> errors
  cmp /dev/null errors
}

quietly "$PROGRAM" day.csv --report report.txt > printed.ppm
cmp expected.txt report.txt
cmp expected.ppm printed.ppm

# A link is followed, and stays a link.
ln -s today.txt latest.txt
quietly "$PROGRAM" day.csv -o saved.ppm --report latest.txt
test -L latest.txt
cmp expected.txt today.txt

# Replacing a file with other hard links may get a warning, as README.md says.
ln today.txt archived.txt
"$PROGRAM" day.csv -o saved.ppm --report today.txt 2> errors
sed '/^A saved file had other names (hard links)/d' errors | cmp /dev/null -

# Root without its capabilities can't copy this attribute. The warning is in neither output.
unprivileged() { setpriv --bounding-set=-all --inh-caps=-all "$@"; }
if { python3 -c 'import os; os.setxattr("report.txt", "security.note", b"x")' &&
  unprivileged "$PROGRAM" --help; } > /dev/null 2>&1; then
  code=0
  unprivileged "$PROGRAM" day.csv --report report.txt > printed.ppm 2>&1 || code=$?
  test "$code $(cat printed.ppm)" = '2 contention: the picture and standard error would go to the same file'

  unprivileged "$PROGRAM" day.csv --report report.txt > printed.ppm 2> errors
  cmp expected.txt report.txt
  cmp expected.ppm printed.ppm
fi

quietly "$PROGRAM" day.csv --report /dev/null > printed.ppm
cmp expected.ppm printed.ppm

# On a pipe the report comes first, and in a file it comes after what was there.
for name in /dev/stdout /dev/fd/1; do
  "$PROGRAM" day.csv --disputes --report "$name" | cmp - report_and_list
  echo earlier > log
  quietly "$PROGRAM" day.csv -o saved.ppm --report "$name" >> log
  { echo earlier; cat expected.txt; } | cmp - log
done

# util-linux's script provides a real terminal.
if script -qec true /dev/null < /dev/null > /dev/null 2>&1; then
  for name in /dev/stdout /dev/stderr /dev/tty '"$(tty)"'; do
    script -qec "'$PROGRAM' day.csv --disputes --report $name" /dev/null < /dev/null > screen
    tr -d '\r' < screen | cmp - report_and_list
  done
fi

# Runs a command whose report can't be written, for the given reason.
expect_failure() {
  reason=$1
  shift
  code=0
  "$@" -o unreported.ppm 2> errors || code=$?
  test "$code" = 3
  grep -q "^contention: can't write the report: .*$reason" errors
  test ! -e unreported.ppm
}

if [ -e /dev/full ]; then
  expect_failure full "$PROGRAM" day.csv --report /dev/stdout > /dev/full
  expect_failure '' "$PROGRAM" day.csv --report /dev/full
fi

# Descriptor 4 is a pipe whose only reader has gone.
mkfifo pipe
exec 3<> pipe 4> pipe 3<&-
expect_failure closed "$PROGRAM" day.csv --report /dev/stdout >&4
