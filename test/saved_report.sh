#!/bin/sh
# Tries --report in the built program, on real files, pipes and devices.
set -eu
. "$(dirname "$0")/helpers.sh"

printf 'station,mission,kind,start,end\nTroll,Aqua,request,0,43200\nTroll,Aqua,grant,0,43260\n' > day.csv
contention day.csv > expected.ppm 2> expected.txt
{ cat expected.txt; echo 'No disputes.'; } > report_and_list

contention --help | grep -q -e '--report REPORT'

# Runs a command, which has to succeed and leave standard error empty.
quietly() {
  "$@" 2> errors
  cmp /dev/null errors
}

quietly contention day.csv --report report.txt > printed.ppm
cmp expected.txt report.txt
cmp expected.ppm printed.ppm

# A link is followed, and stays a link.
ln -s today.txt latest.txt
quietly contention day.csv -o saved.ppm --report latest.txt
test -L latest.txt
cmp expected.txt today.txt

# Replacing a file with other hard links may get a warning, as README.md says.
ln today.txt archived.txt
contention day.csv -o saved.ppm --report today.txt 2> errors
without_link_warning errors | cmp /dev/null -

# Root without its capabilities can't copy this attribute. The warning is in neither output.
unprivileged() { setpriv --bounding-set=-all --inh-caps=-all "$@"; }
if { python3 -c 'import os; os.setxattr("report.txt", "security.note", b"x")' &&
  unprivileged "$PROGRAM" --help; } > /dev/null 2>&1; then
  expect_exit 2 'unprivileged "$PROGRAM" day.csv --report report.txt > printed.ppm 2>&1'
  test "$(cat printed.ppm)" = 'contention: the picture and standard error would go to the same file'

  unprivileged "$PROGRAM" day.csv --report report.txt > printed.ppm 2> errors
  cmp expected.txt report.txt
  cmp expected.ppm printed.ppm
fi

quietly contention day.csv --report /dev/null > printed.ppm
cmp expected.ppm printed.ppm

# On a pipe the report comes first, and in a file it comes after what was there.
for name in /dev/stdout /dev/fd/1; do
  contention day.csv --disputes --report "$name" | cmp - report_and_list
  echo earlier > log
  quietly contention day.csv -o saved.ppm --report "$name" >> log
  { echo earlier; cat expected.txt; } | cmp - log
done

if has_terminal; then
  for name in /dev/stdout /dev/stderr /dev/tty '"$(tty)"'; do
    on_terminal "day.csv --disputes --report $name"
    screen_shows report_and_list
  done
fi

# Sends the report to a place that can't take it, for the given reason.
expect_failure() {
  expect_exit 3 "contention day.csv -o unreported.ppm --report $2 2> errors"
  grep -q "^contention: can't write the report: .*$1" errors
  test ! -e unreported.ppm
}

if [ -e /dev/full ]; then
  expect_failure full '/dev/stdout > /dev/full'
  expect_failure '' /dev/full
fi

open_pipe_with_no_reader
expect_failure closed '/dev/stdout >&4'
