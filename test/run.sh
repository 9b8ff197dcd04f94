#!/bin/sh
# Tries the built program on real streams, devices and a terminal.
set -eu
. "$(dirname "$0")/helpers.sh"

printf 'station,mission,kind,start,end\nTroll,Aqua,request,0,43200\nTroll,Aqua,grant,0,43260\n' > day.csv

# Standard output has the picture and nothing else, and the report goes to standard error.
contention --span 43200 --row-height 1 < day.csv > printed.ppm 2> report
printf 'P6\n2 1\n255\n\233\350\310\024\033\046' | cmp - printed.ppm
grep -qx '  Aqua: 60 s' report

contention day.csv --span 43200 --row-height 1 -o saved.ppm 2> report
cmp printed.ppm saved.ppm

# By default there's a column for each minute, and a row is 40 pixels high.
contention day.csv 2> report > default.ppm
test "$(head -n 2 default.ppm)" = "$(printf 'P6\n1440 40')"

# The input can be a pipe.
cat day.csv | contention 2> report | cmp - default.ppm

contention day.csv -o /dev/null 2> report
contention day.csv -o /dev/stdout 2> report | cmp - default.ppm

# The list can go to a device, by any name, though the picture can't.
ln -s /dev/zero zero
for name in /dev/null /dev/zero zero; do contention day.csv --disputes -o "$name" 2> report; done
expect_exit 2 'contention day.csv -o /dev/zero 2> refused'

# On a real terminal, no name for it gets the picture.
if has_terminal; then
  for name in /dev/stdout /dev/stderr /dev/tty; do
    expect_exit 2 "on_terminal 'day.csv -o $name'"
    grep -q "can't be printed on a terminal" screen
  done

  # The list may go there, after the report.
  { cat report; echo 'No disputes.'; } > report_and_list
  for out in '' '-o /dev/stdout' '-o /dev/stderr' '-o /dev/tty' '-o "$(tty)"'; do
    on_terminal "day.csv --disputes $out"
    screen_shows report_and_list
  done
fi

if [ -e /dev/full ]; then
  for option in '' --disputes; do
    expect_exit 3 "contention day.csv $option -o unreported 2> /dev/full"
    test ! -e unreported
  done

  expect_exit 3 'contention day.csv > /dev/full 2> report'
  for out in '>' '-o'; do
    expect_exit 3 "contention day.csv --disputes $out /dev/full 2> report"
    grep -q "^contention: can't write the list: .*full" report
  done
fi

# Whatever is printed, and however standard output refuses it, the run names it and exits with 3.
for printed in 'help --help' 'help -h' 'help day.csv --help' 'picture day.csv' \
  'list day.csv --disputes' 'report day.csv -o /dev/null --report /dev/stdout'; do
  for out in '> /dev/full' '>&-' '1< report'; do
    if [ "$out" = '> /dev/full' ] && [ ! -e /dev/full ]; then continue; fi
    expect_exit 3 "contention ${printed#* } $out 2> errors"
    grep -q "^contention: can't write the ${printed%% *}" errors
  done
done

# The help's reader may leave, as the picture's may.
open_pipe_with_no_reader
expect_exit 141 'contention --help >&4'
