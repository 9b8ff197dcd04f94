#!/bin/sh
# However the built program is given a file of passes, and however the picture, the list or the
# report is sent to that same file, it refuses and leaves the file as it was.
set -eu
. "$(dirname "$0")/helpers.sh"

# The first line is blank, so that a script can read it and leave the passes.
printf '\nstation,mission,kind,start,end\nTroll,Aqua,request,0,43200\n' > original.csv
cp original.csv day.csv
ln day.csv hard.csv
ln -s day.csv soft.csv
contention day.csv > expected.ppm 2> report
contention day.csv --disputes > expected.txt 2> report

named() { contention day.csv "$@"; }
linked() { contention soft.csv "$@"; }
redirected() { contention "$@" < day.csv; }
redirected_and_named() { contention /dev/stdin "$@" < day.csv; }
open_for_writing() { contention "$@" <> day.csv; }
partly_read() { { read -r _; contention "$@"; } < day.csv; }

expect_refusal() {
  expect_exit 2 "$2 2> report"
  grep -q "the $1 would overwrite the input" report || wrong 'it gave another reason'
  cmp -s original.csv day.csv || wrong 'it changed the input'
}

for way_in in named linked redirected redirected_and_named open_for_writing partly_read; do
  for way_out in '-o day.csv' '-o hard.csv' '-o soft.csv' '-o /dev/stdout >> day.csv' \
    '>> day.csv' '1<> day.csv'; do
    expect_refusal picture "$way_in $way_out"
    expect_refusal list "$way_in --disputes $way_out"
  done

  for way_out in day.csv hard.csv soft.csv '/dev/stdout >> day.csv' '/dev/fd/3 3>> day.csv'; do
    expect_refusal report "$way_in -o unwritten --report $way_out"
    test ! -e unwritten
  done

  # Any other file gets the picture, the list or the report.
  "$way_in" -o saved.ppm 2> report
  "$way_in" > printed.ppm 2> report
  cmp expected.ppm saved.ppm
  cmp expected.ppm printed.ppm
  "$way_in" --disputes -o saved.txt 2> report
  "$way_in" --disputes > printed.txt 2> report
  cmp expected.txt saved.txt
  cmp expected.txt printed.txt
  "$way_in" -o /dev/null --report saved.txt
  cmp report saved.txt
done

# A device can be both input and output, since it keeps nothing that could be lost.
expect_exit 1 'contention < /dev/null > /dev/null 2> report'
grep -q 'there are no passes to draw' report
