#!/bin/sh
# However the built program, $PROGRAM, is told to send its report and its picture to one regular
# file, it refuses and writes neither. Anywhere else, both arrive whole. Nor can the picture share a
# file with standard error, where the system's warnings go. It runs in an empty folder.
set -eu

# With the argument --disputes, it tries all of that for the list.
option=${1:-}
if [ -z "$option" ]; then product=picture; else product=list; fi

printf 'station,mission,kind,start,end\nTroll,Aqua,grant,0,43200\n' > day.csv
"$PROGRAM" day.csv $option > expected.out 2> expected.txt
echo "contention: the $product and the report would go to the same file" > refusal
echo 'contention: the picture and standard error would go to the same file' > errors_refusal

# Gives one empty file three names. A save replaces a file, which would part it from its hard link.
make_file() {
  rm -f "$1" "$1.hard" "$1.soft"
  : > "$1"
  ln "$1" "$1.hard"
  ln -s "$1" "$1.soft"
}

failures=0
wrong() {
  echo "$option $1: exit code $code"
  failures=$((failures + 1))
}

draw() {
  make_file one
  make_file other
  code=0
  eval "\"\$PROGRAM\" day.csv $option $1" || code=$?
}

expect_refusal() {
  draw "$1"
  { [ "$code" = 2 ] && cmp -s "${2:-refusal}" one; } || wrong "$1"
}

# The report is saved elsewhere, and standard error goes to the product's file. Only a list may.
expect_errors_apart() {
  rm -f elsewhere
  if [ "$product" = list ]; then
    draw "--report elsewhere $1"
    { [ "$code" = 0 ] && grep -qx 'No disputes.' "$2" && has_report elsewhere; } || wrong "$1"
  else
    expect_refusal "--report elsewhere $1" errors_refusal
    [ ! -e elsewhere ] || wrong "$1 saved the report"
  fi
}

# Stet's runtime may add a notice of its own when a save parts a file from its hard link.
has_report() { grep -v '^A saved file had other names (hard links)' "$1" | cmp -s expected.txt -; }

mkdir folder
for picture in '-o one' '-o one.hard' '-o one.soft' '-o folder/../one' '-o "$PWD/one"' '> one' \
  '>> one.hard' '1<> one.soft' '-o /dev/stdout > one' '-o /dev/fd/1 > one' '-o /dev/fd/3 3> one'; do
  if [ "$picture" = '-o one.hard' ]; then saved=one.hard; else saved=one; fi
  for redirect in '2>' '2>>' '2<>'; do
    for name in '' .hard .soft; do
      expect_refusal "$picture $redirect one$name"

      draw "$picture $redirect other$name"
      { [ "$code" = 0 ] && cmp -s expected.out "$saved" && has_report other; } ||
        wrong "$picture $redirect other$name"

      expect_errors_apart "$picture $redirect one$name" "$saved"

      draw "$picture --report elsewhere $redirect other$name"
      { [ "$code" = 0 ] && cmp -s expected.out "$saved" && has_report elsewhere; } ||
        wrong "$picture --report elsewhere $redirect other$name"
    done
  done

  for name in '' .hard .soft; do
    draw "$picture --report one$name 2> errors"
    { [ "$code" = 2 ] && cmp -s refusal errors && [ ! -s one ]; } ||
      wrong "$picture --report one$name"

    draw "$picture --report other$name 2> errors"
    { [ "$code" = 0 ] && cmp -s expected.out "$saved" && has_report "other$name"; } ||
      wrong "$picture --report other$name"
  done
done

# A file that doesn't exist yet has many names too, and isn't created.
ln -sf new new.soft
ln -sf ../new.soft folder/up
ln -sfn . here
for first in new ./new folder/../new '"$PWD/new"' here/new new.soft folder/up; do
  for second in new new.soft; do
    for both in "-o $first --report $second" "-o $second --report $first"; do
      expect_refusal "$both 2> one"
      [ ! -e new ] || wrong "$both made the file"
    done
  done
done

# Once the report goes elsewhere, standard error may share the list's file, but not the picture's.
rm -f elsewhere
draw '--report elsewhere > one 2>&1'
if [ "$product" = list ]; then
  [ "$code" = 0 ] && cmp -s expected.out one && has_report elsewhere
else
  [ "$code" = 2 ] && cmp -s errors_refusal one && [ ! -e elsewhere ]
fi || wrong '--report elsewhere'

for both in '> one 2>&1' '2> one >&2' '-o one > one 2>&1' '-o /dev/stderr 2> one' \
  '-o /dev/fd/2 2> one' '-o /dev/fd/3 2> one 3>&2'; do
  expect_refusal "$both"
  expect_errors_apart "$both" one
done

# All three would share a file.
if [ "$product" = list ]; then expected=refusal; else expected=errors_refusal; fi
expect_refusal '--report /dev/stdout > one 2>&1' "$expected"
expect_refusal '--report /dev/stderr -o one 2> one' "$expected"

# The refusal comes before the input is read, or this empty one would be refused with 1.
if [ "$product" = picture ]; then
  code=0
  "$PROGRAM" --report elsewhere < /dev/null > one 2>&1 || code=$?
  { [ "$code" = 2 ] && cmp -s errors_refusal one; } || wrong 'an empty input'
fi

# A caller's temporary file often has no name left.
make_file one
code=0
{ rm one; "$PROGRAM" day.csv $option || code=$?; } > one 2>&1
{ [ "$code" = 2 ] && cmp -s refusal one.hard; } || wrong 'a file whose name was removed'

test "$failures" = 0

# A pipe can carry both.
cat expected.txt expected.out > both
"$PROGRAM" day.csv $option 2>&1 | cmp - both
"$PROGRAM" day.csv $option -o /dev/stderr 2>&1 | cmp - both

# Standard error can still share a pipe or a device with the picture.
"$PROGRAM" day.csv $option --report /dev/null 2>&1 | cmp - expected.out
"$PROGRAM" day.csv $option --report /dev/null > /dev/null 2>&1

if [ -z "$option" ]; then
  rm -r folder
  sh "$0" --disputes
fi
