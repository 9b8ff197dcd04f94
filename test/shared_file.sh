#!/bin/sh
# However the built program is told to send its report and its picture or list to one regular file,
# it refuses and writes neither. Anywhere else, both arrive whole. Nor can the picture share a file
# with standard error, where the system's warnings go.
set -eu
. "$(dirname "$0")/helpers.sh"

printf 'station,mission,kind,start,end\nTroll,Aqua,grant,0,43200\n' > day.csv
echo 'contention: the picture and standard error would go to the same file' > errors_refusal

# Other names for `new`, which is a file that doesn't exist.
mkdir folder
ln -s new new.soft
ln -s ../new.soft folder/up
ln -s . here

# Sets what the runs that follow write, by its name and the option that asks for it.
choose_product() {
  option=$2
  contention day.csv $option > expected.out 2> expected.txt
  echo "contention: the $1 and the report would go to the same file" > report_refusal
}

# Gives one empty file three names. A save replaces a file, which would part it from its hard link.
make_file() {
  rm -f "$1" "$1.hard" "$1.soft"
  : > "$1"
  ln "$1" "$1.hard"
  ln -s "$1" "$1.soft"
}

# Takes the exit code to expect and the run's arguments. `one` and `other` start empty.
run_afresh() {
  make_file one
  make_file other
  rm -f elsewhere
  expect_exit "$1" "contention day.csv $option $2"
}

expect_same() { cmp -s "$1" "$2" || wrong "$2 doesn't match $1"; }
expect_missing() { [ ! -e "$1" ] || wrong "it made $1"; }
expect_report() { without_link_warning "$1" | cmp -s expected.txt - || wrong "no report in $1"; }

# Calls a check with each way to send the product to `one`, and the name that it's then under.
each_way_to_one() {
  "$1" '-o one.hard' one.hard
  for way in '-o one' '-o one.soft' '-o folder/../one' '-o "$PWD/one"' '> one' '>> one.hard' \
    '1<> one.soft' '-o /dev/stdout > one' '-o /dev/fd/1 > one' '-o /dev/fd/3 3> one'; do
    "$1" "$way" one
  done
}

# The same, with standard error sent to the given file in each way, by each of its names.
each_way_with_errors_in() {
  errors_file=$1 check=$2
  each_way_to_one add_errors
}

add_errors() {
  for redirect in '2>' '2>>' '2<>'; do
    for name in '' .hard .soft; do "$check" "$1 $redirect $errors_file$name" "$2"; done
  done
}

# Calls a check with each way for the product and standard error to share `one`.
each_way_to_share() {
  each_way_with_errors_in one "$1"
  for both in '> one 2>&1' '2> one >&2' '-o one > one 2>&1' '-o /dev/stderr 2> one' \
    '-o /dev/fd/2 2> one' '-o /dev/fd/3 2> one 3>&2'; do
    "$1" "$both" one
  done
}

# These checks take a run's arguments, and the name of the product's file.

report_is_refused() {
  run_afresh 2 "$1"
  expect_same report_refusal one
}

both_arrive() {
  run_afresh 0 "$1"
  expect_same expected.out "$2"
  expect_report other

  run_afresh 0 "--report elsewhere $1"
  expect_same expected.out "$2"
  expect_report elsewhere
}

saved_report_stays_apart() {
  for name in '' .hard .soft; do
    run_afresh 2 "$1 --report one$name 2> errors"
    expect_same report_refusal errors
    expect_same /dev/null one

    run_afresh 0 "$1 --report other$name 2> errors"
    expect_same expected.out "$2"
    expect_report "other$name"
  done
}

errors_are_refused() {
  run_afresh 2 "--report elsewhere $1"
  expect_same errors_refusal one
  expect_missing elsewhere
}

list_arrives() {
  run_afresh 0 "--report elsewhere $1"
  grep -qx 'No disputes.' "$2" || wrong "$2 lacks the list"
  expect_report elsewhere
}

# What holds of the picture and the list alike.
check_report_is_apart() {
  each_way_to_share report_is_refused
  each_way_with_errors_in other both_arrive
  each_way_to_one saved_report_stays_apart

  # A file that doesn't exist yet has many names too, and isn't created.
  for first in new ./new folder/../new '"$PWD/new"' here/new new.soft folder/up; do
    for second in new new.soft; do
      for both in "-o $first --report $second" "-o $second --report $first"; do
        report_is_refused "$both 2> one"
        expect_missing new
      done
    done
  done

  # A caller's temporary file often has no name left.
  make_file one
  expect_exit 2 "{ rm one; contention day.csv $option; } > one 2>&1"
  expect_same report_refusal one.hard

  # Standard output's file is free for the report if the product goes elsewhere.
  run_afresh 0 '-o elsewhere > one 2>&1'
  expect_same expected.out elsewhere
  expect_same expected.txt one

  # A pipe or a device can carry both, or the product and standard error.
  cat expected.txt expected.out > both
  contention day.csv $option 2>&1 | cmp - both
  contention day.csv $option -o /dev/stderr 2>&1 | cmp - both
  contention day.csv $option --report /dev/null 2>&1 | cmp - expected.out
  contention day.csv $option > /dev/null 2>&1
  contention day.csv $option --report /dev/null > /dev/null 2>&1
}

# If the report, the product and standard error all share a file, this is the refusal.
check_all_three_get() {
  for all in '--report /dev/stdout > one 2>&1' '--report /dev/stderr -o one 2> one'; do
    run_afresh 2 "$all"
    expect_same "$1" one
  done
}

choose_product picture ''
check_report_is_apart
check_all_three_get errors_refusal

# Even with the report elsewhere, standard error can't share the picture's file.
each_way_to_share errors_are_refused

# That refusal comes before the input is read, or this empty one would be refused with 1.
expect_exit 2 'contention --report elsewhere < /dev/null > one 2>&1'
expect_same errors_refusal one

choose_product list --disputes
check_report_is_apart
check_all_three_get report_refusal

# With the report elsewhere, standard error may share the list's file.
each_way_to_share list_arrives
list_arrives '> one 2>&1' one
expect_same expected.out one
