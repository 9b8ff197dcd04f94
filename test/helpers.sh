# What the scripts here share. Each starts in an empty folder, with the built program in $PROGRAM.
# This file has no #! line, so that it isn't run as one of them.

contention() { "$PROGRAM" "$@"; }

# Runs a line of shell, which has to exit with the given code.
expect_exit() {
  line=$2
  code=0
  eval "$line" || code=$?
  [ "$code" = "$1" ] || wrong "it exited with $code, and not $1"
}

# Ends the script, saying what's wrong with the last line that expect_exit ran.
wrong() {
  echo "$line: $1" >&2
  exit 1
}

# util-linux's script provides a real terminal.
has_terminal() { script -qec true /dev/null < /dev/null > /dev/null 2>&1; }

# Runs the program on a terminal with these arguments, and leaves what it showed in `screen`.
on_terminal() { script -qec "'$PROGRAM' $1" /dev/null < /dev/null > screen; }
screen_shows() { tr -d '\r' < screen | cmp - "$1"; }

# Makes descriptor 4 a pipe whose only reader has gone.
open_pipe_with_no_reader() {
  mkfifo pipe
  exec 3<> pipe 4> pipe 3<&-
}

# Prints a file without the warning that Stet may give when a save parts a file from its hard link.
without_link_warning() { sed '/^A saved file had other names (hard links)/d' "$1"; }
