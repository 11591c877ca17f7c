# What the scripts share. They source this file, which has no #! so that it isn't run as a test.

# Takes the program's arguments, and on standard input all that it should print.
expect_report() {
  "$PROGRAM" "$@" > out
  diff - out || { echo "from: $*"; exit 1; }
}

# Takes the first word of a section's title and then the program's arguments, and on standard input
# the report from that section to its end.
expect_ending() {
  title=$1
  shift
  "$PROGRAM" "$@" > out
  sed -n "/^$title/,\$p" out > ending
  diff - ending || { echo "from: $*"; exit 1; }
}
