# What the scripts share. Each runs the built program, $PROGRAM, and starts in an empty folder.
# This file has no #! line, so it isn't run as a test.
set -eu

# Ends the script, which fails.
fail() {
  echo "$1"
  exit 1
}

# Reports a fault and carries on. A script that calls this ends with `exit $status`.
status=0
complain() {
  echo "$1"
  status=1
}

# Runs the program with a line of arguments and redirects, and puts its exit code in $code.
attempt() {
  code=0
  eval "timeout 20 \"\$PROGRAM\" $1" || code=$?
}
