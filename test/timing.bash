# Shared by the scripts that time the built program. It has no #! line, so it isn't run as a test.

# Prints the milliseconds of processor time that $PROGRAM takes with these arguments.
cpu_ms() {
  local TIMEFORMAT=%3U seconds
  seconds=$({ time "$PROGRAM" "$@" > /dev/null; } 2>&1) || return 1
  echo $((10#${seconds//[.,]/}))
}
