#!/bin/sh
# Starts the built program, $PROGRAM, while another run is still working out its planet. The
# simulated tests can't do that, since the work takes no time there.
set -eu

"$PROGRAM" wanted --seed 2 --size 64 --masses 2 > /dev/null

expect_later_run_to_stay() {
  "$PROGRAM" w --seed 1 --size 2000 "$@" > /dev/null &
  earlier=$!
  sleep 0.5
  "$PROGRAM" w --seed 2 --size 64 --masses 2 > /dev/null
  wait $earlier
  diff -r wanted w
}

# The folder is missing the first time, and is there the second.
expect_later_run_to_stay
expect_later_run_to_stay --face 1
