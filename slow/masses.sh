#!/bin/sh
# Checks that --masses and --face at most double the time of size 4096. It takes a minute on four
# cores. Run it on a quiet machine, as `PROGRAM=tmp/main slow/masses.sh`, after `stet build`.
set -eu

folder=$(mktemp -d)
trap 'rm -rf "$folder"' EXIT

seconds() {
  start=$(date +%s)
  "$PROGRAM" "$folder" --seed 6 --land 0.55 --size 4096 "$@" > /dev/null || exit
  echo $(($(date +%s) - start))
}

without=$(seconds)
with=$(seconds --masses 99999 --face 1)
echo "$without s without the options, and $with s with them"
test "$with" -le $((2 * without))

# A number of four digits pushes its line to the right, and loses none of them.
grep -q '^1043  #a09c94  0.000000  ' "$folder/legend.txt"
