#!/bin/sh
# Checks that the built program, $PROGRAM, saves the same files on one core as on several.
set -eu

if ! command -v taskset > /dev/null; then
  echo "there's no taskset to keep a run to one core" > "$SKIP_FILE"
  exit 0
fi

first_core=$(taskset -cp $$ | sed 's/.*: *//; s/[-,].*//')

expect_same_files_on_one_core() {
  "$PROGRAM" all_cores "$@" > /dev/null
  taskset -c "$first_core" "$PROGRAM" one_core "$@" > /dev/null
  diff -r all_cores one_core
}

expect_same_files_on_one_core
expect_same_files_on_one_core --size 200 --masses 999 --face 2
