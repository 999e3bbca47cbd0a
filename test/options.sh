#!/bin/sh
# Checks the defaults of the built program, $PROGRAM, and that a wrong option leaves no folder.
set -eu

# The defaults are the ones in README.md.
"$PROGRAM" plain > /dev/null
"$PROGRAM" spelled --seed 1 --land 0.3 --size 512 --lat 0 --lon 0 > /dev/null
diff -r plain spelled
test "$(head -n 4 plain/legend.txt)" = "Seed            1
Globe faces     0 N, 0 E
Land requested  0.300000
Land reached    0.299995"

code=0
"$PROGRAM" refused --land 30 2> error || code=$?
test "$code" -eq 2
grep -qF -- "--land: has to be from 0 to 1" error
test ! -e refused

code=0
"$PROGRAM" refused/deeper --seed 201 --size 6 --face 12 > printed 2> error || code=$?
test "$code" -eq 2
grep -qF "has 11 land masses" error
test ! -s printed
test ! -e refused
