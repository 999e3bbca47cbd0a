#!/bin/sh
# Runs the built program, $PROGRAM, at sizes for printing. It starts in an empty folder.
set -eu

"$PROGRAM" worlds/large --seed 42 --land 0.35 --size 2000 --lat 25 --lon -60 > printed
cd worlds/large
cmp ../../printed legend.txt

# Each image is a header of 17 bytes, and 3 bytes for each pixel.
test "$(head -n 2 map.ppm | tail -n 1)" = "4000 2000"
test "$(wc -c < map.ppm)" -eq $((17 + 3 * 4000 * 2000))
test "$(head -n 2 globe.ppm | tail -n 1)" = "2000 2000"
test "$(wc -c < globe.ppm)" -eq $((17 + 3 * 2000 * 2000))
awk '/^Land reached/ { near = $3 > 0.3499 && $3 < 0.3501 } END { exit !near }' legend.txt

# People keep their seeds, so a change to these sums is a change to everyone's planets.
test "$(cksum < map.ppm)" = "3652312641 24000017"
test "$(cksum < globe.ppm)" = "3754373779 12000017"

# A separate flood fill of the saved map, in long doubles, gave this list and this picture.
"$PROGRAM" ../masses --seed 42 --land 0.35 --size 2000 --masses 3 --face 2 > printed
cmp printed ../masses/legend.txt
cmp map.ppm ../masses/map.ppm
grep -qx "Globe faces     67.455 S, 111.645 W" printed
test "$(tail -n 5 printed)" = "Land masses     556
  1  #e6194b  0.107262  38.835 N, 56.385 W
  2  #3cb44b  0.090862  67.455 S, 111.645 W
  3  #ffe119  0.079506  7.425 N, 175.005 W
Other land      0.072378"
test "$(cksum < ../masses/masses.ppm)" = "4023743864 24000017"

# 100° is 1111.1 of these columns, so the first 1111 move to the right-hand end. The sums are of the
# two pictures above, cut and rejoined there by a separate script.
"$PROGRAM" ../centred --seed 42 --land 0.35 --size 2000 --masses 3 --face 2 --centre 100 > /dev/null
sed '2a\
Map centre      99.99 E' printed | cmp - ../centred/legend.txt
cmp ../masses/globe.ppm ../centred/globe.ppm
test "$(cksum < ../centred/map.ppm)" = "1782121029 24000017"
test "$(cksum < ../centred/masses.ppm)" = "2044564932 24000017"

# A speck of land still has its snow, and a speck of sea its shallows. Here each has a share of just
# over a pixel. They're the only colors with a byte of 250 and of 200.
"$PROGRAM" speck --land 0.00004 --size 1000 > /dev/null
test "$(LC_ALL=C tr -dc '\372' < speck/map.ppm | wc -c)" -gt 0
"$PROGRAM" pond --land 0.999984 --size 1000 > /dev/null
test "$(LC_ALL=C tr -dc '\310' < pond/map.ppm | wc -c)" -gt 0
