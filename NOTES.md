# Notes

## Rules that must always hold
1. The globe and the map have the same coastlines: a globe pixel has the color of the map pixel
   that covers the point under its centre.
2. The map has no seam at the date line, and the planet isn't pinched at the poles.
3. I get the share of land that I asked for, by true surface area, as nearly as any sea level can
   give it, and the legend tells me the share that the map really has.
4. Turning a map column into a longitude in microdegrees, and back, gives the same column.
5. A globe pixel shows the planet exactly when the squared distance of its centre, in whole
   half-pixels, is within the squared disk radius.
6. The globe faces the latitude and longitude that I chose, with north up and east to the right.
7. The same options always give me the same files, also from version to version, since people keep
   their seeds.
8. Every land pixel of the map is in exactly one mass, and no sea pixel is in any. Two land pixels
   are in the same mass exactly when I can walk from one to the other over land.
9. Before rounding, the masses' areas add up exactly to the map's land, and `masses.ppm` has the
   map's coastlines, pixel for pixel.
10. A mass's position is always on that mass, never in the sea or on another.
11. It's the same planet wherever I centre the map: `globe.ppm` and the rest of the legend are
    exactly as without `--centre`.
12. A folder never holds files of two planets, even if a run is cut short, or folders are moved or
    relinked during it. Within the two limits in README.md, a run never replaces the files of one
    that I started after it.

## Other rules

### Options
- The size is at most 90,000,000. Beyond that a column is under two microdegrees wide, and rule 4
  could break. A huge size gets no warning.
- A number that's rounded gives exactly the files of the rounded value. 180° E is the same as 180° W,
  which is what the legend calls it.
- A wrong option prints nothing on standard output. `--face` with `--lat` or `--lon` is wrong, even
  if that's 0. So is a mass that the planet doesn't have, and the message says how many it has.

### Land and shares
- Sea level is set from the map's own pixels, and is one of the 65,536 steps of height or above them
  all. So a seed's coast can shift slightly with the size. A tiny map can miss the requested share by
  a lot, and even a large one by a few hundred-thousandths.
- The rows' areas are rounded, so any share, "Land reached" included, can be off before it's rounded
  to six places. That's by up to about a ten-millionth at size 7000, and more on larger maps.
- Colors go by shares of the land and of the sea, and not by fixed heights or by climate. The highest
  2% of the land is snow, even on a planet of small islands, as nearly as the map's pixels allow.
  The shares are of the land and sea that were requested, even if a tiny map misses those.

### The globe and the map
- At size N, the globe's disk has a radius of N half-pixels. It has no lighting, and no more detail
  than the map.
- A point on the edge between map pixels belongs to the one to its south and east. The point under a
  globe pixel is rounded to a trillionth of a degree first.
- With `--lat 90` or `--lat -90` and an odd size, the globe's middle pixel is the pole itself.
  Whatever `--lon` is, it shows the pixel of the map's outermost row that's just east of longitude 0.
- "Map centre" is in the legend only with `--centre`, even if that's 0. It's rounded to a
  microdegree, and a half goes away from 0.

### Land masses
- Masses are numbered by their rounded shares, and equal ones by their first pixels in reading
  order: rows from the north, each from 180° W, wherever the map is centred.
- A mass's position is the centre of one of its pixels, rounded north and west to a microdegree.
  That's the pixel nearest, in a straight line, to the average in space of its pixels' centres,
  weighted by area. Of those within a millionth of a radius of the least distance, it's the first in
  reading order.
- In `masses.ppm`, listed masses 1 to 8 are #e6194b, #3cb44b, #ffe119, #f58231, #c832a0, #9a6324,
  #aaffc3 and #fabed4. All other land is #a09c94, and the sea is #11366c.
- With `--masses` and `--face`, size 4096 needs under 100 MB.

### The folder
- The earlier legend, globe and `masses.ppm` are removed before the new map is saved, so a run that's
  cut short may leave only some of the files. If it's killed, it may also leave a hidden, half-saved
  file, which the next run removes.
- A file that's replaced needn't keep its permissions. A link in the place of one of the four files
  is replaced too, and what it leads to is left alone.
- A run waits for its turn for as long as it takes, and says so on standard error after 10 seconds.
- A `--face` run into a missing folder takes any one of a planet's four files there as the sign that
  another run has saved.
- `world/.` is the same folder as `world`, whether or not it exists yet.
