# Notes

## Rules that must always hold
1. The globe and the map have the same coastlines: a globe pixel has the color of the map pixel
   that covers the point under its centre.
2. The map has no seam at the date line, and the planet isn't pinched at the poles.
3. I get the share of land that I asked for, by true surface area, as nearly as any sea level can
   give it, and the legend tells me the share that the map really has.
4. Turning a map column into a longitude in microdegrees, and back, gives the same column.
5. A globe pixel shows the planet exactly when the squared distance of its centre, in whole
   half-pixels, is within the squared disk radius.
6. The globe faces the latitude and longitude that I chose, with north up and east to the right.
7. The same options always give me the same files.
8. Every land pixel of the map is in exactly one mass, and no sea pixel is in any. Two land pixels
   are in the same mass exactly when I can walk from one to the other over land.
9. Before rounding, the masses' areas add up exactly to the map's land, and `masses.ppm` has the
   map's coastlines, pixel for pixel.
10. A mass's position is always on that mass, never in the sea or on another.
11. It's the same planet wherever I centre the map: `globe.ppm` and the rest of the legend are
    exactly as without `--centre`.
12. The same options give exactly the files that earlier versions did, apart from the halves that
    those rounded toward 0. So without `--centre`, every other file is as before that option came.
13. A folder never holds files of two planets, even if folders are moved or relinked during a run.
14. Within the two limits in README.md, a run never replaces the files of one that I started after
    it.

## Other rules
- One size N gives a map of 2N by N pixels, and a globe of N by N whose disk has a radius of N
  half-pixels. The globe has no lighting, and no more detail than the map.
- The size is at most 90,000,000. Beyond that a column is under two microdegrees wide, and rule 4
  could break. A huge size gets no warning.
- The land fraction is rounded to a millionth, and the view to a microdegree. A half goes away from
  0, by the decimal number that was typed, and the files are exactly those of the rounded value.
  180° E is the same view as 180° W, which is what the legend calls it.
- Sea level is set from the map's own pixels. So a seed has the same ground at every size, but its
  coast can shift slightly, and a tiny map can miss the requested fraction by a lot.
- A sea level is one of the 65,536 steps of height, or is above them all. The steps stay as they
  are, because people keep their seeds, though even a large map can miss the request by a few
  hundred-thousandths.
- If two sea levels come equally near the request, the one with less land is used.
- A point on the edge between map pixels belongs to the one to its south and east. The point under a
  globe pixel is rounded to a trillionth of a degree first.
- With `--lat 90` or `--lat -90` and an odd size N, the globe's middle pixel is the pole itself.
  Whatever `--lon` is, it shows the pixel of the map's outermost row that's just east of longitude 0.
  Without `--centre`, that's column N, counting from 0.
- `--centre` moves whole columns from one end of the map, and of `masses.ppm`, to the other. It's
  rounded to a microdegree, and the middle is then the edge between columns that's nearest to it, at
  most 90/N degrees away. Of two that are equally near, it's the eastern one.
- "Map centre" is in the legend only with `--centre`, even if that's 0. It's the middle that the map
  really has, to the nearest microdegree. As with `--lon`, a half goes away from 0, and 180° is
  180 W.
- Colors go by shares of the land and of the sea, and not by fixed heights or by climate. The highest
  2% of the land is snow, even on a planet of small islands, as nearly as the map's pixels allow.
  The shares are of the land and sea that were requested, even if a tiny map misses those.
- A walk goes from a pixel to one that shares a side with it, also across the date line and the
  map's sides. It can't go through a corner or a pole.
- A mass's share is by true area, and is rounded by itself, like "Land reached". So is "Other land".
  A share that's within a trillionth of a half may round either way.
  Masses are numbered by their rounded shares, and equal ones by their first pixels in reading
  order: rows from the north, each from 180° W, wherever the map is centred.
- A mass's position is the centre of one of its pixels, rounded north and west to a microdegree.
  That's the pixel nearest, in a straight line, to the average in space of its pixels' centres,
  weighted by area. Of those within a millionth of a radius of the least distance, it's the first in
  reading order.
- In `masses.ppm`, listed masses 1 to 8 are #e6194b, #3cb44b, #ffe119, #f58231, #c832a0, #9a6324,
  #aaffc3 and #fabed4. All other land is #a09c94, and the sea is #11366c.
- `--face` gives exactly the files that the mass's position would, as `--lat` and `--lon`.
- A wrong option prints nothing on standard output, and makes or changes nothing on disk. That
  includes a `--masses` or `--face` that isn't a whole number of 1 or more, `--face` with `--lat` or
  `--lon`, even if that's 0, and a mass that the planet doesn't have. Then the message says how many
  it has.
- With `--masses` and `--face`, size 4096 takes at most twice as long as without, and under 100 MB.
  A run with `--centre` takes about as long as one without.
- The folder is made if it's missing, and its files are replaced without asking. They needn't keep
  their permissions. The earlier legend, globe and `masses.ppm` are removed before the new map is
  saved, with or without `--masses`. So a run that's cut short may leave only some of the files, but
  never those of two planets. If it's killed, it may also leave a hidden, half-saved file, which the
  next run removes.
- A run keeps to the folder that it opened as it began. If that's moved, or a link to it is
  repointed, the run finishes there. If it's deleted, the run stops with exit code 1.
- A run waits for its turn for as long as it takes, and says so on standard error after 10 seconds.
- A `--face` run whose folder was missing stops with exit code 1, and changes nothing, if any of a
  planet's four files is there by the time that it would save.
- A link in the place of one of the four files is replaced, and what it leads to is left alone.
- `world/.` is the same folder as `world`, whether or not it exists yet.
