# Notes

## Open questions
None.

## Rules that must always hold
1. The globe and the map have the same coastlines: a globe pixel has the color of the map pixel
   that covers the point under its centre.
2. The map has no seam at the date line, and the planet isn't pinched at the poles.
3. I get the share of land that I asked for, by true surface area, as nearly as any sea level can
   give it, and the legend tells me the share that the map really has.
4. Turning a map column into a longitude in microdegrees, and back, gives the same column.
5. A globe pixel shows the planet exactly when the squared distance of its centre, in whole
   half-pixels, is within the squared disk radius.
6. The globe faces the latitude and longitude that I chose, with north up and east to the right.
7. The same options always give me the same files.

## Other rules
- One size N gives a map of 2N by N pixels, and a globe of N by N whose disk has a radius of N
  half-pixels. The globe has no lighting, and no more detail than the map.
- The size is at most 90,000,000. Beyond that a column is under two microdegrees wide, and rule 4
  could break.
- The land fraction is rounded to a millionth, and the view to a microdegree. 180° E is the same view
  as 180° W, which is what the legend calls it.
- Sea level is set from the map's own pixels. So a seed has the same ground at every size, but its
  coast can shift slightly, and a tiny map can miss the requested fraction by a lot.
- If two sea levels come equally near the request, the one with less land is used.
- A point on the edge between map pixels belongs to the one to its south and east. The point under a
  globe pixel is rounded to a trillionth of a degree first.
- With `--lat 90` or `--lat -90` and an odd size N, the globe's middle pixel is the pole itself.
  Whatever `--lon` is, it shows the pixel of the map's outermost row that's just east of longitude 0.
  That's column N, counting from 0.
- Colors go by shares of the land and of the sea, and not by fixed heights or by climate. The highest
  2% of the land is snow, even on a planet of small islands, as nearly as the map's pixels allow.
  The shares are of the land and sea that were requested, even if a tiny map misses those.
- The folder is made if it's missing, and its three files are replaced without asking. The earlier
  globe and legend are removed before the new map is saved, so a run that's cut short may leave only
  some of the three. A second run into the same folder waits for the first.
