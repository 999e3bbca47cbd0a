# Notes

## Open questions
- **Should sea level have finer steps?** Heights are in 65,536 steps, and all the pixels at one step
  are land or sea together. So even a large map can miss the request by a few hundred-thousandths:
  `--land 0.5 --size 2000` reaches 0.499978, and the legend says so. Finer steps would come nearer,
  but would shift the coast of nearly every planet that people have, so they're as they were.
- **Should a run that fails keep the earlier planet whole?** A full disk or Ctrl-C can leave the old
  map without its globe, or the legend that has its seed. Drawing both pictures before replacing
  anything would mostly prevent that, but needs room for both planets. It could also keep the
  permissions of the globe and the legend, which a new run resets, unlike the map's.

## Rules that must always hold
1. The globe and the map have the same coastlines: a globe pixel has the color of the map pixel
   that covers the point under its centre.
2. The map has no seam at the date line, and the planet isn't pinched at the poles.
3. I get the share of land that I asked for, by true surface area, as nearly as any sea level can
   give it, and the legend tells me the share that the map really has.
4. Turning a map column into a longitude in microdegrees, and back, gives the same column.
5. A globe pixel shows the planet exactly when the squared distance of its centre, in whole
   half-pixels, is within the squared disk radius.
6. The globe faces the latitude and longitude that I chose, with north up and east to the right.
7. The same options always give me the same files.

## Other rules
- One size N gives a map of 2N by N pixels, and a globe of N by N whose disk has a radius of N
  half-pixels. The globe has no lighting, and no more detail than the map.
- The size is at most 90,000,000. Beyond that a column is under two microdegrees wide, and rule 4
  could break.
- The land fraction is rounded to a millionth, and the view to a microdegree. 180° E is the same view
  as 180° W, which is what the legend calls it.
- Sea level is set from the map's own pixels. So a seed has the same ground at every size, but its
  coast can shift slightly, and a tiny map can miss the requested fraction by a lot.
- A sea level is one of the 65,536 steps of height, or is above them all.
- If two sea levels come equally near the request, the one with less land is used.
- A point on the edge between map pixels belongs to the one to its south and east. The point under a
  globe pixel is rounded to a trillionth of a degree first.
- With `--lat 90` or `--lat -90` and an odd size N, the globe's middle pixel is the pole itself.
  Whatever `--lon` is, it shows the pixel of the map's outermost row that's just east of longitude 0.
  That's column N, counting from 0.
- Colors go by shares of the land and of the sea, and not by fixed heights or by climate. The highest
  2% of the land is snow, even on a planet of small islands, as nearly as the map's pixels allow.
  The shares are of the land and sea that were requested, even if a tiny map misses those.
- The folder is made if it's missing, and its three files are replaced without asking. The earlier
  globe and legend are removed before the new map is saved, so a run that's cut short may leave only
  some of the three. If it's killed, it may also leave a hidden, half-saved file, which the next run
  removes. A second run into the same folder waits for the first.
