# Notes

## Open questions
- **When do two pixels "show the same point"?** The centres of a map pixel and a globe pixel almost
  never coincide, so that reading would promise nothing. Here a globe pixel shows the point under
  its centre, and has the color of the map pixel that covers that point. So the globe has no more
  detail than the map, and no lighting.
- **What is "an image size" for two images of different shapes?** Here it's one number N. The map is
  2N by N pixels, and the globe is N by N, with a disk radius of N half-pixels.

## Rules that must always hold
1. The globe and the map have the same coastlines: a point has the same color in both.
2. The map has no seam at the date line, and the planet isn't pinched at the poles.
3. I get the share of land that I asked for, by true surface area, as nearly as any sea level can
   give it, and the legend tells me the share that the map really has.
4. Turning a map column into a longitude in microdegrees, and back, gives the same column.
5. A globe pixel shows the planet exactly when the squared distance of its centre, in whole
   half-pixels, is within the squared disk radius.
6. The globe faces the latitude and longitude that I chose, with north up and east to the right.
7. The same options always give me the same files.

## Other rules
- The size is at most 90,000,000. Beyond that a column is under two microdegrees wide, and rule 4
  could break.
- The land fraction is rounded to a millionth, and the view to a microdegree. 180° E is the same view
  as 180° W, which is what the legend calls it.
- Sea level is set from the map's own pixels. So a seed has the same ground at every size, but its
  coast can shift slightly, and a tiny map can miss the requested fraction by a lot.
- If two sea levels come equally near the request, the one with less land is used.
- A point on the edge between map pixels belongs to the one to its south and east.
- Colors go by shares of the land and of the sea, and not by fixed heights or by climate. The highest
  2% of the land is snow, even on a planet of small islands.
- The folder is made if it's missing, and its three files are replaced without asking. The earlier
  globe and legend are removed before the new map is saved, so a run that's cut short may leave only
  some of the three. A second run into the same folder waits for the first.
