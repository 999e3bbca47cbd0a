# Notes

## Open questions
- **When do two pixels "show the same point"?** The centres of a map pixel and a globe pixel almost
  never coincide, so that reading would promise nothing. Here a globe pixel shows the point under
  its centre, and has the color of the map pixel that covers that point. So the globe has no more
  detail than the map, and no lighting.
- **What is "an image size" for two images of different shapes?** Here it's one number N. The map is
  2N by N pixels, and the globe is N by N, with a disk radius of N half-pixels.

## Rules that must always hold
1. The globe and the map have the same coastlines: a point has the same color in both.
2. The map has no seam at the date line, and the planet isn't pinched at the poles.
3. I get the share of land that I asked for, by true surface area, as nearly as any sea level can
   give it, and the legend tells me the share that the map really has.
4. Turning a map column into a longitude in microdegrees, and back, gives the same column.
5. A globe pixel shows the planet exactly when the squared distance of its centre, in whole
   half-pixels, is within the squared disk radius.
6. The globe faces the latitude and longitude that I chose, with north up and east to the right.
7. The same options always give me the same files.
