# Seamless Planet Map Projector

Makes a planet from a seed, and draws it as a flat world map and as a globe seen from space, with
the same coastlines in both. The ground comes from noise on the sphere itself, so there's no seam at
the date line and no pinching at the poles.

    stet build
    tmp/main world --seed 42 --land 0.35 --size 512 --lat 25 --lon -60

That saves three files in the folder `world`, and prints the legend:

- `map.ppm`, the equirectangular map, from 180° W on the left to 180° E on the right
- `globe.ppm`, the orthographic view, on black, with north up
- `legend.txt`, with the land fraction that was reached and a key to the colors

| Option | Meaning | Default |
|-|-|-|
| `--seed` | which planet, from 0 to 2^64 − 1 | 1 |
| `--land` | the share of the surface that's land, by true area, from 0 to 1 | 0.3 |
| `--size` | the height of both images in pixels. The map is twice as wide, and the globe is square | 512 |
| `--lat` | the latitude that the globe faces, from -90 (south) to 90 | 0 |
| `--lon` | the longitude that the globe faces, from -180 (west) to 180 | 0 |

On four cores, size 512 takes under a second, and size 7000 takes a minute and 14 MB of memory. The
exit code is 2 for a wrong option, and 1 if something couldn't be written.

## What's proved
These hold for every seed, size and request, in a run that doesn't panic.

**The land.** Here a pixel is land if its color isn't blue, and it weighs the area that's worked out
for its row. That those weights are the true areas on the sphere is only tested. Heights, and so sea
levels, are in 65,536 steps. That the steps are fine enough to come near the request is only tested.
- The legend's "Land reached" is the share of the map's pixels that's land, to the nearest millionth.
- No other sea level would bring that share nearer to the request. Of two that come equally near,
  the one with less land is used. Rounding `--land` to a millionth, before that, is only tested.
- With the same seed and size, a larger request never turns a land pixel into sea.
- Every sea color has more blue than red or green, and no land color does.
- A run makes one planet, from the seed, land and size that were given, and both pictures and the
  legend are of that planet.

**The projections.**
- Every map column comes back from its longitude in microdegrees, at every size.
- A globe pixel has a color of the planet exactly when the squared distance of its centre, in
  half-pixels, is within the squared disk radius. Every other pixel is the background.
- Each pixel of the disk has the color of the map pixel that covers the position worked out for it,
  and a position on an edge belongs to the pixel to its south and east. Working out that position is
  only tested, against the textbook formulas, to a trillionth of a degree.

The proofs stop at each row's bytes and the legend's text. Putting those into the files, in order
and under the right header, is only tested.

## What's only tested
- The ground is continuous across the date line and the poles, and is as rough there as elsewhere.
  That's tested on the heights, and on the saved maps of 100 seeds.
- The saved map has the land that was requested, and that the legend reports, by true area.
- The colors go by height, and each comes as near to its share of the land or of the sea as it can.
- The saved images agree pixel for pixel, even within a microdegree of a map pixel's edge, and the
  globe faces the chosen position. A pole in its middle shows the map pixel just east of longitude 0.
- A seed has the same ground at every size, and the view doesn't change the map.
- The same options give the same files, on one core or on several.
- The options' defaults, limits and rounding, and the rest of the legend's text.
- A run that fails, or two runs at once, never leave files of different planets in one folder.

That the noise and the angles stay within their ranges, and that the sums of areas don't overflow,
is checked at run time.
