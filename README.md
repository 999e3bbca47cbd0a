# Seamless Planet Map Projector

Makes a planet from a seed, and draws it as a flat world map and as a globe seen from space, with
the same coastlines in both. The ground comes from noise on the sphere itself, so there's no seam at
the date line and no pinching at the poles.

    stet build
    tmp/main world --seed 42 --land 0.35 --size 512 --lat 25 --lon -60

That saves three files in the folder `world`, and prints the legend:

- `map.ppm`, the equirectangular map, from 180° W on the left to 180° E on the right
- `globe.ppm`, the orthographic view, on black, with north up
- `legend.txt`, with the land fraction that was reached and a key to the colors

| Option | Meaning | Default |
|-|-|-|
| `--seed` | which planet, from 0 to 2^64 − 1 | 1 |
| `--land` | the share of the surface that's land, by true area, from 0 to 1 | 0.3 |
| `--size` | the height of both images in pixels. The map is twice as wide, and the globe is square | 512 |
| `--lat` | the latitude that the globe faces, from -90 (south) to 90 | 0 |
| `--lon` | the longitude that the globe faces, from -180 (west) to 180 | 0 |

On four cores, size 512 takes under a second, and size 7000 takes a minute and 14 MB of memory. The
exit code is 2 for a wrong option, and 1 if something couldn't be written.

## What's proved
- Every map column comes back from its longitude in microdegrees, at every size.
- A globe pixel has a color of the planet exactly when the squared distance of its centre, in
  half-pixels, is within the squared disk radius. Every other pixel is the background.
- Each pixel of the disk has the color of the map pixel that covers the position worked out for it.
  Working out that position is only tested, against the textbook formulas.
- Every sea color has more blue than red or green, and no land color does.
- Given the area at each height, no sea level comes nearer to a requested share than the one that's
  found for it. A share of 0 leaves no area above it, and 1 leaves none below. Measuring those areas,
  and passing the level on to the pictures and the legend, are only tested.

## What's only tested
- The ground is continuous across the date line and the poles, and is as rough there as elsewhere.
- The saved map has the land that was requested, and that the legend reports.
- The saved images agree pixel for pixel, and the globe faces the chosen position.
- The same options give the same pictures.
- A run that fails, or two runs at once, never leave files of different planets in one folder.

That the noise and the angles stay within their ranges is checked at run time.
