# Seamless Planet Map Projector

Makes a planet from a seed, and draws it as a flat world map and as a globe seen from space, with
the same coastlines in both. The ground comes from noise on the sphere itself, so there's no seam at
the date line and no pinching at the poles.

    stet build
    tmp/main world --seed 42 --land 0.35 --size 512 --lat 25 --lon -60

That saves three files in the folder `world`, and prints the legend:

- `map.ppm`, the equirectangular map, from 180° W on the left to 180° E on the right by default
- `globe.ppm`, the orthographic view, on black, with north up
- `legend.txt`, with the land fraction that was reached and a key to the colors

| Option | Meaning | Default |
|-|-|-|
| `--seed` | which planet, from 0 to 2^64 − 1 | 1 |
| `--land` | the share of the surface that's land, by true area, from 0 to 1 | 0.3 |
| `--size` | the height of both images in pixels. The map is twice as wide, and the globe is square | 512 |
| `--lat` | the latitude that the globe faces, from -90 (south) to 90 | 0 |
| `--lon` | the longitude that the globe faces, from -180 (west) to 180 | 0 |
| `--centre` | the longitude in the middle of the map, from -180 (west) to 180 | 0 |
| `--masses` | how many land masses to list, from 1 up. It also saves `masses.ppm` | none |
| `--face` | the number of a land mass for the globe to face, in place of `--lat` and `--lon` | none |

`--land`, `--lat`, `--lon` and `--centre` are rounded to six places, and a half goes away from 0.
That's exact for numbers of up to 15 significant digits. One with more, if it's very near a half, may
go either way.

On four cores, size 512 takes under a second, and size 7000 takes a minute and 14 MB of memory.
Finding the land masses takes about 40% longer. The exit code is 2 for a wrong option, and 1 if
something couldn't be written.

## Several runs at once
A run into a folder waits for the one that's under way there, even if that hasn't begun to save. So
the later run's planet is the one that stays. Runs into different folders don't wait for each other.
There are two limits:
- Runs that start at the same moment, or several that are waiting, may go in any order. So may a run
  that's waiting and one that starts within a millisecond or so of the folder's coming free.
- A wrong `--face` mustn't leave a folder behind, so a `--face` run into a missing folder doesn't
  make others wait until it's ready to save. If it then finds that another run has saved there, it
  stops with exit code 1, says so, and changes nothing.

A run keeps to the folder that it began in. If you move that folder, or repoint the link to it, the
run finishes there, and leaves alone any folder that has taken the name.

## Centring the map
If the map's edge cuts a continent in two, choose another longitude for its middle:

    tmp/main world --seed 42 --land 0.35 --size 90 --centre 60

That map runs from 120° W round to 120° W, and so would `masses.ppm`. It's the same planet, with the
same globe, masses and longitudes, and it takes no longer to make. The legend has one more line:

    Map centre      60 E

**The map moves by whole columns,** so that its coast stays the globe's. Its middle is the edge
between columns that's nearest to your longitude, and the legend gives that edge. At size 512,
`--centre 60` gives 60.117188 E. At a size that's a multiple of 180, every whole degree is exact.

## Land masses
A land mass is a whole group of the map's land pixels that are joined side to side, also across the
date line. Meeting only at a corner, or only at a pole, doesn't join them.

    tmp/main world --seed 6 --size 64 --masses 2 --face 3

That turns the globe to the third largest mass, and ends the legend with the largest two:

    Land masses     32
      1  #e6194b  0.127974  9.84375 N, 43.59375 E
      2  #3cb44b  0.073604  18.28125 N, 91.40625 W
    Other land      0.098483

Each has its number, its color, its share of the planet's surface, and a position on the mass, as
near to its middle as its pixels allow. "Other land" is all the masses that aren't listed. Each share
is rounded by itself, so their sum may miss "Land reached" slightly.

`masses.ppm` is laid out like the map. The first eight listed masses have colors of their own, and
all other land is gray. A run without `--masses` removes an earlier `masses.ppm`.

**The numbers belong to one seed, land and size.** A strait can open or close at another size, so
list the masses at the size that you'll use `--face` with.

## What's proved
These hold for every seed, size and request, in a run that finishes.

The proofs cover the colors in each row of a picture, and the numbers that are named below. **The
steps before and after are only tested:** reading and rounding the options, writing the legend's
text (apart from "Land reached"), and saving the right rows in each file, in order.

**The land.** Here a pixel is land if its color isn't blue. Its area is the one that the program
works out for its row. That this matches the true area on the sphere is only tested.
- The legend's "Land reached" is the share of the map's area that's land, to the nearest millionth.
- Of the possible sea levels, which are in 65,536 steps, none would bring that share nearer to the
  request. Of two that come equally near, the one with less land is used. That the steps are fine
  enough to come near the request is only tested.
- With the same seed and size, a larger request never turns a land pixel into sea.
- Every sea color has more blue than red or green, and no land color does.
- A run makes one planet, from the seed, land and size that were given. The pictures, "Land reached"
  and the masses are all of that planet.

**The projections.**
- Turning a map column into a longitude in microdegrees, and back, gives the same column.
- A globe pixel shows the planet exactly when the squared distance of its centre, in half-pixels, is
  within the squared disk radius. Every other pixel is the background.
- Each pixel of the planet on the globe has the color of the map pixel at its latitude and longitude.
  A point on an edge belongs to the map pixel to its south and east. Working out that latitude and
  longitude is only tested, against the textbook formulas. So it isn't proved that the globe faces
  the place that you chose, whether by `--lat` and `--lon` or by `--face`.

**The map's centre.** These are proved of the step that centres a row. That `map.ppm` and
`masses.ppm` both go through that step is only tested.
- The middle is the edge between columns that's nearest to `--centre`, or the eastern of two that
  are equally near. The number for "Map centre" is that edge, to the nearest microdegree.
- Every place keeps the color that it has on the globe, and no column is lost or shown twice.
- With a centre of 0, which is the default, no column moves.

It's also proved that `--centre` has no part in making the planet, or in choosing the place for the
globe to face.

**The land masses.** Land and area mean the same here as above.
- Every land pixel of the map is in exactly one mass, and no sea pixel is in any.
- Two land pixels are in the same mass exactly when there's a walk from one to the other over land.
- A mass's area is that of its pixels, and the masses' areas add up exactly to the map's land.
- Each mass's share, and that of the other land, is right to the nearest millionth.
- The masses are numbered from the largest share down. The order of equal shares is only tested, and
  so is that the legend lists the first ones, as many as you asked for.
- A mass's position is on that mass. That it's near the mass's middle is only tested.
- `masses.ppm` has its sea color exactly where the map has sea. Which color each mass has is only
  tested.
- `--face` picks the position of the mass that has that number.

**The folder.** These also hold in a run that fails.
- Once a run has opened its folder, it never opens it by name again. It saves and removes files only
  through an open folder, and never by a path that could come to lead elsewhere.
- A run has taken the folder's lock before it works out its planet, unless it has `--face` and
  couldn't open the folder. That it keeps the lock, and that other runs then wait, is only tested.

## What's only tested
- The ground is continuous across the date line and the poles, and is as rough there as elsewhere.
  That's tested on the heights, and on the saved maps of 100 seeds.
- The saved map has the land that was requested, and that the legend reports, by true area.
- The colors go by height, and each comes as near to its share of the land or of the sea as it can.
- The saved images agree pixel for pixel, even within a microdegree of a map pixel's edge, and the
  globe faces the chosen position. A pole in its middle shows the map pixel just east of longitude 0.
- A seed has the same ground at every size, and the view doesn't change the map.
- The same options give the same files, on one core or on several.
- The options' defaults, limits and rounding, and the rest of the legend's text.
- The list and `masses.ppm` agree with a slow model that walks over the saved map.
- `--face` gives the same files as the mass's position does, and a wrong `--face`, `--masses` or
  `--centre` makes and changes nothing.
- With `--centre`, `globe.ppm` and the rest of the legend are byte for byte as without it. Going by
  "Map centre", the globe's pixels and the masses' positions are in their places on the saved maps.
  That it takes no longer was measured by hand.
- With `--masses` and `--face`, size 4096 takes at most twice as long as without. `slow/masses.sh`
  checks that, and has to be run by hand. Its memory, 13 MB, was measured by hand.
- A run that fails, or two runs at once, never leave files of different planets in one folder.
- Once a run has opened its folder, another that takes the name keeps its files, and the run finishes
  in its own, or fails if that was deleted. That's tried before each of the run's file operations.
- Within the two limits above, the later of two runs leaves its planet, wherever the earlier one had
  got to. Runs into different folders don't wait.
- A folder's name can end in `/.`, whether or not the folder exists.

That the noise, the angles and the rounded options stay within their ranges, and that the sums of
areas don't overflow, is checked at run time.
