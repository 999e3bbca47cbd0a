# Seamless Planet Map Projector

This program makes a planet for your tabletop game or your invented world. It draws the planet as a
flat world map and as a globe seen from space, with the same coastlines in both. The ground comes
from noise on the sphere itself, so there's no seam at the date line and no pinching at the poles.

## Making a planet
Build the program, and then run it with the name of a folder to save in:

    stet build
    tmp/main world --seed 42 --land 0.35 --size 512 --lat 25 --lon -60

That prints the planet's legend:

    Seed            42
    Globe faces     25 N, 60 W
    Land requested  0.350000
    Land reached    0.349984

    Colors, from highest to lowest:
      #faf8f4  land  snow
      #bcaea0  land  peaks
      #967a58  land  mountains
      #ac9c60  land  highlands
      #92a458  land  hills
      #669448  land  plains
      #427e3e  land  lowlands
      #ded096  land  beach
      #56a4c8  sea   shallows
      #347eb4  sea   shelf
      #22609c  sea   slope
      #1a4e8a  sea   ocean
      #15417a  sea   deep
      #11366c  sea   abyss

It also makes the folder `world` if that's missing, and saves three files there. They replace those
of any earlier planet, without asking.

- `map.ppm` is the flat (equirectangular) map, from 180° W on the left to 180° E on the right.
- `globe.ppm` is the globe (an orthographic view), on black, with north up.
- `legend.txt` is the legend that was printed.

PPM is a plain picture format. GIMP, Krita and IrfanView open it, but web browsers don't. With
ImageMagick, `magick world/map.ppm map.png` turns it into a PNG.

| Option | Meaning | Default |
|-|-|-|
| `--seed` | which planet, from 0 to 2^64 − 1 | 1 |
| `--land` | the share of the surface that's land, by true area, from 0 to 1 | 0.3 |
| `--size` | the height of both pictures in pixels. The map is twice as wide, and the globe is square | 512 |
| `--lat` | the latitude that the globe faces, from -90 (south) to 90 | 0 |
| `--lon` | the longitude that the globe faces, from -180 (west) to 180 | 0 |
| `--centre` | the longitude in the middle of the map, from -180 (west) to 180 | 0 |
| `--masses` | how many land masses to list, a whole number from 1 up. It also saves `masses.ppm` | none |
| `--face` | the number of a land mass for the globe to face, in place of `--lat` and `--lon` | none |

`--land`, `--lat`, `--lon` and `--centre` are rounded to six places, and a half goes away from 0.
That's exact for numbers of up to 15 significant digits. One with more, if it's very near a half, may
go either way.

On four cores, size 512 takes under a second, and size 7000 takes a minute and 14 MB of memory. A
wrong option gives exit code 2, and makes or changes nothing. The exit code is 1 if something
couldn't be written.

## Centring the map
If the map's edge cuts a continent in two, choose another longitude for its middle:

    tmp/main world --seed 42 --land 0.35 --size 90 --centre 60

That map runs from 120° W round to 120° W, and so would `masses.ppm`. It's the same planet, with the
same globe, masses and longitudes, and it takes no longer to make. The legend has one more line:

    Map centre      60 E

The map moves by whole columns, so that its coast stays the globe's. Its middle is the edge between
columns that's nearest to your longitude, or the eastern of two that are equally near, and the legend
gives that edge. At size 512, `--centre 60` gives 60.117188 E. At a size that's a multiple of 180,
every whole degree is exact.

## Land masses
A land mass is a whole group of the map's land pixels that are joined side to side, also across the
date line. Meeting only at a corner, or only at a pole, doesn't join them.

    tmp/main world --seed 6 --size 64 --masses 2 --face 3

That turns the globe to the third largest mass, just as if you had given its position as `--lat` and
`--lon`. It also ends the legend with the largest two:

    Land masses     32
      1  #e6194b  0.127974  9.84375 N, 43.59375 E
      2  #3cb44b  0.073604  18.28125 N, 91.40625 W
    Other land      0.098483

Each has its number, its color, its share of the planet's surface, and a position on the mass, as
near to its middle as its pixels allow. "Other land" is all the masses that aren't listed. Each share
is rounded by itself, so their sum may miss "Land reached" slightly.

`masses.ppm` is laid out like the map. The first eight listed masses have colors of their own, and
all other land is gray. A run without `--masses` removes an earlier `masses.ppm`.

The numbers belong to one seed, land and size. A strait can open or close at another size, so list
the masses at the size that you'll use `--face` with. Finding them makes a run about 40% longer, and
at size 4096 it at most doubles the time.

## Several runs at once
A run into a folder waits for the one that's under way there, even if that hasn't begun to save. So
the later run's planet is the one that stays. Runs into different folders don't wait for each other.
There are two limits:
- Runs that start at the same moment, or several that are waiting, may go in any order. So may a run
  that's waiting and one that starts within a millisecond or so of the folder's coming free.
- A wrong `--face` mustn't leave a folder behind, so a `--face` run into a missing folder doesn't
  make others wait until it's ready to save. If it then finds that another run has saved there, it
  stops with exit code 1, says so, and changes nothing.

A run keeps to the folder that it began in. If you move that folder, or repoint the link to it, the
run finishes there, and leaves alone any folder that has taken the name. If you delete the folder,
the run stops with exit code 1.

## What's proved
`stet prove` shows that these hold for every seed, size and request, in a run that finishes. They're
about the rows of colors and the numbers that the program works out before it saves them. Areas are
the program's own, which are rounded for each row of the map.

- **One planet.** The pictures, "Land reached" and the masses are all of one planet, which is made
  from the seed, land and size alone.
- **The land.** Sea is blue, and land never is. "Land reached" is the map's share of land, to the
  nearest millionth, and none of the possible sea levels would come nearer to your request. A tie
  goes to less land, and asking for more never turns a land pixel into sea.
- **The globe.** A pixel shows the planet exactly when its centre is within the disk. It then has the
  color of the map pixel at the latitude and longitude that are worked out for it.
- **The map.** A column comes back from its longitude in microdegrees. Centring a row picks the edge
  that's described above, keeps each place's color, and neither loses nor repeats a column. A centre
  of 0 moves nothing, and no centre turns the globe.
- **The masses.** Each land pixel is in exactly one mass, with just the pixels that you can walk to,
  and no sea pixel is in any. Their areas add up exactly to the map's land, each share is right to
  the nearest millionth, and they're numbered from the largest share down. A mass's position is on
  that mass, and is what `--face` picks. `masses.ppm` has sea exactly where the map does.
- **The folder.** Even a run that fails saves and removes files only through one open folder. It
  locks that before it works out the planet, unless it has `--face` and couldn't open the folder.

## What's only tested
`stet test --scripts` tries these on chosen and generated cases.

- **Options and files.** Tests cover reading, rounding and refusing the options, the legend's text
  apart from "Land reached", and saving the right rows in each file, centred and in order. They also
  check that the same options give the same files, on any number of cores.
- **The ground.** It has no seam or pinch, and is the same at every size and in every view. Each
  color comes as near as it can to its share of the land or of the sea.
- **True areas.** The program's areas are close to those on a true sphere, and its sea levels are
  fine enough to come near your request.
- **The view.** Each globe pixel's latitude and longitude agree with the textbook formulas. So it's
  tested, and not proved, that the globe faces the place that you chose.
- **The list of masses.** Tests cover which masses are listed, their colors, the order of equal
  shares, and that each position is near its mass's middle.
- **Taking turns.** A run keeps its lock, and later runs wait for it. No folder ends up with files of
  two planets, even if a run is cut short or the folder is moved.

That the noise, the angles and the sums of areas stay within their ranges is checked at run time.
Time and memory were measured by hand, and `slow/masses.sh` times the masses at size 4096.

## Changing the program
Start at `run` in `src/main.stet`, which lists a run's steps. `src/end_to_end/` tests the whole
program on a simulated machine, a subject to a file, and `test/` has scripts that run the built one.
NOTES.md has the rules that must always hold, and the finer ones that this page leaves out.
