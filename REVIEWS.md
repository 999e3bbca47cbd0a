# Reviews

## 2027-01-07, after `--centre`
One bug, in two runs that share a folder. None in the pictures or the legend.

### The bug: an earlier run overwrites a later one, without warning
Input:

    tmp/main w --seed 1 --size 2000 &
    sleep 1
    tmp/main w --seed 2 --size 64 --masses 2
    wait
    head -n 1 w/legend.txt

**The right answer** is `Seed            2`, with that planet's four files in `w`. NOTES.md says "A
second run into the same folder waits for the first", so the second run's files are the ones that
stay.

**What it did,** three times out of three: the second run didn't wait. It saved its files, printed
its legend and exited with 0. Some seconds later, the first run replaced those files with seed 1's,
removed `masses.ppm`, and exited with 0 too. So someone who starts a large map, and then asks for
another planet in a second terminal, ends up with the one that they'd given up on.

The second run did wait when it was started after the first had begun to save. The folder never had
files of two planets.

### For the owner to decide
README.md or NOTES.md describes each of these, so they aren't counted as bugs.
- **Is it all right that `--centre` moves by whole columns?** The ticket rounds it only to a
  microdegree, but `--centre 60` gives 60.117188 E at the default size, and 67.5 E at size 8. The
  legend gives the real middle. This is also the open question in NOTES.md.
- **Should a run that's stopped leave the earlier planet whole?** I saved seed 77, began
  `--seed 2 --size 2000` in the same folder, and stopped it while it was saving the map. Seed 77's
  map was still there, but its globe, its `masses.ppm` and its legend were gone. The legend is the
  only file that records the seed. A failed write of the map also leaves only the old map.
- **Should a size that can't be finished be refused, or warned of?** `--size 90000000` is accepted,
  and had printed nothing when I stopped it after 45 s. Going by smaller sizes, it would take
  centuries, and one zero too many on 7000 would take hours.

### What I tried
- The 16 cases of the spec and the ticket. All match.
- 1,600 random planets of sizes 1 to 130, against a separate model that reads the saved files. It
  checked the land by true area, every globe pixel, the masses' order, shares, positions and colors,
  `--face`, and `--centre` on edges, on ties and at 180°. The one difference is too small to matter:
  with `--seed 793 --size 7 --land 0.433888`, mass 2's true share of 0.068280499999 is printed as
  0.068281.
- The options at and just past their limits, and odd numbers such as `-0`, `1e2`, `nan` and `60,5`.
- The land in each place over 1,500 seeds, which favors no place, and each color's share. At size
  512, 80 requests were missed by at most 0.00004. I looked at three planets, and at both poles.
- Folders with odd names, and folders reached by links. A link, a folder or a pipe in a file's place.
  A write that fails, standard output sent to `legend.txt`, a kill during each picture, and twelve
  runs at once.
- Size 4096, which took 34 s with or without `--centre`, and 53 s with the masses. Size 7000 with
  both took 136 s. Each needed 13 MB.

## 2027-01-07, a second look
Three new bugs, of which only the first can lose work. None in the pictures or the masses. The bug
above isn't fixed, since the code hasn't changed.

### Bug 1: a folder that's replaced during a run ends up with two planets, without warning
Input, where `w` and `old` don't exist yet:

    tmp/main w --seed 1 --size 2000 &
    until ls -A w | grep -q saving; do sleep 0.1; done   # it has begun to save the map
    mv w old
    tmp/main w --seed 2 --size 64
    wait
    head -n 1 w/legend.txt; head -qn 2 w/map.ppm w/globe.ppm

**The right answer** is that `w` holds one planet. The first run could finish in `old`, or fail.
README.md says that two runs at once "never leave files of different planets in one folder", and
NOTES.md's rules 1 and 3 say that the globe and the legend go with the map.

**What it did,** three times out of three: both runs exited with 0. `w` had seed 2's map, of 128 by
64, beside seed 1's globe, of 2000 by 2000, and a legend that says `Seed            1`. Seed 2's globe
and legend were gone, and `old` had only seed 1's map. So someone who moves a slow run's folder aside,
to try another planet, gets neither planet whole, and a legend with the wrong seed for its map.

It needs no second run. A finished planet's globe and legend were overwritten in the same way when I
renamed its folder to `w` during the run. They also were when the run's folder was a link, and I
pointed the link at the finished planet. If the folder is deleted during a save, or is moved and
nothing takes its name, the run fails with 1, as it should.

### Bug 2: a folder whose name ends in `/.` is refused
Input: `tmp/main world/. --size 2000`. A script gives such a name when it joins a folder to a default
of `.`, as in `"$PWD/."`.

**The right answer** is the three files in `world`, which is the folder that it names. `.`, `world/`
and `world/./` all work.

**What it did:** it made `world`, spent a second on the planet, saved nothing, and exited with 1. The
message doesn't name the folder:

    planet: "(an invalid path, such as one with a name that's empty, . or .., or contains a slash)": the path or the operation is invalid

An earlier planet in the folder keeps its files.

### Bug 3, too small to see in a picture: some halves are rounded toward 0
Input: `tmp/main w --size 1 --lon 64.0385575`.

**The right answer** is `64.038558 E`. NOTES.md says "As with `--lon`, a half goes away from 0".

**What it did:** it printed `64.038557 E`, as it also does for 64.0385565. Likewise `--land 0.2559085`
and `--land 0.2559075` both give 0.255908, though no rule says which way that half goes.

### For the owner to decide
Nothing new. The earlier review's second question, about a run that's stopped, was answered in the
ticket for the land masses: "A run that fails needn't keep the earlier planet".

### What I tried
- The 16 given cases. All match.
- Large planets against a separate model that reads the saved files, since the earlier review's model
  stopped at size 130. There were 60 of sizes 180 to 1441, and three of size 4096. They had seeds up
  to 2^64 − 1, land from a millionth to 1, and views at and beside the poles and the date line. The
  land reached, every globe pixel, `masses.ppm`, and every mass's number, share and position agreed.
  I looked at part of one map of size 4096, and saw no crease in the ground.
- The time limit on the masses at its hardest: size 4096 with land of 0.5, 0.97 and 1, with every mass
  listed, `--face` and `--centre`. Each took 16 s against 11 s without, in 13 MB.
- A folder that's moved or deleted during each picture, one that's swapped or relinked, and one whose
  lock another program holds. A copy made of hard links, which leaves the original alone.
- Paths with `.`, `..` and `//` in them, a name of 255 bytes, and names that aren't UTF-8, both of the
  folder and of another file in it.
- Standard output that's full or closed, which gives exit code 1 with the files saved.
- Repeated and misspelled options, values such as `.5`, `010`, `35%` and `25N`, and exact halves.
