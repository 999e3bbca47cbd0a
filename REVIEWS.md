# Reviews

## 2027-01-07, after `--centre`
One bug, in two runs that share a folder. None in the pictures or the legend.

### The bug: an earlier run overwrites a later one, without warning
Input:

    tmp/main w --seed 1 --size 2000 &
    sleep 1
    tmp/main w --seed 2 --size 64 --masses 2
    wait
    head -n 1 w/legend.txt

**The right answer** is `Seed            2`, with that planet's four files in `w`. NOTES.md says "A
second run into the same folder waits for the first", so the second run's files are the ones that
stay.

**What it did,** three times out of three: the second run didn't wait. It saved its files, printed
its legend and exited with 0. Some seconds later, the first run replaced those files with seed 1's,
removed `masses.ppm`, and exited with 0 too. So someone who starts a large map, and then asks for
another planet in a second terminal, ends up with the one that they'd given up on.

The second run did wait when it was started after the first had begun to save. The folder never had
files of two planets.

### For the owner to decide
README.md or NOTES.md describes each of these, so they aren't counted as bugs.
- **Is it all right that `--centre` moves by whole columns?** The ticket rounds it only to a
  microdegree, but `--centre 60` gives 60.117188 E at the default size, and 67.5 E at size 8. The
  legend gives the real middle. This is also the open question in NOTES.md.
- **Should a run that's stopped leave the earlier planet whole?** I saved seed 77, began
  `--seed 2 --size 2000` in the same folder, and stopped it while it was saving the map. Seed 77's
  map was still there, but its globe, its `masses.ppm` and its legend were gone. The legend is the
  only file that records the seed. A failed write of the map also leaves only the old map.
- **Should a size that can't be finished be refused, or warned of?** `--size 90000000` is accepted,
  and had printed nothing when I stopped it after 45 s. Going by smaller sizes, it would take
  centuries, and one zero too many on 7000 would take hours.

### What I tried
- The 16 cases of the spec and the ticket. All match.
- 1,600 random planets of sizes 1 to 130, against a separate model that reads the saved files. It
  checked the land by true area, every globe pixel, the masses' order, shares, positions and colors,
  `--face`, and `--centre` on edges, on ties and at 180°. The one difference is too small to matter:
  with `--seed 793 --size 7 --land 0.433888`, mass 2's true share of 0.068280499999 is printed as
  0.068281.
- The options at and just past their limits, and odd numbers such as `-0`, `1e2`, `nan` and `60,5`.
- The land in each place over 1,500 seeds, which favors no place, and each color's share. At size
  512, 80 requests were missed by at most 0.00004. I looked at three planets, and at both poles.
- Folders with odd names, and folders reached by links. A link, a folder or a pipe in a file's place.
  A write that fails, standard output sent to `legend.txt`, a kill during each picture, and twelve
  runs at once.
- Size 4096, which took 34 s with or without `--centre`, and 53 s with the masses. Size 7000 with
  both took 136 s. Each needed 13 MB.
