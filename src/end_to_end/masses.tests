// The list of land masses, masses.ppm and --face.
import codec
import server/scenarios { CommandResult, run_command }
import ../main { with_tool }
import ../shares { Share }
import ./images { read_image }
import ./positions { listed_masses, to_lat_and_lon }
import ./runs { SmallSize, expect_same_files, read_legend }

// Returns what --masses adds to the legend, after the blank line. The rest has to be as without it.
fn list_of_masses(options: Str) -> Text {
  plain = run_command("plain {options.cut_text(" --masses").0}").stdout
  outcome = run_command("out {options}")
  expect outcome == CommandResult { stdout: read_legend("out") }
  outcome.stdout.strip_prefix("{plain}\n") else panic("the legend's start has changed")
}

test "the largest masses are listed, and the rest are other land" with scenarios {
  with_tool(() => {
    expect list_of_masses("--seed 42 --land 0.35 --size 128 --lat 25 --lon -60 --masses 4") == """
      Land masses     57
        1  #e6194b  0.107558  38.671875 N, 56.953125 W
        2  #3cb44b  0.086740  65.390625 S, 110.390625 W
        3  #ffe119  0.079115  7.734375 N, 175.078125 W
        4  #f58231  0.047130  0.703125 N, 33.046875 E
      Other land      0.029521

      """
  })
}

test "all the masses are listed if there are fewer, and those after the eighth are gray"
    with scenarios {
  with_tool(() => {
    expect list_of_masses("--seed 201 --size 6 --masses 20") == """
      Land masses     11
        1  #e6194b  0.056918  15 N, 165 E
        2  #3cb44b  0.041667  15 N, 135 W
        3  #ffe119  0.041667  15 N, 15 W
        4  #f58231  0.036084  15 S, 75 E
        5  #c832a0  0.036084  45 S, 15 W
        6  #9a6324  0.020833  15 S, 75 W
        7  #aaffc3  0.016747  75 S, 165 E
        8  #fabed4  0.015251  45 N, 75 E
        9  #a09c94  0.011165  75 N, 15 E
       10  #a09c94  0.011165  75 N, 105 E
       11  #a09c94  0.005582  75 N, 165 W
      Other land      0.000000

      """
  })
}

test "an ocean world has no masses" with scenarios {
  with_tool(() => {
    expect list_of_masses("--land 0 --size 8 --masses 5") == """
      Land masses     0
      Other land      0.000000

      """
  })
}

test "a dry world is one mass, and all its pixels tie for its position" with scenarios {
  with_tool(() => {
    expect list_of_masses("--land 1 --size 4 --masses 2") == """
      Land masses     1
        1  #e6194b  1.000000  67.5 N, 157.5 W
      Other land      0.000000

      """
  })
}

test "no count is too large" with scenarios {
  count = each("+11", "9223372036854775807", "99999999999999999999")
  with_tool(() => {
    expect list_of_masses("--seed 201 --size 6 --masses {count}")
      == list_of_masses("--seed 201 --size 6 --masses 20")
  })
}

// The colors are written out again here, so that a slip in masses.stet can't change both.
fn expect_masses_of_the_map(seed: u64, land: Share, size: Int, count: Int) {
  colors = ["e6194b", "3cb44b", "ffe119", "f58231", "c832a0", "9a6324", "aaffc3", "fabed4"]
  lines = list_of_masses("--seed {seed} --land {F64(land) / 1e6} --size {size} --masses {count}")
    .lines()
    .map(line => Text(line))
  flat = read_image("out/map.ppm", 2 * size, size)
  expect flat == read_image("plain/map.ppm", 2 * size, size)
  expect read_image("out/globe.ppm", size, size) == read_image("plain/globe.ppm", size, size)

  sketch = flat.sketch()
  var groups = sketch.walk()
  expect lines[0] == "Land masses     {groups.size}"
  expect lines.size == min(count, groups.size) + 2

  var expected =
    sketch.cells().map(cell => Text(if sketch.is_land(cell) { "a09c94" } else { "11366c" }))
  for index, line in lines[1..lines.size - 1] {
    color = colors.get(index) else "a09c94"
    expect line[..14] == "{index + 1}".pad_start(3) + "  #{color}  "

    (lat, lon) = to_lat_and_lon(line[24..])
    expect -180.0 <= lon < 180.0
    position = flat.cell_at(lat, lon)
    at = groups.find_where(group => group.has(position)) else panic("it's on a mass of its own")
    cells = groups.remove(at)
    expect position == sketch.middle_of(cells)
    expect ((line[14..22].to_float() else panic("a share")) - sketch.true_share(cells)).abs()
      < 0.51e-6
    for cell in cells { expected[cell.row * flat.width + cell.column] = color }
  }

  other = lines[lines.size - 1].strip_prefix("Other land      ")?.to_float() else panic("a share")
  expect (other - sketch.true_share(groups.join([]))).abs() < 0.51e-6
  expect read_image("out/masses.ppm", 2 * size, size).bytes.chunks(3).map(pixel => codec.hex(pixel))
    == expected
}

test "the list and masses.ppm show the masses that walking finds on the saved map" (
  seed: u64,
  land: Share,
  size: SmallSize,
  count: SmallSize,
) with scenarios {
  with_tool(() => expect_masses_of_the_map(seed, land, size, count))
}

// This planet has 32 masses.
test "only the first eight of the listed masses have colors of their own" with scenarios {
  count = each(1, 7, 8, 9, 40)
  with_tool(() => expect_masses_of_the_map(6, 300_000, 64, count))
}

test "the globe can face a mass that isn't listed" with scenarios {
  with_tool(() => {
    printed = run_command("out --seed 6 --size 64 --masses 2 --face 3").stdout
    expect printed.lines()[..4].join("\n") == """
      Seed            6
      Globe faces     15.46875 S, 43.59375 W
      Land requested  0.300000
      Land reached    0.300061
      """
    expect printed.ends_with("""
      abyss

      Land masses     32
        1  #e6194b  0.127974  9.84375 N, 43.59375 E
        2  #3cb44b  0.073604  18.28125 N, 91.40625 W
      Other land      0.098483

      """)
  })
}

// The first one's true longitude is 39.8571428…° E.
test "--face gives the files of the mass's position, rounded north and west" with scenarios {
  (planet, lat, lon) = each(
    ("--seed 6 --size 70", "9", "39.857142"),
    ("--land 1 --size 4 --masses 2", "67.5", "-157.5"),
    ("--land 1 --size 7", "77.142858", "-167.142858"),
  )
  with_tool(() => expect_same_files("{planet} --face 1", "{planet} --lat {lat} --lon {lon}"))
}

test "every mass can be faced, as if by the position in its line of the list" (
  seed: u64,
  size: SmallSize,
) with scenarios {
  planet = "--seed {seed} --size {size}"
  with_tool(() => {
    options = planet + if seed % 2 == 0 { " --masses 2" } else { "" }
    for mass in listed_masses(list_of_masses("{planet} --masses 999")) {
      expect_same_files(
        "{options} --face {mass.number}",
        "{options} --lat {mass.lat} --lon {mass.lon}",
      )
    }
  })
}
