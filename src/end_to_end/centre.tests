// What --centre moves, and what it leaves as it was.
import codec
import server/scenarios { CommandResult, read_file_bytes, run_command }
import ../main { with_tool }
import ../options { DegreesEast }
import ../ppm
import ./images { Image, expect_globe_to_show_the_map, read_image }
import ./positions { listed_masses, to_degrees }
import ./runs { SmallSize, make, read_legend }

// Returns the image with its first `count` columns moved to its right-hand end.
fn Image.moved(self, count: Int) -> Image {
  rows = @bytes.chunks(3 * @width).map(row => concat([row[3 * count..], row[..3 * count]]))
  Image { ..self, bytes: rows.join([]) }
}

// Checks all that --centre changes, and that it changes nothing else. Returns the legend's lines.
fn expect_centred(options: Str, size: Int, centre: Str, middle: Str, moved: Int) -> List<Text> {
  make("plain --size {size} {options}")
  outcome = run_command("out --size {size} --centre {centre} {options}")
  expect outcome == CommandResult { stdout: read_legend("out") }
  expect outcome.stdout == read_legend("plain")
    .replace("\nLand requested", "\nMap centre      {middle}\nLand requested")

  expect read_image("out/globe.ppm", size, size) == read_image("plain/globe.ppm", size, size)
  expect read_image("out/map.ppm", 2 * size, size)
    == read_image("plain/map.ppm", 2 * size, size).moved(moved)
  if options.contains("--masses") {
    expect read_image("out/masses.ppm", 2 * size, size)
      == read_image("plain/masses.ppm", 2 * size, size).moved(moved)
  } else {
    expect read_file_bytes("out/masses.ppm") is none
  }

  outcome.stdout.lines().map(line => Text(line))
}

test "--centre 60 moves the first 30 of 180 columns to the right-hand end" with scenarios {
  with_tool(() => {
    expect expect_centred("--seed 42 --land 0.35", 90, "60", "60 E", 30)[..5].join("\n") == """
      Seed            42
      Globe faces     0 N, 0 E
      Map centre      60 E
      Land requested  0.350000
      Land reached    0.350010
      """
  })
}

test "the masses keep their numbers and positions, and masses.ppm moves with the map"
    with scenarios {
  with_tool(() => {
    options = "--seed 42 --land 0.35 --lat 25 --lon -60 --masses 3"
    lines = expect_centred(options, 128, "-135", "135 W", 160)
    expect lines[1] == "Globe faces     25 N, 60 W" and lines[4] == "Land reached    0.350064"
    expect lines.last_items(5).join("\n") == """
      Land masses     57
        1  #e6194b  0.107558  38.671875 N, 56.953125 W
        2  #3cb44b  0.086740  65.390625 S, 110.390625 W
        3  #ffe119  0.079115  7.734375 N, 175.078125 W
      Other land      0.076651
      """
  })
}

// Other tests have the first two legends without --centre. The second has masses of equal shares.
test "--centre goes with the other options, and turns neither the globe nor the order of ties"
    with scenarios {
  (options, size, centre, middle, moved, faces, reached) = each(
    (
      "--seed 6 --masses 2 --face 3",
      64,
      "-42.1875",
      "42.1875 W",
      113,
      "15.46875 S, 43.59375 W",
      "0.300061",
    ),
    ("--seed 201 --masses 20", 6, "90", "90 E", 3, "0 N, 0 E", "0.293162"),
    ("--land 0.5", 1, "180", "180 W", 1, "0 N, 0 E", "0.500000"),
    ("--lon 100", 8, "0", "0 E", 0, "0 N, 100 E", "0.299093"),
  )
  with_tool(() => {
    lines = expect_centred(options, size, centre, middle, moved)
    expect lines[1] == "Globe faces     {faces}" and lines[4] == "Land reached    {reached}"
  })
}

// At size 6 the edges are 30° apart, and at size 7 they're 25.7142857…° apart.
test "a centre inside a column goes to its nearer edge, and the legend gives that edge"
    with scenarios {
  (size, centre, middle, moved) = each(
    (6, "14.9999994", "0 E", 0),
    (6, "14.9999996", "30 E", 1),
    (6, "-15.0000004", "0 E", 0),
    (6, "-15.0000006", "30 W", 11),
    (6, "170", "180 W", 6),
    (6, "-180", "180 W", 6),
    (7, "20", "25.714286 E", 1),
    (7, "-60", "51.428571 W", 12),
    (1, "-90", "0 E", 0),
    (1, "90", "180 W", 1),
  )
  with_tool(() => {
    _ = expect_centred("--land 0.5 --masses 9", size, centre, middle, moved)
  })
}

// Goes by the legend's "Map centre" alone, as someone with a printed map would.
fn expect_legend_places_the_map(seed: u64, size: Int, centre: DegreesEast) {
  make("out --seed {seed} --size {size} --lat 12 --lon -179 --masses 8 --centre {centre}")
  text = read_legend("out")
  angle = text.lines()[2].strip_prefix("Map centre      ") else panic("it's the third line")
  middle = to_degrees(angle, "E", "W")
  off = (middle - centre).abs()
  expect min(off, 360.0 - off) <= 90.0 / F64(size) + 1e-6

  expect_globe_to_show_the_map("out", size, 12.0, -179.0 - middle)

  flat = read_image("out/map.ppm", 2 * size, size)
  marked = read_image("out/masses.ppm", 2 * size, size)
  for cell in flat.sketch().cells() {
    is_sea = marked.at(cell.column, cell.row) == ppm.rgb(17, 54, 108)
    expect is_sea != flat.is_land(cell.column, cell.row)
  }

  for mass in listed_masses(text) {
    cell = marked.cell_at(mass.lat, mass.lon - middle)
    shown = marked.at(cell.column, cell.row)
    expect "#{codec.hex([shown.red, shown.green, shown.blue])}" == mass.color
  }
}

test "at any centre, the globe and the masses are where the legend puts them on the map" (
  seed: u64,
  size: SmallSize,
  centre: DegreesEast,
) with scenarios {
  with_tool(() => expect_legend_places_the_map(seed, size, centre))
}

// The last is the position of mass 3, which like every position is halfway between two edges.
test "a centre between edges leaves the globe's coast on the map's" with scenarios {
  centre = each(60.0, -1.0, 179.0, -43.59375)
  with_tool(() => expect_legend_places_the_map(6, 64, centre))
}
