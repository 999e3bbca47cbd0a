// These tests run the real main on a simulated machine, and look only at what a user would see.
import file_details
import sim
import server/scenarios {
  CommandResult, check_concurrent, main_host, read_file, read_file_bytes, run_command,
}
import ./end_to_end/runs { expect_same_files, file_names, files_in, make, read_legend }

pub fn with_tool(scene: fn()) { scenarios.run(main, autostart: false, scene) }

const color_key = """
  Colors, from highest to lowest:
    #faf8f4  land  snow
    #bcaea0  land  peaks
    #967a58  land  mountains
    #ac9c60  land  highlands
    #92a458  land  hills
    #669448  land  plains
    #427e3e  land  lowlands
    #ded096  land  beach
    #56a4c8  sea   shallows
    #347eb4  sea   shelf
    #22609c  sea   slope
    #1a4e8a  sea   ocean
    #15417a  sea   deep
    #11366c  sea   abyss
  """

fn expect_legend(folder: Str, options: Str, text: Text) {
  with_tool(() => {
    expect run_command("{folder} {options}") == CommandResult { stdout: text }
    expect read_legend(folder) == text
  })
}

test "the legend is printed and saved" with scenarios {
  expect_legend(
    "out",
    "--seed 9 --land 0.4 --size 1 --lat -33.9 --lon 151.2",
    """
      Seed            9
      Globe faces     33.9 S, 151.2 E
      Land requested  0.400000
      Land reached    0.500000

      {color_key}

      """,
  )
}

test "a run from above the south pole, into folders that are missing" with scenarios {
  expect_legend(
    "atlas/new/w",
    "--seed 0 --size 5 --lat -90 --lon 180",
    """
      Seed            0
      Globe faces     90 S, 180 W
      Land requested  0.300000
      Land reached    0.294098

      {color_key}

      """,
  )
}

test "a run whose centre is halfway between two edges" with scenarios {
  expect_legend(
    "w",
    "--land 0.5 --size 6 --centre 15",
    """
      Seed            1
      Globe faces     0 N, 0 E
      Map centre      30 E
      Land requested  0.500000
      Land reached    0.500000

      {color_key}

      """,
  )
}

test "a run that lists, faces and centres a dry world" with scenarios {
  expect_legend(
    "w",
    "--land 1 --size 7 --masses 99999999999999999999 --face 1 --centre -60",
    """
      Seed            1
      Globe faces     77.142858 N, 167.142858 W
      Map centre      51.428571 W
      Land requested  1.000000
      Land reached    1.000000

      {color_key}

      Land masses     1
        1  #e6194b  1.000000  77.142858 N, 167.142858 W
      Other land      0.000000

      """,
  )
}

// Mass 4's true share is 0.0218345002, but the rows' rounded areas put it just under the half.
test "a run with a share that's very near a half" with scenarios {
  expect_legend(
    "w",
    "--seed 18446744073709551615 --land 0.1932 --size 54 --masses 4",
    """
      Seed            18446744073709551615
      Globe faces     0 N, 0 E
      Land requested  0.193200
      Land reached    0.193289

      {color_key}

      Land masses     46
        1  #e6194b  0.037185  15 S, 55 W
        2  #3cb44b  0.026925  48.333334 N, 131.666667 W
        3  #ffe119  0.025561  1.666666 S, 15 E
        4  #f58231  0.021834  68.333334 N, 128.333333 E
      Other land      0.081784

      """,
  )
}

// The default size is too slow for these tests, so test/run.sh checks it.
test "the defaults are seed 1, with 0.3 land, seen from 0 N, 0 E" with scenarios {
  with_tool(() => {
    expect run_command("out --size 1").stdout.lines()[..3].join("\n") == """
      Seed            1
      Globe faces     0 N, 0 E
      Land requested  0.300000
      """
  })
}

test "the land fraction is rounded to the nearest millionth" with scenarios {
  (given, rounded) = each(
    ("0.0000004", "0.000000"),
    ("0.0000006", "0.000001"),
    ("0.1234564", "0.123456"),
    ("0.1234566", "0.123457"),
    ("0.9999996", "1.000000"),
  )
  with_tool(() => {
    expect run_command("out --size 1 --land {given}").stdout.lines()[2]
      == "Land requested  {rounded}"
  })
}

// As a float, some of these are a little under their exact value, as 0.000249 is.
test "every fraction of six places is kept as it is" {
  for share in 0..=1_000_000 { expect to_share(F64(share) / 1e6) == share }
}

test "the view is rounded to the nearest microdegree, and 180 E is called 180 W" with scenarios {
  (lat, lon, faces) = each(
    ("10.0000004", "20.0000006", "10 N, 20.000001 E"),
    ("10.0000006", "20.0000004", "10.000001 N, 20 E"),
    ("-10.0000004", "-20.0000006", "10 S, 20.000001 W"),
    ("-10.0000006", "-20.0000004", "10.000001 S, 20 W"),
    ("-0.0000004", "-0.0000004", "0 N, 0 E"),
    ("90", "180", "90 N, 180 W"),
    ("-90", "-180", "90 S, 180 W"),
    ("0", "179.9999996", "0 N, 180 W"),
  )
  with_tool(() => {
    expect run_command("out --size 1 --lat {lat} --lon {lon}").stdout.lines()[1]
      == "Globe faces     {faces}"
  })
}

test "a half goes away from 0, by the decimal number that was typed" with scenarios {
  (size, typed, rounded, line, reached) = each(
    (
      8,
      "--lat -32.5000065 --lon 64.0385575",
      "--lat -32.500007 --lon 64.038558",
      "Globe faces     32.500007 S, 64.038558 E",
      "0.299093",
    ),
    (
      8,
      "--lat 32.500006499999 --lon -1.302500035e2",
      "--lat 32.500006 --lon -130.250004",
      "Globe faces     32.500006 N, 130.250004 W",
      "0.299093",
    ),
    (50, "--centre 66.5999995", "--centre 66.6", "Map centre      68.4 E", "0.299915"),
    (50, "--centre -66.6000005", "--centre -66.600001", "Map centre      68.4 W", "0.299915"),
    (32, "--land 0.2559085", "--land 0.255909", "Land requested  0.255909", "0.256146"),
    (
      8,
      "--lat +.5e-6 --lon -5.E-7",
      "--lat 0.000001 --lon -0.000001",
      "Globe faces     0.000001 N, 0.000001 W",
      "0.299093",
    ),
    (8, "--lat -1e-320 --lon 0179.99999950", "--lon 180", "Globe faces     0 N, 180 W", "0.299093"),
  )
  with_tool(() => {
    expect_same_files("--size {size} {typed}", "--size {size} {rounded}")
    expect read_legend("a").contains("\n{line}\n")
    expect read_legend("a").contains("\nLand reached    {reached}\n")
  })
}

// Reads a number as it would be typed: so many millionths, and then more digits.
fn type_in(count: Int, more_digits: Str) -> F64 {
  "{count / 1_000_000}.{(count % 1_000_000).zero_pad(6)}{more_digits}".to_float()
    else panic("it's a number")
}

// Floats go wrong for only a few halves in a hundred, so each run tries a thousand in a row.
test "every option goes to the nearest millionth, up to 15 digits, and a half away from 0" (
  first: u32,
) {
  for next in Int(first)..Int(first) + 1000 {
    (share, north, east) = (next % 1_000_000, next % 90_000_000, next % 179_999_999)
    for (digits, added) in [("499999", 0), ("500000", 1), ("500001", 1)] {
      expect to_share(type_in(share, digits)) == share + added
      for sign in [1, -1] {
        (lat, lon) = (F64(sign) * type_in(north, digits), F64(sign) * type_in(east, digits))
        latitude = sign * (north + added) * sphere.microdegree
        longitude = sign * (east + added) * sphere.microdegree
        expect Position.from_degrees(lat, lon) == Position { latitude, longitude }
        expect sphere.longitude_from_degrees(lon) == longitude
      }
    }
  }
}

test "a value that's out of range is refused by name" with scenarios {
  (option, value) = each(
    ("--land", "-0.1"),
    ("--land", "1.01"),
    ("--land", "nan"),
    ("--size", "0"),
    ("--size", "90000001"),
    ("--seed", "-1"),
    ("--lat", "90.5"),
    ("--lat", "-91"),
    ("--lon", "180.5"),
    ("--lon", "-180.5"),
    ("--lon", "-inf"),
    ("--centre", "180.0000001"),
    ("--centre", "-202.5"),
    ("--centre", "nan"),
    ("--centre", "east"),
    ("--masses", "0"),
    ("--masses", "-1"),
    ("--masses", "-99999999999999999999"),
    ("--masses", "1.5"),
    ("--masses", "all"),
    ("--face", "0"),
    ("--face", "-1"),
    ("--face", "1.5"),
  )
  with_tool(() => {
    outcome = run_command("out {option} {value}")
    expect outcome.exit_code == 2 and outcome.stderr.contains(option) and outcome.stdout == ""
    expect read_file_bytes("out/map.ppm") is none
  })
}

test "a folder that can't be made is reported" with scenarios {
  (text, size) = each(("", 2), ("mine\n", 8))
  with_tool(() => {
    scenarios.write_file("taken", text)
    expect run_command("taken --size {size}")
      == CommandResult { exit_code: 1, stderr: "planet: \"taken\": it isn't a folder\n" }
    expect read_file("taken") == text
  })
}

test "a folder's name can end in /., whether or not the folder exists yet" with scenarios {
  (given, folder) = each(
    ("world/.", "world"),
    ("world/./.", "world"),
    ("new/world/.", "new/world"),
    ("/here/world/.", "world"),
    ("./.", "/here"),
  )
  (options, reached) = each(
    ("--seed 3 --size 64", "0.299905"),
    ("--seed 6 --size 64 --masses 2 --face 2", "0.300061"),
    ("--size 8", "0.299093"),
  )
  exists = each(false, true)
  with_tool(() => {
    if exists {
      scenarios.write_file("{folder}/legend.txt", "Seed            77\n")
      scenarios.write_file("{folder}/notes.txt", "mine\n")
    }

    outcome = run_command("{given} {options}")
    expect outcome == run_command("plain {options}")
    expect outcome.stdout.lines()[3] == "Land reached    {reached}"
    expect files_in(folder) == files_in("plain")
    if exists { expect read_file("{folder}/notes.txt") == "mine\n" }
  })
}

test "two runs into one folder act as if one ran after the other" with scenarios {
  set_time_limit(120s)  // The second run tries the lock all through each pause of the first.
  (first, second) = (each("", " --masses 2"), each("", " --masses 3"))
  with_tool(() => check_concurrent("out --seed 1 --size 3{first}", "out --seed 2 --size 3{second}"))
}

test "a run that's cut short never leaves files of two planets side by side" with scenarios {
  (earlier, later) = (each("", " --masses 2"), each("", " --masses 3"))
  with_tool(() => {
    make("out --seed 1 --size 3{earlier}")
    make("old --seed 1 --size 3{earlier}")
    make("new --seed 2 --size 3{later}")
    outcome = simulate(() => run_command("out --seed 2 --size 3{later}"))

    var names: List<Text> = ["map.ppm", "globe.ppm", "legend.txt"]
    left = (names + ["masses.ppm"]).filter(name => read_file_bytes("out/{name}") is not none)
    if later != "" { names.push("masses.ppm") }
    is_old = left.all(name => read_file_bytes("out/{name}") == read_file_bytes("old/{name}"))
    is_new = left.all(name => read_file_bytes("out/{name}") == read_file_bytes("new/{name}"))
    expect is_old or is_new
    if outcome.exit_code == 0 { expect is_new and left == names }
  })
}

fn move(from: Path, to: Path) { main_host().run_function(() => io.rename(from, to)) }

test "a run whose folder is moved aside finishes there, and leaves the next run's planet alone"
    with scenarios {
  with_tool(() => {
    make("first --seed 1 --size 3")
    make("second --seed 2 --size 4")

    // By then, it has begun to save the map.
    (outcome, _) = sim.pause_at_file_operation(
      30,
      1m,
      () => run_command("w --size 3"),
      _ => {
        move("w", "old")
        make("w --seed 2 --size 4")
      },
    )

    expect files_in("w") == files_in("second")
    expect outcome.exit_code == 0 and files_in("old") == files_in("first")
  })
}

fn point_link(at: Path, to: Path) {
  main_host().run_function(() => {
    io.remove(at)
    file_details.make_symlink(to, at)
  })
}

// The ways for the folder b/w to take the name that a run was given for a/w, and where each is
// then.
table Takeover   | given: Str | own: Str | other: Str {
  folder_moved   | "a/w"      | "old"    | "a/w"
  parent_moved   | "a/w"      | "old/w"  | "a/w"
  folder_removed | "a/w"      | "old"    | "a/w"
  link_repointed | "link"     | "a/w"    | "b/w"
}

fn Takeover.happen(self) {
  match self {
    :folder_moved => move("a/w", "old")
    :parent_moved => move("a", "old")
    :folder_removed => main_host().run_function(() => io.remove_tree("a/w"))
    :link_repointed => return point_link("link", "b/w")
  }

  if self is :parent_moved { move("b", "a") } else { move("b/w", "a/w") }
}

// Fills the folder with files that stand for a finished planet.
fn write_planet(folder: Str, text: Str) {
  for name in file_names { scenarios.write_file("{folder}/{name}", text) }
}

// A run's first few file operations make its folder and open it. They're the moment that it starts.
const operations_to_open = 5

// Calls `attempt` with the number of each file operation of a run after the first few, until it
// returns false for one that the run doesn't reach. The folders a, b and old go between calls.
fn at_each_operation(skipped: Int, attempt: fn(Int) -> Bool) {
  var operation = skipped + 1
  while attempt(operation) {
    operation += 1
    main_host().run_function(() => for name in ["a", "b", "old"] { io.remove_tree("./{name}") })
  }

  expect operation > 30  // So the run did get as far as saving.
}

test "a run keeps to its folder, whenever and however another takes the name" with scenarios {
  takeover = each(Takeover.all)
  (options, is_new) = each(("--size 2", true), ("--size 2 --masses 1 --face 1", false))
  with_tool(() => {
    make("wanted {options}")
    at_each_operation(operations_to_open, operation => {
      main_host().run_function(() => io.make_folders("a"))
      if not is_new or takeover is :link_repointed { write_planet("a/w", "earlier") }
      write_planet("b/w", "finished")
      point_link("link", "a/w")
      finished = files_in("b/w")

      (outcome, some(_)) = sim.pause_at_file_operation(
        operation,
        1m,
        () => run_command("{takeover.given} {options}"),
        _ => takeover.happen(),
      ) else return false

      expect files_in(takeover.other) == finished
      if takeover is not :folder_removed {
        expect outcome.exit_code == 0 and files_in(takeover.own) == files_in("wanted")
      } else if outcome.exit_code != 0 {
        expect outcome.exit_code == 1 and outcome.stderr.contains("\"a/w")
      }

      true
    })
  })
}

test "a --face run into a missing folder leaves alone a planet that has come there since"
    with scenarios {
  name = each(file_names)
  with_tool(() => {
    scenarios.write_file("b/{name}", "finished")
    finished = files_in("b")

    // Its first operation finds that the folder is missing.
    (outcome, _) = sim.pause_at_file_operation(
      2,
      1m,
      () => run_command("w --size 2 --face 1"),
      _ => move("b", "w"),
    )

    expect outcome == gave_way("w") and files_in("w") == finished
  })
}

fn gave_way(folder: Str) -> CommandResult {
  reason = "another run has saved there since this one began, so nothing was changed"
  CommandResult { exit_code: 1, stderr: "planet: {folder}: {reason}\n" }
}

test "a link in a file's place is replaced, so the planet that it leads to stays whole"
    with scenarios {
  with_tool(() => {
    write_planet("w/kept", "finished")
    finished = files_in("w/kept")
    for name in file_names { point_link("w/{name}", system.any_path("kept/{name}")) }

    expect run_command("w --size 2 --masses 1") == run_command("plain --size 2 --masses 1")
    expect files_in("w") == files_in("plain") and files_in("w/kept") == finished
  })
}

// Locking the folder takes three more: to open it again, to look at it, and to lock it.
const operations_to_lock = operations_to_open + 3

test "a run that starts at any point of another leaves its own planet" with scenarios {
  (earlier, later) = (each("", " --face 1"), each("", " --face 1"))
  is_new = each(true, false)
  with_tool(() => {
    make("wanted --seed 2 --size 3{later}")
    at_each_operation(operations_to_lock, operation => {
      if not is_new { write_planet("a", "earlier") }

      (outcome, some(second)) = sim.pause_at_file_operation(
        operation,
        1m,
        () => run_command("a --size 2 --masses 1{earlier}"),
        _ => start_for("a --seed 2 --size 3{later}", 100ms),
      ) else return false

      expect second.wait_for_exit(1m) == 0 and files_in("a") == files_in("wanted")
      expect outcome.exit_code == 0 or (is_new and earlier != "" and outcome == gave_way("a"))
      true
    })
  })
}

// Starts a run, and gives it this long. One that needn't wait takes about 60 ms.
fn start_for(arguments: Str, time: Duration) -> scenarios.HostProcess {
  process = scenarios.start_command(arguments)
  _ = process.wait_for_exit(time)
  process
}

test "a --face run into a missing folder gives way to a later run that has saved there"
    with scenarios {
  with_tool(() => {
    make("wanted --seed 2 --size 3")
    (outcome, _) = sim.pause_at_file_operation(
      2,
      1m,
      () => run_command("w --size 2 --face 1"),
      _ => make("w --seed 2 --size 3"),
    )

    expect outcome == gave_way("w") and files_in("w") == files_in("wanted")
  })
}

test "a slow disk doesn't let a later run get ahead" with scenarios {
  with_tool(() => {
    make("wanted --seed 2 --size 3")
    scenarios.set_disk_fault(:slow(2s))
    first = start_for("w --size 2", 500ms)
    scenarios.set_disk_fault(:ok)
    make("w --seed 2 --size 3")
    expect first.wait_for_exit(1m) == 0 and files_in("w") == files_in("wanted")
  })
}

test "a run that has been waiting goes before one that starts just after the folder comes free"
    with scenarios {
  with_tool(() => {
    make("wanted --seed 3 --size 3")
    waited = each(500ms, 3s, 8s, 12s)
    (_, some(second)) = sim.pause_at_file_operation(
      30,
      1m,
      () => run_command("w --size 2"),
      _ => start_for("w --seed 2 --size 2", waited),
    ) else panic("a run has more operations than that")

    scenarios.wait(2ms)
    make("w --seed 3 --size 3")
    expect second.wait_for_exit(1m) == 0 and files_in("w") == files_in("wanted")
    expect second.stderr()
      == if waited > 10s { "planet: waiting for another run to finish in w\n" } else { "" }
  })
}

test "runs into different folders don't wait for each other" with scenarios {
  other = each("a/v", "a", "a/w/inner")
  with_tool(() => {
    (outcome, code) = sim.pause_at_file_operation(
      30,
      1m,
      () => run_command("a/w --size 2"),
      _ => scenarios.start_command("{other} --size 2").wait_for_exit(1s) else -1,
    )

    expect outcome.exit_code == 0 and code == 0
  })
}

test "a run without --masses removes an earlier masses.ppm" with scenarios {
  with_tool(() => {
    make("out --size 3 --masses 1")
    expect read_file_bytes("out/masses.ppm") is not none
    make("out --size 3")
    expect read_file_bytes("out/masses.ppm") is none
  })
}

test "a wrong --face, --masses or --centre makes and changes nothing" with scenarios {
  (options, message) = each(
    ("--seed 201 --size 6 --face 12", "--face: this planet has 11 land masses"),
    ("--seed 201 --size 6 --face 12 --masses 20", "--face: this planet has 11 land masses"),
    ("--seed 201 --size 6 --face 99999999999999999999", "--face: this planet has 11 land masses"),
    ("--land 1 --size 2 --face 2", "--face: this planet has 1 land mass"),
    ("--land 0 --size 2 --face 1", "--face: this planet has 0 land masses"),
    ("--land 0 --size 8 --face 1", "--face: this planet has 0 land masses"),
    ("--seed 6 --size 64 --face 1 --lat 0", "--face can't be given with --lat or --lon"),
    ("--size 2 --lon 0 --face 1", "--face can't be given with --lat or --lon"),
    ("--size 2 --face 0", "--face has to be a whole number of 1 or more"),
    ("--size 2 --masses 2.0", "--masses has to be a whole number of 1 or more"),
    ("--size 8 --centre -202.5", "--centre: has to be from -180 to 180"),
    ("--size 8 --centre east", "--centre has to be a number, such as 0.5 or 1e-8"),
  )
  with_tool(() => {
    make("out --size 3 --masses 1")
    before = files_in("out")
    for folder in ["out", "new/out"] {
      outcome = run_command("{folder} {options}")
      expect outcome == CommandResult { exit_code: 2, stderr: "planet: {message} (see --help)\n" }
    }

    expect files_in("out") == before

    // That would fail if there were a folder of this name.
    scenarios.write_file("new", "")
    expect run_command("new --size 1").stderr == "planet: \"new\": it isn't a folder\n"
  })
}

test "a run without --masses removes a half-saved masses.ppm, and no other file" with scenarios {
  with_tool(() => {
    half_saved = "out/.masses.ppm.0da1e4ff72638a34.saving~"
    others = ["out/.masses.ppm.bak", "out/.notes.txt.0da1e4ff72638a34.saving~"]
    make("out --size 1")
    scenarios.write_file(half_saved, "P6")
    for name in others { scenarios.write_file(name, "mine") }

    make("out --size 1")
    expect read_file(half_saved) is none and others.all(name => read_file(name) == "mine")
  })
}
