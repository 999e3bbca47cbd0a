// The options' defaults, their rounding, and the values that are refused.
import server/scenarios { CommandResult, read_file_bytes, run_command }
import ../main { with_tool }
import ./runs { expect_same_files, files_in, make, read_legend }

// The default size is too slow for these tests, so test/options.sh checks it.
test "the defaults are seed 1, with 0.3 land, seen from 0 N, 0 E" with scenarios {
  with_tool(() => {
    expect run_command("out --size 1").stdout.lines()[..3].join("\n") == """
      Seed            1
      Globe faces     0 N, 0 E
      Land requested  0.300000
      """
  })
}

test "the land fraction is rounded to the nearest millionth" with scenarios {
  (given, rounded) = each(
    ("0.0000004", "0.000000"),
    ("0.0000006", "0.000001"),
    ("0.1234564", "0.123456"),
    ("0.1234566", "0.123457"),
    ("0.9999996", "1.000000"),
  )
  with_tool(() => {
    expect run_command("out --size 1 --land {given}").stdout.lines()[2]
      == "Land requested  {rounded}"
  })
}

test "the view is rounded to the nearest microdegree, and 180 E is called 180 W" with scenarios {
  (lat, lon, faces) = each(
    ("10.0000004", "20.0000006", "10 N, 20.000001 E"),
    ("10.0000006", "20.0000004", "10.000001 N, 20 E"),
    ("-10.0000004", "-20.0000006", "10 S, 20.000001 W"),
    ("-10.0000006", "-20.0000004", "10.000001 S, 20 W"),
    ("-0.0000004", "-0.0000004", "0 N, 0 E"),
    ("90", "180", "90 N, 180 W"),
    ("-90", "-180", "90 S, 180 W"),
    ("0", "179.9999996", "0 N, 180 W"),
  )
  with_tool(() => {
    expect run_command("out --size 1 --lat {lat} --lon {lon}").stdout.lines()[1]
      == "Globe faces     {faces}"
  })
}

test "a half goes away from 0, by the decimal number that was typed" with scenarios {
  (size, typed, rounded, line, reached) = each(
    (
      8,
      "--lat -32.5000065 --lon 64.0385575",
      "--lat -32.500007 --lon 64.038558",
      "Globe faces     32.500007 S, 64.038558 E",
      "0.299093",
    ),
    (
      8,
      "--lat 32.500006499999 --lon -1.302500035e2",
      "--lat 32.500006 --lon -130.250004",
      "Globe faces     32.500006 N, 130.250004 W",
      "0.299093",
    ),
    (50, "--centre 66.5999995", "--centre 66.6", "Map centre      68.4 E", "0.299915"),
    (50, "--centre -66.6000005", "--centre -66.600001", "Map centre      68.4 W", "0.299915"),
    (32, "--land 0.2559085", "--land 0.255909", "Land requested  0.255909", "0.256146"),
    (
      8,
      "--lat +.5e-6 --lon -5.E-7",
      "--lat 0.000001 --lon -0.000001",
      "Globe faces     0.000001 N, 0.000001 W",
      "0.299093",
    ),
    (8, "--lat -1e-320 --lon 0179.99999950", "--lon 180", "Globe faces     0 N, 180 W", "0.299093"),
  )
  with_tool(() => {
    expect_same_files("--size {size} {typed}", "--size {size} {rounded}")
    expect read_legend("a").contains("\n{line}\n")
    expect read_legend("a").contains("\nLand reached    {reached}\n")
  })
}

test "a value that's out of range is refused by name" with scenarios {
  (option, value) = each(
    ("--land", "-0.1"),
    ("--land", "1.01"),
    ("--land", "nan"),
    ("--size", "0"),
    ("--size", "90000001"),
    ("--seed", "-1"),
    ("--lat", "90.5"),
    ("--lat", "-91"),
    ("--lon", "180.5"),
    ("--lon", "-180.5"),
    ("--lon", "-inf"),
    ("--centre", "180.0000001"),
    ("--centre", "-202.5"),
    ("--centre", "nan"),
    ("--centre", "east"),
    ("--masses", "0"),
    ("--masses", "-1"),
    ("--masses", "-99999999999999999999"),
    ("--masses", "1.5"),
    ("--masses", "all"),
    ("--face", "0"),
    ("--face", "-1"),
    ("--face", "1.5"),
  )
  with_tool(() => {
    outcome = run_command("out {option} {value}")
    expect outcome.exit_code == 2 and outcome.stderr.contains(option) and outcome.stdout == ""
    expect read_file_bytes("out/map.ppm") is none
  })
}

test "a wrong --face, --masses or --centre makes and changes nothing" with scenarios {
  (options, message) = each(
    ("--seed 201 --size 6 --face 12", "--face: this planet has 11 land masses"),
    ("--seed 201 --size 6 --face 12 --masses 20", "--face: this planet has 11 land masses"),
    ("--seed 201 --size 6 --face 99999999999999999999", "--face: this planet has 11 land masses"),
    ("--land 1 --size 2 --face 2", "--face: this planet has 1 land mass"),
    ("--land 0 --size 2 --face 1", "--face: this planet has 0 land masses"),
    ("--land 0 --size 8 --face 1", "--face: this planet has 0 land masses"),
    ("--seed 6 --size 64 --face 1 --lat 0", "--face can't be given with --lat or --lon"),
    ("--size 2 --lon 0 --face 1", "--face can't be given with --lat or --lon"),
    ("--size 2 --face 0", "--face has to be a whole number of 1 or more"),
    ("--size 2 --masses 2.0", "--masses has to be a whole number of 1 or more"),
    ("--size 8 --centre -202.5", "--centre: has to be from -180 to 180"),
    ("--size 8 --centre east", "--centre has to be a number, such as 0.5 or 1e-8"),
  )
  with_tool(() => {
    make("out --size 3 --masses 1")
    before = files_in("out")
    for folder in ["out", "new/out"] {
      outcome = run_command("{folder} {options}")
      expect outcome == CommandResult { exit_code: 2, stderr: "planet: {message} (see --help)\n" }
    }

    expect files_in("out") == before

    // That would fail if there were a folder of this name.
    scenarios.write_file("new", "")
    expect run_command("new --size 1").stderr == "planet: \"new\": it isn't a folder\n"
  })
}
