// These tests run the real main on a simulated machine, and look only at what a user would see.
import math { pi }
import server/scenarios { CommandResult, read_file_bytes, run_command }

fn with_tool(scene: fn()) { scenarios.run(main, autostart: false, scene) }

fn make(arguments: Str) { expect run_command(arguments).exit_code == 0 }

data Image { width: Int, height: Int, bytes: List<u8> }

fn read_image(path: Str, width: Int, height: Int) -> Image {
  file = read_file_bytes(path) else panic("{path} is missing")
  bytes = file.strip_prefix("P6\n{width} {height}\n255\n") else panic("the header is wrong")
  expect bytes.size == 3 * width * height
  Image { width, height, bytes }
}

fn Image.at(self, x: Int, y: Int) -> Color {
  start = 3 * (y * @width + x)
  ppm.rgb(@bytes[start], @bytes[start + 1], @bytes[start + 2])
}

// Weighs each pixel that isn't blue by the exact area of its band of latitude.
fn Image.land_fraction(self) -> F64 {
  var land = 0.0
  for y in 0..@height {
    band = ((pi * F64(y) / F64(@height)).cos() - (pi * F64(y + 1) / F64(@height)).cos()) / 2.0
    for x in 0..@width {
      if @at(x, y).blue < @at(x, y).green { land += band / F64(@width) }
    }
  }

  land
}

test "the map has the land that was asked for, by area" with scenarios {
  land = each(0.02, 0.3, 0.5, 0.95)
  with_tool(() => {
    make("out --seed {each(0, 7)} --land {land} --size 40")
    expect (read_image("out/map.ppm", 80, 40).land_fraction() - land).abs() < 0.001
  })
}

test "an ocean world has no land, and a dry world has no sea" with scenarios {
  size = each(1, 2, 25)
  with_tool(() => {
    make("wet --land 0 --size {size}")
    expect read_image("wet/map.ppm", 2 * size, size).land_fraction() == 0.0
    make("dry --land 1 --size {size}")
    expect read_image("dry/map.ppm", 2 * size, size).land_fraction() > 1.0 - 1e-9
  })
}

test "the seed decides the planet" with scenarios {
  with_tool(() => {
    make("a --seed 5 --size 8")
    make("b --seed 5 --size 8")
    make("c --seed 18446744073709551615 --size 8")
    expect read_image("a/map.ppm", 16, 8) == read_image("b/map.ppm", 16, 8)
    expect read_image("a/map.ppm", 16, 8) != read_image("c/map.ppm", 16, 8)
  })
}

test "a value that's out of range is refused by name" with scenarios {
  (option, value) = each(
    ("--land", "-0.1"),
    ("--land", "1.01"),
    ("--land", "nan"),
    ("--size", "0"),
    ("--size", "90000001"),
    ("--seed", "-1"),
  )
  with_tool(() => {
    outcome = run_command("out {option} {value}")
    expect outcome.exit_code == 2 and outcome.stderr.contains(option)
    expect read_file_bytes("out/map.ppm") is none
  })
}

test "a folder that can't be made is reported" with scenarios {
  with_tool(() => {
    scenarios.write_file("taken", "")
    expect run_command("taken --size 2")
      == CommandResult { exit_code: 1, stderr: "planet: \"taken\": it isn't a folder\n" }
  })
}
