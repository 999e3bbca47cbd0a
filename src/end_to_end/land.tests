// How much of the saved map is land, and how its ground goes with the seed.
import server/scenarios
import ../main { with_tool }
import ../options { Fraction }
import ./images { read_image }
import ./runs { SmallSize, make, read_legend }

test "the map has the land that was asked for, by area" with scenarios {
  land = each(0.02, 0.3, 0.5, 0.95)
  with_tool(() => {
    make("out --seed {each(0, 7)} --land {land} --size 40")
    expect (read_image("out/map.ppm", 80, 40).land_fraction() - land).abs() < 0.001
  })
}

test "an ocean world has no land, and a dry world has no sea" with scenarios {
  size = each(1, 2, 25)
  with_tool(() => {
    make("wet --land 0 --size {size}")
    expect read_image("wet/map.ppm", 2 * size, size).land_fraction() == 0.0
    make("dry --land 1 --size {size}")
    expect read_image("dry/map.ppm", 2 * size, size).land_fraction() > 1.0 - 1e-9
  })
}

test "the legend gives the land that the map has, even when that misses the request"
    with scenarios {
  size = each(1, 2, 3, 24)
  with_tool(() => {
    make("out --land 0.37 --size {size}")
    reported = read_legend("out").lines()[3].strip_prefix("Land reached    ")?.to_float()
      else panic("the fourth line has the fraction")
    expect (read_image("out/map.ppm", 2 * size, size).land_fraction() - reported).abs() < 1e-6
  })
}

test "more land never turns a land pixel into sea" (
  seed: u64,
  a: Fraction,
  b: Fraction,
  size: SmallSize,
) with scenarios {
  with_tool(() => {
    make("less --seed {seed} --size {size} --land {min(a, b)}")
    make("more --seed {seed} --size {size} --land {max(a, b)}")
    less = read_image("less/map.ppm", 2 * size, size)
    more = read_image("more/map.ppm", 2 * size, size)
    expect less.area_where((x, y) => less.is_land(x, y) and not more.is_land(x, y)) == 0.0
  })
}

test "the seed decides the planet" with scenarios {
  with_tool(() => {
    make("a --seed 5 --size 8")
    make("b --seed 5 --size 8")
    make("c --seed 18446744073709551615 --size 8")
    expect read_image("a/map.ppm", 16, 8) == read_image("b/map.ppm", 16, 8)
    expect read_image("a/map.ppm", 16, 8) != read_image("c/map.ppm", 16, 8)
  })
}

// Each pixel of the small map has the same centre as the middle one of nine in the large map. Their
// bands can differ, since the levels are set from each map's own pixels, but not their order.
test "a seed has the same ground at every size" (seed: u64, size: SmallSize) with scenarios {
  with_tool(() => {
    make("small --seed {seed} --size {size}")
    make("large --seed {seed} --size {3 * size}")
    small = read_image("small/map.ppm", 2 * size, size)
    large = read_image("large/map.ppm", 6 * size, 3 * size)
    var bands = Set<(Int, Int)>()
    for y in 0..size {
      for x in 0..2 * size {
        bands.add((small.band(x, y), large.band(3 * x + 1, 3 * y + 1)))
      }
    }

    expect bands.all(a => bands.all(b => a.0 >= b.0 or a.1 <= b.1))
  })
}
