// The saved map has no seam at the date line, and no pinch at the poles.
import server/scenarios
import ../main { with_tool }
import ./images { Image, read_image }
import ./runs { make }

// One planet may have a cliff anywhere, so the tests of seams add up the steps on many. Each map is
// 32 by 16 pixels.
fn make_many_maps() -> List<Image> {
  var maps = List<Image>()
  for seed in 0..100 {
    make("out --seed {seed} --land 0.5 --size 16")
    maps.push(read_image("out/map.ppm", 32, 16))
  }

  maps
}

// Returns how many bands lie between two pixels, on average over the maps and over `count` pairs.
fn mean_step(maps: [Image], count: Int, pair: fn(Int) -> ((Int, Int), (Int, Int))) -> F64 {
  var total = 0
  for i in 0..count {
    (from, to) = pair(i)
    total += maps.sum(flat => (flat.band(from.0, from.1) - flat.band(to.0, to.1)).abs())
  }

  F64(total) / F64(count * maps.size)
}

test "the saved map's sides meet as smoothly as any two columns do" with scenarios {
  with_tool(() => {
    maps = make_many_maps()
    usual = mean_step(maps, 31 * 16, i => ((i / 16, i % 16), (i / 16 + 1, i % 16)))
    over_date_line = mean_step(maps, 16, y => ((31, y), (0, y)))
    expect 0.8 < over_date_line / usual < 1.25
  })
}

test "the saved map closes up at each pole, with no pinch" with scenarios {
  with_tool(() => {
    maps = make_many_maps()
    usual = mean_step(maps, 32, x => ((x, 7), (x, 8)))
    for y in [0, 15] {
      // Opposite pixels of an outermost row are one row's height apart, by way of the pole.
      over_pole = mean_step(maps, 16, x => ((x, y), (x + 16, y)))
      expect 0.8 < over_pole / usual < 1.25

      // Neighbors in that row are a tenth as far apart, and differ by about a fifth as much.
      around_pole = mean_step(maps, 32, x => ((x, y), ((x + 1) % 32, y)))
      expect around_pole / usual < 0.25
    }
  })
}
