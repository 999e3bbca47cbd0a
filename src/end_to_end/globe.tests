// The saved globe shows what the saved map does, from any view.
import math { pi }
import server/scenarios
import ../main { with_tool }
import ../options { DegreesEast, DegreesNorth }
import ./images { expect_globe_to_show_the_map, map_pixel_under, read_image }
import ./runs { SmallSize, make, read_legend }

test "each globe pixel is black space, or the map pixel that covers its point" with scenarios {
  (size, lat, lon) = each(
    (32, 0.0, 0.0),
    (33, 48.85, 2.35),
    (32, -33.9, 180.0),
    (31, 12.0, -179.0),
    (32, 90.0, 10.0),
    (32, -90.0, -77.0),
    (1, 5.0, 5.0),
  )
  with_tool(() => {
    make("out --land 0.5 --size {size} --lat {lat} --lon {lon}")
    expect_globe_to_show_the_map("out", size, lat, lon)
  })
}

test "the view changes neither the map nor the land in the legend" with scenarios {
  seed = each(0, 7)
  lat = each(-90.0, -33.9, 0.0, 48.85, 90.0)
  lon = each(-180.0, -60.0, 0.0, 151.2)
  with_tool(() => {
    make("front --seed {seed} --size 8")
    make("turned --seed {seed} --size 8 --lat {lat} --lon {lon}")
    expect read_image("turned/map.ppm", 16, 8) == read_image("front/map.ppm", 16, 8)
    expect read_legend("turned").lines()[2..] == read_legend("front").lines()[2..]
  })
}

test "a pole in the middle of the globe shows the map pixel just east of longitude 0"
    with scenarios {
  (lat, row) = each((90, 0), (-90, 4))
  with_tool(() => {
    make("out --seed 3 --size 5 --lat {lat} --lon {each(0, 90, 135, 180, -45, -135)}")
    flat = read_image("out/map.ppm", 10, 5)
    middle = read_image("out/globe.ppm", 5, 5).at(2, 2)

    // On this planet, no other pixel of the row has that color.
    expect List.filled_by(10, x => x).filter(x => flat.at(x, row) == middle) == [5]
  })
}

// The globe's lower right pixel is 35.2643897° east of its middle, and so just west of longitude 0.
test "a point that's a third of a microdegree off the coast is sea on the globe too"
    with scenarios {
  with_tool(() => {
    make("out --land 0.5 --size 2 --lon -35.26439")
    flat = read_image("out/map.ppm", 4, 2)
    expect not flat.is_land(1, 1) and flat.is_land(2, 1)
    expect read_image("out/globe.ppm", 2, 2).at(1, 1) == flat.at(1, 1)
  })
}

// Returns the views that put the point under a globe pixel on an edge between two of the map's
// columns, by turning the globe, or between two of its rows, by tilting it.
fn views_onto_edges(x: Int, y: Int, size: Int, lat: F64, lon: F64) -> List<(F64, F64)> {
  right = F64(2 * x + 1) / F64(size) - 1.0
  up = 1.0 - F64(2 * y + 1) / F64(size)
  if right * right + up * up > 1.0 { return [] }

  toward = (1.0 - right * right - up * up).sqrt()
  east = right.atan2(toward * lat.to_radians().cos() - up * lat.to_radians().sin()).to_degrees()
  var views = List<(F64, F64)>()
  for edge in 0..2 * size {
    views.push((lat, 180.0 * F64(edge) / F64(size) - 180.0 - east))
  }

  for edge in 1..size {
    sine = (pi * F64(edge) / F64(size)).cos() / (1.0 - right * right).sqrt()
    if sine.abs() <= 1.0 {
      views.push(((sine.asin() - up.atan2(toward)).to_degrees(), lon))
    }
  }

  views.filter(view => view.0.abs() <= 90.0 and view.1.abs() <= 180.0)
}

fn to_microdegree(degrees: F64) -> F64 { (degrees * 1e6).round() / 1e6 }

// A point hardly ever lands this near an edge by chance, except on a large globe. So the views are
// aimed at the edges, and miss them to either side, by what's lost in rounding to a microdegree.
test "a point beside an edge between map pixels shows the one on its own side" (
  seed: u64,
  size: SmallSize,
  pixel: (u8, u8),
  start: (DegreesNorth, DegreesEast),
) with scenarios {
  (x, y) = (Int(pixel.0) % size, Int(pixel.1) % size)
  with_tool(() => {
    for view in views_onto_edges(x, y, size, to_microdegree(start.0), to_microdegree(start.1)) {
      (lat, lon) = (to_microdegree(view.0), to_microdegree(view.1))
      (column, row) = map_pixel_under(x, y, size, lat, lon) else panic("it's on the disk")

      // The formulas can't place a point that's right on an edge, so globe.tests has those.
      nudges = [(-1e-10, -1e-10), (-1e-10, 1e-10), (1e-10, -1e-10), (1e-10, 1e-10)]
      if nudges.any(off => map_pixel_under(x, y, size, lat + off.0, lon + off.1) != (column, row)) {
        continue
      }

      make("out --seed {seed} --land 0.5 --size {size} --lat {lat} --lon {lon}")
      expect read_image("out/globe.ppm", size, size).at(x, y)
        == read_image("out/map.ppm", 2 * size, size).at(column, row)
    }
  })
}
