// The bands of height on the saved map, each of which has its own color and its share of the
// surface.
import codec
import server/scenarios
import ../grid { Cell, Grid }
import ../main { with_tool }
import ../relief { Relief }
import ../shares { Share, whole }
import ./images { read_image }
import ./runs { SmallSize, make, read_legend }

test "the map uses every color in the legend, and no other" with scenarios {
  with_tool(() => {
    make("out --size 24")
    colors = read_image("out/map.ppm", 48, 24).bytes.chunks(3).map(pixel => "#{codec.hex(pixel)}")
    listed =
      read_legend("out").words().filter(word => word.starts_with("#")).map(word => Text(word))
    expect Set.of(colors) == Set.of(listed)
  })
}

// Returns the share of the surface that each band should cover, together with those above it. The
// percentages are written out again here, so that a slip in terrain.stet can't change both.
fn shares_from_top(land: F64) -> List<F64> {
  of_land = [2.0, 5.0, 12.0, 24.0, 42.0, 66.0, 93.0, 100.0].map(percent => land * percent / 100.0)
  of_sea = [6.0, 16.0, 34.0, 60.0, 84.0, 100.0].map(percent => (1.0 - land) * percent / 100.0)
  of_land + of_sea.map(share => land + share)
}

test "each band has its share of the land or of the sea, and snow has 2% of the land"
    with scenarios {
  land = each(0.1, 0.3, 0.8)
  with_tool(() => {
    make("out --land {land} --size 48")
    flat = read_image("out/map.ppm", 96, 48)
    for band, share in shares_from_top(land) {
      // That's the area of two pixels, and less than 1% of the land or of the sea.
      expect (flat.area_where((x, y) => flat.band(x, y) <= band) - share).abs() < 0.0007
    }
  })
}

data Spot { height: Int, area: F64, band: Int }

fn make_spots(seed: u64, land: Share, size: SmallSize) -> List<Spot> {
  make("out --seed {seed} --land {F64(land) / 1e6} --size {size}")
  flat = read_image("out/map.ppm", 2 * size, size)
  ground = Relief.new(seed)
  var spots = List<Spot>()
  for row in 0..size {
    for column in 0..2 * size {
      height = ground.height_at(Grid { rows: size }.centre_of(Cell { column, row }))
      spots.push(Spot { height, area: flat.pixel_area(row), band: flat.band(column, row) })
    }
  }

  spots
}

fn area_of(spots: [Spot], is_counted: fn(Spot) -> Bool) -> F64 {
  var area = 0.0
  for spot in spots {
    if is_counted(spot) { area += spot.area }
  }

  area
}

// Returns all the areas that a level can leave above it, from least to most.
fn possible_areas(spots: [Spot]) -> List<F64> {
  var areas = spots.map(lowest => area_of(spots, spot => spot.height >= lowest.height))
  areas.push(0.0)
  areas.sorted_by(area => area)
}

fn expect_nearest_bands(seed: u64, land: Share, size: SmallSize) {
  spots = make_spots(seed, land, size)
  expect spots.all(a => spots.all(b => a.height < b.height or a.band <= b.band))

  possible = possible_areas(spots)
  for band, share in shares_from_top(F64(land) / 1e6) {
    reached = area_of(spots, spot => spot.band <= band)
    expect possible.all(area => (reached - share).abs() <= (area - share).abs() + 1e-8)
  }
}

test "the bands go by height, and no other level would bring one nearer to its share" (
  seed: u64,
  land: Share,
  size: SmallSize,
) with scenarios {
  with_tool(() => expect_nearest_bands(seed, land, size))
}

// A slight error in a share only shows when that's about halfway between two possible areas. So
// this finds the request that puts a band's share there, and tries the millionths on either side.
test "a band gets the nearer of two levels, even when it's a close call" (
  seed: u64,
  size: SmallSize,
  pick: u8,
) with scenarios {
  with_tool(() => {
    possible = possible_areas(make_spots(seed, 0, size))
    step = Int(pick) % (possible.size - 1)
    halfway = (possible[step] + possible[step + 1]) / 2.0
    for band, least in shares_from_top(0.0) {
      most = shares_from_top(1.0)[band]
      if not (least < halfway < most) { continue }

      land = ((halfway - least) / (most - least) * 1e6).to_int_clamped(0, whole - 1)
      expect_nearest_bands(seed, land, size)
      expect_nearest_bands(seed, land + 1, size)
    }
  })
}
