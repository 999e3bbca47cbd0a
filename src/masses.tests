import ./grid { Cell, Grid }
import ./sketch { Sketch, SketchSize, Tenths }

fn Masses.cells_of(self, mass: Mass, sketch: Sketch) -> List<Cell> {
  sketch.cells().filter(cell => @regions.label_at(cell) == mass.label)
}

// A row at a pole has a quarter of the surface, and the middle one has half.
test "a mass's share is by area, and not by its number of cells" {
  masses = Masses.of(Sketch { rows: ["###...", "....##", "#....."] }.strips())
  expect masses.all.map(mass => mass.share) == [166_667, 125_000, 41_667]
  expect List.filled_by(4, count => masses.share_after(count)) == [333_333, 166_667, 41_667, 0]
}

test "the rest of the land is added up before it's rounded" {
  masses = Masses.of(Sketch { rows: ["#.#.#.", "......", "......"] }.strips())
  expect masses.all.map(mass => mass.share) == [41_667, 41_667, 41_667]
  expect masses.share_after(0) == 125_000 and masses.share_after(1) == 83_333
}

test "equal shares go by their first cells, even if the later mass is slightly larger" {
  // The first row has a speck at column 5, and the second has one at column 0, three times its
  // size.
  specks = [Cell { column: 5, row: 0 }, Cell { column: 0, row: 1 }]
  masses = Masses.of(Strips.where_true(Grid { rows: 2000 }, cell => specks.has(cell)))

  expect masses.all.map(mass => mass.share) == [0, 0]
  expect masses.all[0].area < masses.all[1].area
  expect masses.regions.label_at(specks[0]) == masses.all[0].label
}

test "the masses are the groups that walking finds, with their true shares, largest first" (
  seed: u64,
  size: SketchSize,
  tenths: Tenths,
) {
  sketch = Sketch.random(seed, size, tenths)
  masses = Masses.of(sketch.strips())
  found = masses.all.map(mass => (mass.share, masses.cells_of(mass, sketch)))
  expect found.map(((_, cells)) => cells).sorted_by(cells => (cells[0].row, cells[0].column))
    == sketch.walk()
  expect found == found.sorted_by(((share, cells)) => (-share, cells[0].row, cells[0].column))

  // That's half a millionth, and a little for the rounding of the rows' weights.
  for (share, cells) in found {
    expect (F64(share) / 1e6 - sketch.true_share(cells)).abs() < 0.51e-6
  }
}

test "all the masses together have the planet's share of land" (
  seed: u64,
  land: Share,
  size: SketchSize,
) {
  planet = Planet.new(seed, land, Grid { rows: size })
  expect Masses.of(Strips.of(planet)).share_after(0) == planet.land_reached
}

test "a mass's position is the centre of the cell that the slow model picks" (
  seed: u64,
  size: SketchSize,
  tenths: Tenths,
) {
  sketch = Sketch.random(seed, size, tenths)
  masses = Masses.of(sketch.strips())
  for mass in masses.all {
    expect mass.position == sketch.grid().centre_of(sketch.middle_of(masses.cells_of(mass, sketch)))
  }
}
