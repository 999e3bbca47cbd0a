import ./map
import ./shares { Share }
import ./sketch { Sketch, SketchSize, Tenths }

test "a strip runs from coast to coast, or to the date line" {
  expect Sketch { rows: ["##.#.#", "......", "######"] }.strips().all == [
    Strip { row: 0, start: 0, end: 2 },
    Strip { row: 0, start: 3, end: 4 },
    Strip { row: 0, start: 5, end: 6 },
    Strip { row: 2, start: 0, end: 6 },
  ]
}

test "a land cell is in just the strip that's found for it, and a sea cell is in none" (
  seed: u64,
  size: SketchSize,
  tenths: Tenths,
) {
  sketch = Sketch.random(seed, size, tenths)
  strips = sketch.strips()
  for cell in sketch.cells() {
    expect strips.all.count(strip => strip.has(cell)) == if sketch.is_land(cell) { 1 } else { 0 }
    expect strips.index_at(cell) == strips.all.find_where(strip => strip.has(cell))
  }
}

test "a planet's strips are the land on its map" (seed: u64, land: Share, size: SketchSize) {
  planet = Planet.new(seed, land, Grid { rows: size })
  strips = Strips.of(planet)
  for row in 0..size {
    for column, color in map.draw_row(planet, row) {
      expect (strips.index_at(Cell { column, row }) is not none) == (color.blue < color.green)
    }
  }
}
