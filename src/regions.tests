import ./sketch { Sketch, SketchSize, Tenths }

// Returns the sketch with each land cell's label in place of its #.
fn labeled(rows: List<Text>) -> List<Text> {
  regions = Regions.of(Sketch { rows }.strips())
  List.filled_by(
    rows.size,
    row => List
      .filled_by(2 * rows.size, column => {
        if regions.label_at(Cell { column, row }) is some(label) { "{label}" } else { "." }
      })
      .join(""),
  )
}

test "land is joined across the date line, in the same row only" {
  expect labeled(["......", "#..#.#", "......"]) == ["......", "0..1.0", "......"]
  expect labeled([".....#", "#.....", ".....#"]) == [".....0", "1.....", ".....2"]
  expect labeled(["##"]) == ["00"]
}

test "a corner or a pole doesn't join land" {
  expect labeled(["#..#..", ".#..#.", "#..#.."]) == ["0..1..", ".2..3.", "4..5.."]
}

test "arms that only meet further south are one region" {
  expect labeled([".#.#.#..", ".#.#.#.#", ".#.###..", ".###...."])
    == [".0.0.0..", ".0.0.0.6", ".0.000..", ".000...."]
}

test "an island in a lake is a region of its own" {
  expect labeled([".#####....", ".#...#....", ".#.#.#....", ".#...#....", ".#####...."])
    == [".00000....", ".0...0....", ".0.4.0....", ".0...0....", ".00000...."]
}

test "the regions are the groups that walking finds" (seed: u64, size: SketchSize, tenths: Tenths) {
  sketch = Sketch.random(seed, size, tenths)
  regions = Regions.of(sketch.strips())
  land = sketch.cells().filter(cell => regions.label_at(cell) is not none)
  expect land.group_by(cell => regions.label_at(cell)).values() == sketch.walk()
}
