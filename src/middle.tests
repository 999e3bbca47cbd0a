import ./sketch { Sketch }

fn middle(rows: List<Text>) -> (Int, Int) {
  sketch = Sketch { rows }
  cell = Centres.of(sketch.grid()).middle_of(sketch.strips().all)
  (cell.column, cell.row)
}

test "the middle of land that crosses the date line is there, and not across the world" {
  expect middle(["......", "##...#", "......"]) == (0, 1)
}

test "the middle of a ring is on the ring" {
  expect middle(["..........", "...###....", "...#.#....", "...###....", ".........."]) == (4, 1)
}

test "cells near a pole count for less" {
  // With equal weights, the five cells at the pole would draw the average up to their row.
  expect middle(["#####.....", "..#.......", "..#.......", "..........", ".........."]) == (2, 1)
}

test "a tie goes to the first cell in reading order" {
  expect middle(["....", ".##."]) == (1, 1)
  expect middle(["#..#", "#..#"]) == (0, 0)
  expect middle(["......", "######", "......"]) == (0, 1)
  expect middle(["######", "######", "######"]) == (0, 0)
}

// Beside the pole, neighbors are 1.23e-6 radii apart at size 2000, and 0.79e-6 at size 2500.
test "a cell ties with the nearest if it's no more than a millionth of a radius further" {
  strips = [Strip { row: 0, start: 10, end: 15 }]
  expect Centres.of(Grid { rows: 2000 }).middle_of(strips).column == 12
  expect Centres.of(Grid { rows: 2500 }).middle_of(strips).column == 11
}
