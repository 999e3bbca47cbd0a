import ./shares { whole }
import ./sphere { degree }

test "the level is the nearest one, whether that gives too much or too little" {
  survey = Survey { areas: [40, 30, 20, 10] }
  expect survey.level_for(0) == 4
  expect survey.level_for(30_000_000) == 2
  expect survey.level_for(44_000_000) == 2
  expect survey.level_for(46_000_000) == 1
  expect survey.level_for(fine_whole) == 0
}

test "a flat planet is all sea or all land, and all sea on a tie" {
  survey = Survey { areas: [0, 8, 0] }
  expect survey.level_for(50_000_000) == 3
  expect survey.level_for(50_000_001) == 1
}

test "a survey counts each cell once, at its height" (seed: u64) {
  relief = Relief.new(seed)
  grid = Grid { rows: 3 }
  var areas = Survey.of(relief, grid).areas
  for row, latitude in [60 * degree, 0, -60 * degree] {
    for longitude in -150 * degree..180 * degree by 60 * degree {
      areas[relief.height_at(sphere.Position { latitude, longitude })] -= grid.cell_area(row)
    }
  }

  expect areas.sum() == 0
}

test "the share above a level is rounded to the nearest millionth" {
  survey = Survey { areas: [5, 5, 5] }
  expect List.filled_by(4, level => survey.share_above(level)) == [whole, 666_667, 333_333, 0]
}
