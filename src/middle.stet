// Picks the cell that stands for a land mass. The average of its cells won't do, since that can lie
// in a gulf or a lake.
import vectors { Vec2, vec3 }
import extra/space
import ./grid { Cell, Grid }
import ./sphere { Point }
import ./strips { Strip, cover }

// Distances that differ by no more than this, in planet radii, are a tie.
const tolerance = 1e-6

// The cosine and sine of each row's latitude and each column's longitude, which would be slow to
// work out for every cell. They're of the true centres, which aren't rounded to a microdegree.
pub type Centres { rows: List<Vec2<F64>>, columns: List<Vec2<F64>> }

pub fn Centres.of(grid: Grid) -> Centres {
  step = 180.0 / F64(grid.rows)
  rows = List.filled_by(grid.rows, i => space.direction_from_degrees(90.0 - (F64(i) + 0.5) * step))
  columns =
    List.filled_by(grid.columns(), i => space.direction_from_degrees((F64(i) + 0.5) * step - 180.0))
  Centres { rows, columns }
}

fn Centres.point(self, column: Int, row: Int) -> Point {
  sphere.point_from(@rows[row], @columns[column])
}

// Returns the average of the strips' centres, weighted by area. It's inside the sphere.
fn Centres.average(self, strips: [Strip]) -> Point {
  var total = vec3(0.0, 0.0, 0.0), total_weight = 0.0
  for strip in strips {
    var sum = vec3(0.0, 0.0, 0.0)
    for column in strip.start..strip.end { sum += @point(column, strip.row) }

    // A cell's area is in proportion to the cosine of its latitude.
    weight = @rows[strip.row].x
    total += sum * weight
    total_weight += weight * F64(strip.end - strip.start)
  }

  total / total_weight
}

// Returns the strips' first cell that's nearest to their average, or that ties with the nearest.
pub fn Centres.middle_of(self, strips: [Strip]) -> Cell {
  require not strips.is_empty()
  claim cover(strips, result)

  average = @average(strips)
  var least = F64.infinity()
  for strip in strips {
    for column in strip.start..strip.end {
      least = min(least, (@point(column, strip.row) - average).length())
    }
  }

  for strip in strips {
    for column in strip.start..strip.end {
      if (@point(column, strip.row) - average).length() <= least + tolerance {
        return Cell { column, row: strip.row }
      }
    }
  }

  panic("some cell is the nearest")
}
