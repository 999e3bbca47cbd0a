// Small maps for tests, drawn by hand or generated, with shapes that a planet would seldom have.
import math { pi }
import random
import vectors { Vec3, vec3 }
import ./grid { Cell, Grid }
import ./strips { Strips }

// Each row has a # for land and a dot for sea, and is twice as long as there are rows.
pub data Sketch { rows: List<Text> }

pub type SketchSize = Int where 1 <= it <= 9

// How many cells in ten are land. Shapes are at their most tangled near six.
pub type Tenths = Int where 0 <= it <= 10

pub fn Sketch.random(seed: u64, size: SketchSize, tenths: Tenths) -> Sketch {
  var rng = random.new(seed), rows = List<Text>()
  for _ in 0..size {
    var row = ""
    for _ in 0..2 * size {
      row.add(if rng.below(10) < tenths { "#" } else { "." })
    }

    rows.push(row)
  }

  Sketch { rows }
}

pub fn Sketch.grid(self) -> Grid { Grid { rows: @rows.size } }

pub fn Sketch.is_land(self, cell: Cell) -> Bool { @rows[cell.row][cell.column] == '#' }

// Returns all the cells, in reading order.
pub fn Sketch.cells(self) -> List<Cell> {
  width = 2 * @rows.size
  List.filled_by(width * @rows.size, i => Cell { column: i % width, row: i / width })
}

pub fn Sketch.strips(self) -> Strips { Strips.where_true(@grid(), cell => @is_land(cell)) }

// The slow model: walks from each land cell that hasn't been reached, a step at a time. The groups
// come in the order of their first cells, and each is in reading order.
pub fn Sketch.walk(self) -> List<List<Cell>> {
  width = 2 * @rows.size
  var groups = List<List<Cell>>(), seen = Set<Cell>()
  for start in @cells() {
    var group = List<Cell>(), waiting: List<Cell> = [start]
    while waiting.pop() is some(cell) {
      if not @grid().has(cell) or not @is_land(cell) or seen.has(cell) { continue }

      seen.add(cell)
      group.push(cell)
      for (east, south) in [(1, 0), (-1, 0), (0, 1), (0, -1)] {
        waiting.push(Cell { column: (cell.column + east).floor_mod(width), row: cell.row + south })
      }
    }

    if not group.is_empty() {
      groups.push(group.sorted_by(cell => (cell.row, cell.column)))
    }
  }

  groups
}

// Returns the exact share of the sphere that the cells cover.
pub fn Sketch.true_share(self, cells: [Cell]) -> F64 {
  step = pi / F64(@rows.size)
  var share = 0.0
  for cell in cells {
    ring = ((step * F64(cell.row)).cos() - (step * F64(cell.row + 1)).cos()) / 2.0
    share += ring / F64(2 * @rows.size)
  }

  share
}

// The slow model of a mass's position, as NOTES.md defines it. The cells are in reading order.
pub fn Sketch.middle_of(self, cells: [Cell]) -> Cell {
  var average = vec3(0.0, 0.0, 0.0)
  whole_area = @true_share(cells)
  for cell in cells { average += @point(cell) * (@true_share([cell]) / whole_area) }

  distances = cells.map(cell => (@point(cell) - average).length())
  least = distances.min_by(distance => distance) else panic("a mass has a cell")
  cells[distances.find_where(distance => distance - least <= 1e-6) else panic("one is the least")]
}

fn Sketch.point(self, cell: Cell) -> Vec3<F64> {
  from_pole = pi * (F64(cell.row) + 0.5) / F64(@rows.size)
  around = pi * (F64(cell.column) + 0.5) / F64(@rows.size)
  vec3(from_pole.sin() * around.cos(), from_pole.sin() * around.sin(), from_pole.cos())
}
