// Small maps for tests, drawn by hand or generated, with shapes that a planet would seldom have.
import random
import ./grid { Cell, Grid }
import ./strips { Strips }

// Each row has a # for land and a dot for sea, and is twice as long as there are rows.
pub data Sketch { rows: List<Text> }

pub type SketchSize = Int where 1 <= it <= 9

// How many cells in ten are land. Shapes are at their most tangled near six.
pub type Tenths = Int where 0 <= it <= 10

pub fn Sketch.random(seed: u64, size: SketchSize, tenths: Tenths) -> Sketch {
  var rng = random.new(seed), rows = List<Text>()
  for _ in 0..size {
    var row = ""
    for _ in 0..2 * size {
      row.add(if rng.below(10) < tenths { "#" } else { "." })
    }

    rows.push(row)
  }

  Sketch { rows }
}

pub fn Sketch.grid(self) -> Grid { Grid { rows: @rows.size } }

pub fn Sketch.is_land(self, cell: Cell) -> Bool { @rows[cell.row][cell.column] == '#' }

// Returns all the cells, in reading order.
pub fn Sketch.cells(self) -> List<Cell> {
  width = 2 * @rows.size
  List.filled_by(width * @rows.size, i => Cell { column: i % width, row: i / width })
}

pub fn Sketch.strips(self) -> Strips {
  Strips.of_rows(@grid(), row => @rows[row].bytes.map(mark => mark == '#'))
}
