// Helpers that read a saved picture, and measure it without the program's own geometry.
import math { pi }
import server/scenarios { read_file_bytes }
import ../grid { Cell }
import ../ppm { Color }
import ../sketch { Sketch }
import ../terrain { Terrain }

pub data Image { width: Int, height: Int, bytes: List<u8> }

pub fn read_image(path: Str, width: Int, height: Int) -> Image {
  file = read_file_bytes(path) else panic("{path} is missing")
  bytes = file.strip_prefix("P6\n{width} {height}\n255\n") else panic("the header is wrong")
  expect bytes.size == 3 * width * height
  Image { width, height, bytes }
}

pub fn Image.at(self, x: Int, y: Int) -> Color {
  start = 3 * (y * @width + x)
  ppm.rgb(@bytes[start], @bytes[start + 1], @bytes[start + 2])
}

// Returns the place of the pixel's color in the legend, from 0 for snow to 13 for the abyss.
pub fn Image.band(self, x: Int, y: Int) -> Int {
  Terrain.all.find_where(terrain => terrain.color == @at(x, y)) else panic("it's in the legend")
}

pub fn Image.is_land(self, x: Int, y: Int) -> Bool { @at(x, y).blue < @at(x, y).green }

// Returns the exact share of the sphere that a pixel in this row of a map covers.
pub fn Image.pixel_area(self, y: Int) -> F64 {
  ring = ((pi * F64(y) / F64(@height)).cos() - (pi * F64(y + 1) / F64(@height)).cos()) / 2.0
  ring / F64(@width)
}

pub fn Image.area_where(self, is_counted: fn(Int, Int) -> Bool) -> F64 {
  var area = 0.0
  for y in 0..@height {
    for x in 0..@width {
      if is_counted(x, y) { area += @pixel_area(y) }
    }
  }

  area
}

pub fn Image.land_fraction(self) -> F64 { @area_where((x, y) => @is_land(x, y)) }

pub fn Image.sketch(self) -> Sketch {
  rows = List.filled_by(@height, y => {
    List.filled_by(@width, x => if @is_land(x, y) { "#" } else { "." }).join("")
  })

  Sketch { rows }
}

// Returns the map pixel at a latitude, and so many degrees east of the map's middle.
pub fn Image.cell_at(self, lat: F64, lon: F64) -> Cell {
  column = ((180.0 + lon) / 360.0 * F64(@width)).floor().to_int() else panic("it's finite")
  row = ((90.0 - lat) / 180.0 * F64(@height)).floor().to_int() else panic("it's finite")
  Cell { column: column.floor_mod(@width), row }
}

// Returns the column and row of the map that a globe pixel shows, or none if it shows space. These
// are the textbook formulas for the orthographic projection (Snyder, 20-14 and 20-15).
pub fn map_pixel_under(x: Int, y: Int, size: Int, lat: F64, lon: F64) -> (Int, Int)? {
  right = (F64(x) + 0.5) / (F64(size) / 2.0) - 1.0
  up = 1.0 - (F64(y) + 0.5) / (F64(size) / 2.0)
  rho = (right * right + up * up).sqrt()
  if rho > 1.0 { return none }

  facing = lat.to_radians()
  cos_c = rho.asin().cos()
  north = (cos_c * facing.sin() + up * facing.cos()).asin()
  east = lon.to_radians() + right.atan2(cos_c * facing.cos() - up * facing.sin())
  column = ((east / pi + 1.0) * F64(size)).floor().to_int() else panic("it's finite")
  row = ((0.5 - north / pi) * F64(size)).floor().to_int() else panic("it's finite")
  (column.floor_mod(2 * size), row)
}

// The globe faces a latitude, and a place that's so many degrees east of the map's middle.
pub fn expect_globe_to_show_the_map(folder: Str, size: Int, lat: F64, lon: F64) {
  flat = read_image("{folder}/map.ppm", 2 * size, size)
  round = read_image("{folder}/globe.ppm", size, size)
  for y in 0..size {
    for x in 0..size {
      expect round.at(x, y) == match map_pixel_under(x, y, size, lat, lon) {
        some((column, row)) => flat.at(column, row)
        none => ppm.rgb(0, 0, 0)
      }
    }
  }
}
