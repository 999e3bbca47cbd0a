// The planet as it's seen from space, in the orthographic projection.
import parallel
import vectors { vec3 }
import extra/space { Mat3 }
import ./grid { ImageSize }
import ./map
import ./planet { Planet }
import ./ppm { Color }
import ./sphere { Longitude, Position }

pub const background = ppm.rgb(0, 0, 0)

// The image is square, and the disk touches its sides. So the radius is `size` half-pixels.
pub type View { pub readonly size: ImageSize, tilt: Mat3<F64>, spin: Longitude }

// The tilt and then the spin take 0°N 0°E to the position that's faced, and keep north up. The spin
// is added to the longitude, which is exact. In the matrix, its rounding errors would move a point
// near a pole off its meridian.
pub fn View.new(facing: Position, size: ImageSize) -> View {
  tilt = Mat3.from_axis_cos_sin(vec3(0.0, -1.0, 0.0), sphere.direction(facing.latitude))
    else panic("the axis isn't zero")
  View { size, tilt, spin: facing.longitude }
}

// The pixel's centre is at 2x + 1 and 2y + 1 half-pixels, and the disk's is at `size` and `size`.
spec fn is_on_disk(x: Int, y: Int, size: Int) -> Bool {
  across = 2 * x + 1 - size
  down = 2 * y + 1 - size
  across * across + down * down <= size * size
}

// Returns the position under the pixel's centre, or none if that's off the disk.
pub fn View.position_under(self, x: Int, y: Int) -> Position? {
  require 0 <= x < @size and 0 <= y < @size
  claim (result is not none) == is_on_disk(x, y, @size)

  right = 2 * x + 1 - @size
  up = @size - 2 * y - 1
  depth_squared = @size * @size - right * right - up * up
  if depth_squared < 0 { return none }

  point = vec3(F64(depth_squared).sqrt(), F64(right), F64(up)) / F64(@size)
  Position.of(@tilt.apply(point)).turned_east(@spin)
}

fn pixel(planet: Planet, view: View, x: Int, y: Int) -> Color {
  require 0 <= x < view.size and 0 <= y < view.size

  position = view.position_under(x, y) else return background
  planet.terrain_at(position).color
}

pub fn draw_row(planet: Planet, view: View, y: Int) -> List<Color> {
  require 0 <= y < view.size
  claim result.size == view.size

  // The planet fills the disk, with no hole in it and nothing outside it.
  claim every x, color in result { (color != background) == is_on_disk(x, y, view.size) }

  // Each pixel of the planet has the color of the map pixel that covers its position.
  claim every x, color in result {
    if view.position_under(x, y) is some(position) {
      color == map.pixel(planet, planet.grid.cell_at(position))
    }
  }

  parallel.filled_by(view.size, x => pixel(planet, view, x, y))
}
