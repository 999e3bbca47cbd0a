// The height of the ground, from noise that's sampled in three dimensions. The noise knows nothing
// of latitude or longitude, so the date line and the poles are places like any other.
import random
import vectors { vec3 }
import extra/perlin { Noise }
import ./sphere { Point, Position }

// Heights are whole numbers, so that the area at each one can be added up exactly.
pub const height_count = 65_536

pub type Height = Int where 0 <= it < height_count

// How far the currents move a point, in planet radii.
const drift = 0.16

pub type Relief { continents: Noise, currents: [Noise; 3] }

pub fn Relief.new(seed: u64) -> Relief {
  var rng = random.new(seed)
  continents = Noise { grid_spacing: 1.25, seed: rng.next(), octaves: 10, gain: 0.54 }
  currents = [new_current(rng.next()), new_current(rng.next()), new_current(rng.next())]
  Relief { continents, currents }
}

fn new_current(seed: u64) -> Noise { Noise { grid_spacing: 0.9, seed, octaves: 2 } }

pub fn Relief.height_at(self, position: Position) -> Height {
  point = position.point()

  // Moving the point first draws round blobs out into peninsulas and gulfs.
  current =
    vec3(sample(@currents[0], point), sample(@currents[1], point), sample(@currents[2], point))
  noise = sample(@continents, point + current * drift)
  height = (noise + 1.0) / 2.0 * F64(height_count - 1)
  height.to_int(0, height_count - 1) else panic("noise is from -1 to 1")
}

fn sample(noise: Noise, point: Point) -> F64 { noise.sample_3d(point.x, point.y, point.z) }
