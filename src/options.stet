// The command line. The comments on Options and its fields are the text of --help.
import cli
import ./grid { ImageSize }
import ./millionths
import ./shares { Share }
import ./sphere { Longitude, Position }

pub type Fraction = F64 where 0.0 <= it <= 1.0, "has to be from 0 to 1"
pub type DegreesNorth = F64 where -90.0 <= it <= 90.0, "has to be from -90 to 90"
pub type DegreesEast = F64 where -180.0 <= it <= 180.0, "has to be from -180 to 180"

// A whole number of 1 or more, however large.
pub data Count { value: Int } where value >= 1

pub Count is Shown, FromText {
  misfit = "has to be a whole number of 1 or more"

  fn text(self) -> Text { "{@value}" }

  fn read(text: Str) -> Count? {
    digits = text.trim_prefix("+")
    if digits.is_empty() or not digits.bytes.all(byte => byte.is_digit()) { return none }

    // No planet has as many masses as the largest Int, so any larger number means the same.
    value = digits.to_int() else Int.max_value()
    if value >= 1 { Count { value } } else { none }
  }
}

// Makes a planet, and saves map.ppm, globe.ppm and legend.txt in FOLDER. It prints the legend too.
pub data Options {
  folder: cli.File,
  seed: u64 = 1,          // which planet to make
  land: Fraction = 0.3,   // the share of the surface that's land, from 0 to 1
  size: ImageSize = 512,  // the images' height in pixels. The map is twice as wide
  lat: DegreesNorth?,     // the latitude that the globe faces. South is negative (0 by default)
  lon: DegreesEast?,      // the longitude that the globe faces. West is negative (0 by default)
  centre: DegreesEast?,   // the longitude in the map's middle, to the nearest column (0 by default)
  masses: Count?,         // list this many of the largest land masses, and save masses.ppm
  face: Count?,           // turn the globe to this land mass, in place of --lat and --lon
} where face is none or (lat is none and lon is none), "--face can't be given with --lat or --lon"

pub Options is cli.Cli {
  folder as "FOLDER",
  land as "--land FRACTION",
  size as "--size PIXELS",
  lat as "--lat DEGREES",
  lon as "--lon DEGREES",
  centre as "--centre DEGREES",
  masses as "--masses COUNT",
  face as "--face NUMBER"
}

pub fn Options.read() -> Options { cli.read<Options>("planet") }

pub fn Options.lat_and_lon(self) -> Position { Position.from_degrees(@lat else 0.0, @lon else 0.0) }

pub fn Options.centre_longitude(self) -> Longitude {
  sphere.longitude_from_degrees(@centre else 0.0)
}

pub fn to_share(fraction: Fraction) -> Share { millionths.nearest(fraction) }
