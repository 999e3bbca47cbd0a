// The text that goes with the pictures: how much land there is, and what the colors mean.
import ./planet { Planet }
import ./ppm { Color }
import ./sphere { Position }
import ./survey { Share }
import ./terrain { Terrain }

type Millionths = Decimal(6)
type Degrees = Decimal(12)

pub fn write(seed: u64, requested: Share, planet: Planet, facing: Position) -> Text {
  // It reports the land that the planet has, and not what was asked for.
  claim result.contains("\nLand reached    {Millionths.units(planet.land)}\n")

  var text = """
    Seed            {seed}
    Globe faces     {degrees(facing.latitude, "N", "S")}, {degrees(facing.longitude, "E", "W")}
    Land requested  {Millionths.units(requested)}
    Land reached    {Millionths.units(planet.land)}

    Colors, from highest to lowest:

    """
  for terrain in Terrain.all {
    kind = if terrain.is_land { "land" } else { "sea " }
    text.add("  {hex(terrain.color)}  {kind}  {terrain.name}\n")
  }

  text
}

fn degrees(angle: Int, positive: Str, negative: Str) -> Text {
  amount = Degrees.units(angle.abs()).text().without_trailing_zeros()
  "{amount} {if angle < 0 { negative } else { positive }}"
}

fn hex(color: Color) -> Text { "#{color.red.hex(2)}{color.green.hex(2)}{color.blue.hex(2)}" }

expect degrees(-33_900_000 * sphere.microdegree, "N", "S") == "33.9 S"
expect degrees(100 * sphere.degree, "E", "W") == "100 E"
expect degrees(0, "N", "S") == "0 N"
expect hex(ppm.rgb(1, 171, 255)) == "#01abff"
