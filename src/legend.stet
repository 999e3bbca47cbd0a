// The text that goes with the pictures: how much land there is, and what the colors mean.
import ./planet { Planet }
import ./ppm { Color }
import ./sphere { Position }
import ./survey { Share }
import ./terrain { Terrain }

type Millionths = Decimal(6)

pub fn write(seed: u64, requested: Share, planet: Planet, facing: Position) -> Text {
  // It reports the land that the planet has, and not what was asked for.
  claim result.contains("\nLand reached    {Millionths.units(planet.land)}\n")

  var text = """
    Seed            {seed}
    Globe faces     {degrees(facing.latitude, "N", "S")}, {degrees(facing.longitude, "E", "W")}
    Land requested  {Millionths.units(requested)}
    Land reached    {Millionths.units(planet.land)}

    Colors, from highest to lowest:

    """
  for terrain in Terrain.all {
    kind = if terrain.is_land { "land" } else { "sea " }
    text.add("  {hex(terrain.color)}  {kind}  {terrain.name}\n")
  }

  text
}

fn degrees(microdegrees: Int, positive: Str, negative: Str) -> Text {
  amount = Millionths.units(microdegrees.abs()).text().without_trailing_zeros()
  "{amount} {if microdegrees < 0 { negative } else { positive }}"
}

fn hex(color: Color) -> Text { "#{color.red.hex(2)}{color.green.hex(2)}{color.blue.hex(2)}" }

expect degrees(-33_900_000, "N", "S") == "33.9 S"
expect degrees(100_000_000, "E", "W") == "100 E"
expect degrees(0, "N", "S") == "0 N"
expect hex(ppm.rgb(1, 171, 255)) == "#01abff"
