// The text that goes with the pictures: how much land there is, and what the colors mean.
import ./masses { Masses }
import ./millionths { Millionths }
import ./planet { Planet }
import ./ppm { Color }
import ./shares { Share }
import ./sphere { Longitude, Position }
import ./terrain { Terrain }

type Degrees = Decimal(12)

pub fn write(
  seed: u64,
  requested: Share,
  planet: Planet,
  facing: Position,
  centre: Longitude?,
) -> Text {
  // It reports the land that the planet has, and not what was asked for.
  claim result.contains("\nLand reached    {Millionths.units(planet.land_reached)}\n")

  var text = """
    Seed            {seed}
    Globe faces     {coordinates(facing)}

    """
  if centre is some(longitude) { text.add("Map centre      {degrees(longitude, "E", "W")}\n") }

  text.add("""
    Land requested  {Millionths.units(requested)}
    Land reached    {Millionths.units(planet.land_reached)}

    Colors, from highest to lowest:

    """)
  for terrain in Terrain.all {
    kind = if terrain.is_land { "land" } else { "sea " }
    text.add("  {hex(terrain.color)}  {kind}  {terrain.name}\n")
  }

  text
}

// Returns the list of masses that ends the legend, with the blank line before it.
pub fn write_masses(found: Masses, count: Int) -> Text {
  var text = "\nLand masses     {found.all.size}\n"
  for index, mass in found.listed(count) {
    number = "{index + 1}".pad_start(3)
    color = hex(masses.color_of(index))
    text.add("{number}  {color}  {Millionths.units(mass.share)}  {coordinates(mass.position)}\n")
  }

  text + "Other land      {Millionths.units(found.share_after(count))}\n"
}

fn coordinates(position: Position) -> Text {
  "{degrees(position.latitude, "N", "S")}, {degrees(position.longitude, "E", "W")}"
}

fn degrees(angle: Int, positive: Str, negative: Str) -> Text {
  amount = Degrees.units(angle.abs()).text().without_trailing_zeros()
  "{amount} {if angle < 0 { negative } else { positive }}"
}

fn hex(color: Color) -> Text { "#{color.red.hex(2)}{color.green.hex(2)}{color.blue.hex(2)}" }

expect degrees(-33_900_000 * sphere.microdegree, "N", "S") == "33.9 S"
expect degrees(100 * sphere.degree, "E", "W") == "100 E"
expect degrees(0, "N", "S") == "0 N"
expect hex(ppm.rgb(1, 171, 255)) == "#01abff"
