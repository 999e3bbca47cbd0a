// The steps of a run, and then what's proved about them.
import cli
import io
import system
import ./frame { Frame }
import ./globe { View }
import ./grid { Grid }
import ./legend
import ./map
import ./masses { Listing, Masses }
import ./options { Options, to_share }
import ./output { Reservation, SavedByAnother }
import ./pictures
import ./planet { Planet }
import ./sphere { Longitude, Position }
import ./strips { Strips }

data NoSuchMass { mass_count: Int }

fn main() -> u8 {
  options = Options.read() catch e { return cli.report(e) }
  run(options) catch e {
    return match e {
      NoSuchMass(refusal) => {
        has = refusal.mass_count.with_noun("land mass", "land masses")
        cli.report(cli.invalid("planet", "--face: this planet has {system.unquoted_line(has)}"))
      }
      SavedByAnother(_) => {
        reason = "another run has saved there since this one began, so nothing was changed"
        io.report(1, "planet: {options.folder}: {system.unquoted_line(reason)}")
      }
      io.Error(reason) => io.report(1, "planet: {reason}")
    }
  }

  0
}

fn run(options: Options) {
  // Whether the planet has the mass that --face names isn't known until the long work is done.
  reservation = Reservation(options.folder.path(), may_be_refused: options.face is not none)

  planet = Planet.new(options.seed, to_share(options.land), Grid { rows: options.size })
  (facing, listing) = choose_facing_and_listing(options, planet)
  frame = Frame.around(options.centre_longitude(), planet.grid)

  folder = reservation.begin_saving()
  pictures.save_map(folder, planet, frame)
  pictures.save_globe(folder, planet, View.new(facing, options.size))
  if listing is some(listed) { pictures.save_masses(folder, listed, frame) }

  text = write_legend(options, planet, facing, frame, listing)
  folder.save(:legend, add => add(text))
  io.write_stdout(text)
}

// Returns the position for the globe to face, and the masses to list if --masses was given. Finding
// the masses is slow, so it's done only for --face or --masses, and once for both.
fn choose_facing_and_listing(options: Options, planet: Planet) -> (Position, Listing?) {
  if options.face is none and options.masses is none { return (options.lat_and_lon(), none) }

  found = Masses.of(Strips.of(planet))
  facing = match options.face {
    some(number) => position_of_mass(found, number.value)
    none => options.lat_and_lon()
  }

  match options.masses {
    some(count) => (facing, Listing { masses: found, count: count.value })
    none => (facing, none)
  }
}

fn position_of_mass(found: Masses, number: Int) -> Position {
  found.all.get(number - 1)?.position else fail NoSuchMass { mass_count: found.all.size }
}

fn write_legend(
  options: Options,
  planet: Planet,
  facing: Position,
  frame: Frame,
  listing: Listing?,
) -> Text {
  centre: Longitude? = if options.centre is none { none } else { frame.middle() }
  var text = legend.write(options.seed, to_share(options.land), planet, facing, centre)
  if listing is some(listed) { text.add(legend.write_masses(listed.masses, listed.count)) }

  text
}

// The rest of this file is claims about the calls that main makes, at any depth. They tie the other
// modules' claims, which are each about one step, to the options that were given.

// The command line is read once, so each claim below is about the same options.
claim before Options.read() { Options.read never called }

// Files are changed only through an open folder, since another folder could take its name.
claim never uses files except [
  files.read,
  io.make_folders,
  io.sync_parent,
  io.Folder.open_to_edit,
  io.Folder.lock,
  io.Folder.remove,
  io.Folder.save_with,
]

// Once a folder is open, the run opens no other.
claim before io.Folder.open_to_edit(_) { io.Folder.open_to_edit never returned _ }

// The run has its turn before the long work, unless it has --face and couldn't open the folder.
claim before Planet.new(_, _, _) {
  last Options.read returned options
    and (io.Folder.lock returned _
      or (options.face is not none and io.Folder.open_to_edit failed _))
}

// One planet is made, as the options ask.
claim before Planet.new(_, _, _) { Planet.new never called }

claim before Planet.new(seed, share, cells) {
  last Options.read returned options
    and seed == options.seed
    and share == to_share(options.land)
    and cells.rows == options.size
}

spec fn is_the_planet(planet: Planet) -> Bool {
  last Planet.new returned made and identical(made, planet)
}

// It's the one in both pictures and in the legend.
claim before map.draw_row(drawn, _) { is_the_planet(drawn) }
claim before globe.draw_row(drawn, _, _) { is_the_planet(drawn) }
claim before legend.write(_, _, described, _, _) { is_the_planet(described) }

spec fn are_the_masses(found: Masses) -> Bool {
  last Masses.of returned made and identical(made, found)
}

// The masses that are drawn and listed are that planet's.
claim before Strips.of(searched) { is_the_planet(searched) }
claim before Masses.of(joined) { last Strips.of returned made and identical(made, joined) }
claim before Masses.draw_row(drawn, _, _) { are_the_masses(drawn) }
claim before legend.write_masses(listed, _) { are_the_masses(listed) }

// The globe faces the mass that --face names, or else --lat and --lon. The centre doesn't turn it.
claim before View.new(faced, size) {
  last Options.read returned options and size == options.size and match options.face {
    some(number) =>
      last Masses.of returned made and made.all.get(number.value - 1)?.position == faced
    none => faced == Position.from_degrees(options.lat else 0.0, options.lon else 0.0)
  }
}

// One frame is made, as the options ask.
claim before Frame.around(_, _) { Frame.around never called }

claim before Frame.around(asked, cells) {
  last Options.read returned options
    and cells.rows == options.size
    and asked == sphere.longitude_from_degrees(options.centre else 0.0)
}

// It arranges the rows, and the legend gives its middle.
claim before Frame.arrange(used, _) { last Frame.around returned made and made == used }

claim before legend.write(_, _, _, _, middle) {
  last Options.read returned options
    and if options.centre is none {
      middle is none
    } else {
      last Frame.around returned made and middle == made.middle()
    }
}
