// The folder that a run saves in. It's opened once, so the run keeps to it even if it's moved or
// its name is given to another.
import file_trees
import io

// All the files of a planet, which have to be kept from those of another. An earlier planet's are
// removed in this order, so the legend goes before the pictures that it describes.
pub table PlanetFile | file_name: Str | is_always_saved: Bool {
  map                | "map.ppm"      | true
  legend             | "legend.txt"   | true
  globe              | "globe.ppm"    | true
  masses             | "masses.ppm"   | false
}

// A run's hold on its folder while it works out its planet. It has none yet if it's still to make
// the folder.
pub type Reservation { path: Path, output: Output? }

// An open folder. Other runs into it wait until this is dropped.
pub type Output { folder: io.Folder, lock: io.Lock }

pub data SavedByAnother {}

// Takes the folder now, so that later runs wait. But a run that may yet be refused mustn't leave a
// folder behind, so if that's missing, it's only made when the run begins to save.
pub fn Reservation.new(path: Path, may_be_refused: Bool) -> Reservation {
  output: Output? = if may_be_refused { Output.open_if_there(path) } else { Output.open(path) }
  Reservation { path, output }
}

// Returns the folder, with no more of an earlier planet than its map. So the map has to be saved
// first.
pub fn Reservation.begin_saving(take self) -> Output {
  output = take @output else Output.open_late(@path)
  output.remove_all_but_the_map()
  output.remove_half_saved_files()
  output
}

// Saves a file with the bytes that `fill` adds.
pub fn Output.save(self, file: PlanetFile, fill: fn(fn([u8]) fails io.Error) fails io.Error) {
  // A link could lead to another planet's file.
  if @folder.stat(file.file_name)?.kind is :link { @folder.remove(file.file_name) }

  @folder.save_with(file.file_name, fill)
}

// Makes the folder if it's missing.
fn Output.open(path: Path) -> Output {
  io.make_folders(path, durable: false)
  Output.hold(io.Folder.open_to_edit(path), path)
}

// Returns none if there's no such folder.
fn Output.open_if_there(path: Path) -> Output? {
  folder = io.Folder.open_to_edit(path) catch io.Error { reason: :missing | :not_folder, .. } {
    return none
  }

  Output.hold(folder, path)
}

// Opens a folder that was missing when the run began. Any planet in it has come since, so it stays.
fn Output.open_late(path: Path) -> Output {
  output = Output.open(path)
  for file in PlanetFile.all {
    if output.folder.stat(file.file_name) is not none { fail SavedByAnother {} }
  }

  output
}

fn Output.hold(take folder: io.Folder, path: Path) -> Output {
  lock = wait_for_turn(folder)

  // A new folder isn't synced until it's locked. While a slow disk did that, another run could get
  // ahead, or another folder could take the name.
  io.sync_parent(path)
  Output { folder, lock }
}

// A long wait tries the lock less and less often, which would let in a run that starts just after
// the folder comes free. So this waits a second at a time, and tries about every millisecond.
fn wait_for_turn(folder: io.Folder) -> io.Lock {
  var seconds = 0
  loop {
    return folder.lock(wait: 1s) catch io.Error { reason: :busy, .. } {
      seconds += 1
      if seconds == 10 {
        Log.line("planet: waiting for another run to finish in {folder.name}")
      }

      continue
    }
  }
}

// No file may ever lie beside the map of another planet. So an earlier run's other files go before
// its map is replaced, in case this run is cut short.
fn Output.remove_all_but_the_map(self) {
  for file in PlanetFile.all {
    if file is not :map { @folder.remove(file.file_name) }
  }
}

// A killed run can leave a hidden, half-saved file. The next save of that file removes it, so this
// is for the files that may never be saved again.
fn Output.remove_half_saved_files(self) {
  for name in @folder.list_names() {
    is_ours = PlanetFile.all.any(
      file => not file.is_always_saved and name.starts_with(".{file.file_name}.")
    )
    if is_ours and file_trees.is_unfinished(name) { @folder.remove(name) }
  }
}
