// The folder that a run saves in. It's opened once, so the run keeps to it even if it's moved or
// its name is given to another. Other runs into it wait until the Output is dropped.
import file_trees
import io

pub type Output { folder: io.Folder, lock: io.Lock }

pub data SavedByAnother {}

// Makes the folder if it's missing.
pub fn Output.open(path: Path) -> Output {
  // The sync comes later. While a slow disk did it, another run could get ahead, or another folder
  // could take the name.
  io.make_folders(path, durable: false)
  Output.hold(io.Folder.open_to_edit(path), path)
}

// Returns none if there's no such folder.
pub fn Output.open_if_there(path: Path) -> Output? {
  folder = io.Folder.open_to_edit(path) catch io.Error { reason: :missing | :not_folder, .. } {
    return none
  }

  Output.hold(folder, path)
}

// Opens a folder that was missing when the run began. Any planet in it has come since, so it stays.
pub fn Output.open_late(path: Path) -> Output {
  output = Output.open(path)
  for name in ["map.ppm", "globe.ppm", "masses.ppm", "legend.txt"] {
    if output.folder.stat(name) is not none { fail SavedByAnother {} }
  }

  output
}

fn Output.hold(take folder: io.Folder, path: Path) -> Output {
  lock = wait_for_turn(folder)
  io.sync_parent(path)
  Output { folder, lock }
}

// A long wait tries the lock less and less often, which would let in a run that starts just after
// the folder comes free. So this waits a second at a time, and tries about every millisecond.
fn wait_for_turn(folder: io.Folder) -> io.Lock {
  var seconds = 0
  loop {
    return folder.lock(wait: 1s) catch io.Error { reason: :busy, .. } {
      seconds += 1
      if seconds == 10 {
        Log.line("planet: waiting for another run to finish in {folder.name}")
      }

      continue
    }
  }
}

// No file may ever lie beside the map of another planet. So an earlier run's other files go before
// its map is replaced, in case this run is cut short.
pub fn Output.clear_for_map(self) {
  for name in ["legend.txt", "globe.ppm", "masses.ppm"] { @folder.remove(name) }

  // A killed run can leave a hidden, half-saved file. The next save of that file would remove it,
  // but masses.ppm may never be saved again.
  for name in @folder.list_names() {
    if name.starts_with(".masses.ppm.") and file_trees.is_unfinished(name) { @folder.remove(name) }
  }

  // A link could lead to another planet's map.
  if @folder.stat("map.ppm")?.kind is :link { @folder.remove("map.ppm") }
}

// Saves a file with the bytes that `fill` adds.
pub fn Output.save(self, name: Str, fill: fn(fn([u8]) fails io.Error) fails io.Error) {
  @folder.save_with(name, fill)
}
