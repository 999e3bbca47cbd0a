// Helpers that change a folder behind a run's back, and that pause a run to do so.
import file_details
import io
import sim
import system
import server/scenarios { CommandResult, main_host, run_command }
import ./runs { file_names }

// Fills the folder with files that stand for a finished planet.
pub fn write_planet(folder: Str, text: Str) {
  for name in file_names { scenarios.write_file("{folder}/{name}", text) }
}

pub fn move(from: Path, to: Path) { main_host().run_function(() => io.rename(from, to)) }

pub fn point_link(at: Path, to: Path) {
  main_host().run_function(() => {
    io.remove(at)
    file_details.make_symlink(to, at)
  })
}

// A run's first few file operations make its folder and open it. They're the moment that it starts.
pub const operations_to_open = 5

// Locking the folder takes three more: to open it again, to look at it, and to lock it.
pub const operations_to_lock = operations_to_open + 3

// By this file operation, a run into a new folder has begun to save its map.
const operation_in_the_map = 30

// Starts a run into a new folder, and pauses it for `meanwhile` as it saves its map.
pub fn while_saving_the_map<T>(
  folder: Str,
  options: Str,
  meanwhile: concurrent fn() -> T,
) -> (CommandResult, T) {
  (outcome, some(answer)) = sim.pause_at_file_operation(
    operation_in_the_map,
    1m,
    () => run_command("{folder} {options}"),
    _ => {
      names = main_host().run_function(() => io.list_names(system.any_path(folder)))
      expect names.any(name => name.starts_with(".map.ppm."))
      meanwhile()
    },
  ) else panic("a run has more operations than that")

  (outcome, answer)
}

// Calls `attempt` with the number of each file operation of a run after the first few, until it
// returns false for one that the run doesn't reach. The folders a, b and old go between calls.
pub fn at_each_operation(skipped: Int, attempt: fn(Int) -> Bool) {
  var operation = skipped + 1
  while attempt(operation) {
    operation += 1
    main_host().run_function(() => for name in ["a", "b", "old"] { io.remove_tree("./{name}") })
  }

  expect operation > operation_in_the_map  // So the run did get as far as saving.
}
