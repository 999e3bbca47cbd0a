// Helpers that run the program, and read what it leaves in a folder.
import server/scenarios { CommandResult, read_file, read_file_bytes, run_command }

pub type SmallSize = Int where 1 <= it <= 10

pub fn make(arguments: Str) { expect run_command(arguments).exit_code == 0 }

pub fn read_legend(folder: Str) -> Text {
  read_file("{folder}/legend.txt") else panic("the legend is missing")
}

// The names are written out again here, so that a slip in the program can't change both.
pub const file_names: List<Text> = ["map.ppm", "globe.ppm", "masses.ppm", "legend.txt"]

pub fn files_in(folder: Str) -> List<List<u8>?> {
  file_names.map(name => read_file_bytes("{folder}/{name}"))
}

// Runs with each set of options, into the folders a and b.
pub fn expect_same_files(a: Str, b: Str) {
  expect run_command("a {a}") == CommandResult { stdout: read_legend("a") }
  make("b {b}")
  expect files_in("a") == files_in("b")
}
