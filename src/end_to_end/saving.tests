// What one run leaves in its folder, even if it's cut short or the folder is moved.
import io
import sim
import system
import server/scenarios { CommandResult, main_host, read_file, read_file_bytes, run_command }
import ../main { with_tool }
import ./folders {
  at_each_operation, move, operations_to_open, point_link, while_saving_the_map, write_planet,
}
import ./runs { file_names, files_in, make }

test "a folder that can't be made is reported" with scenarios {
  (text, size) = each(("", 2), ("mine\n", 8))
  with_tool(() => {
    scenarios.write_file("taken", text)
    expect run_command("taken --size {size}")
      == CommandResult { exit_code: 1, stderr: "planet: \"taken\": it isn't a folder\n" }
    expect read_file("taken") == text
  })
}

test "a folder's name can end in /., whether or not the folder exists yet" with scenarios {
  (given, folder) = each(
    ("world/.", "world"),
    ("world/./.", "world"),
    ("new/world/.", "new/world"),
    ("/here/world/.", "world"),
    ("./.", "/here"),
  )
  (options, reached) = each(
    ("--seed 3 --size 64", "0.299905"),
    ("--seed 6 --size 64 --masses 2 --face 2", "0.300061"),
    ("--size 8", "0.299093"),
  )
  exists = each(false, true)
  with_tool(() => {
    if exists {
      scenarios.write_file("{folder}/legend.txt", "Seed            77\n")
      scenarios.write_file("{folder}/notes.txt", "mine\n")
    }

    outcome = run_command("{given} {options}")
    expect outcome == run_command("plain {options}")
    expect outcome.stdout.lines()[3] == "Land reached    {reached}"
    expect files_in(folder) == files_in("plain")
    if exists { expect read_file("{folder}/notes.txt") == "mine\n" }
  })
}

test "a run without --masses removes an earlier masses.ppm" with scenarios {
  with_tool(() => {
    make("out --size 3 --masses 1")
    expect read_file_bytes("out/masses.ppm") is not none
    make("out --size 3")
    expect read_file_bytes("out/masses.ppm") is none
  })
}

test "a run without --masses removes a half-saved masses.ppm, and no other file" with scenarios {
  with_tool(() => {
    half_saved = "out/.masses.ppm.0da1e4ff72638a34.saving~"
    others = ["out/.masses.ppm.bak", "out/.notes.txt.0da1e4ff72638a34.saving~"]
    make("out --size 1")
    scenarios.write_file(half_saved, "P6")
    for name in others { scenarios.write_file(name, "mine") }

    make("out --size 1")
    expect read_file(half_saved) is none and others.all(name => read_file(name) == "mine")
  })
}

test "a link in a file's place is replaced, so the planet that it leads to stays whole"
    with scenarios {
  with_tool(() => {
    write_planet("w/kept", "finished")
    finished = files_in("w/kept")
    for name in file_names { point_link("w/{name}", system.any_path("kept/{name}")) }

    expect run_command("w --size 2 --masses 1") == run_command("plain --size 2 --masses 1")
    expect files_in("w") == files_in("plain") and files_in("w/kept") == finished
  })
}

test "a run that's cut short never leaves files of two planets side by side" with scenarios {
  (earlier, later) = (each("", " --masses 2"), each("", " --masses 3"))
  with_tool(() => {
    make("out --seed 1 --size 3{earlier}")
    make("old --seed 1 --size 3{earlier}")
    make("new --seed 2 --size 3{later}")
    outcome = simulate(() => run_command("out --seed 2 --size 3{later}"))

    var names: List<Text> = ["map.ppm", "globe.ppm", "legend.txt"]
    left = (names + ["masses.ppm"]).filter(name => read_file_bytes("out/{name}") is not none)
    if later != "" { names.push("masses.ppm") }
    is_old = left.all(name => read_file_bytes("out/{name}") == read_file_bytes("old/{name}"))
    is_new = left.all(name => read_file_bytes("out/{name}") == read_file_bytes("new/{name}"))
    expect is_old or is_new
    if outcome.exit_code == 0 { expect is_new and left == names }
  })
}

test "a run whose folder is moved aside finishes there, and leaves the next run's planet alone"
    with scenarios {
  with_tool(() => {
    make("first --seed 1 --size 3")
    make("second --seed 2 --size 4")
    (outcome, _) = while_saving_the_map("w", "--size 3", () => {
      move("w", "old")
      make("w --seed 2 --size 4")
    })

    expect files_in("w") == files_in("second")
    expect outcome.exit_code == 0 and files_in("old") == files_in("first")
  })
}

// The ways for the folder b/w to take the name that a run was given for a/w, and where each is
// then.
table Takeover   | given: Str | own: Str | other: Str {
  folder_moved   | "a/w"      | "old"    | "a/w"
  parent_moved   | "a/w"      | "old/w"  | "a/w"
  folder_removed | "a/w"      | "old"    | "a/w"
  link_repointed | "link"     | "a/w"    | "b/w"
}

fn Takeover.happen(self) {
  match self {
    :folder_moved => move("a/w", "old")
    :parent_moved => move("a", "old")
    :folder_removed => main_host().run_function(() => io.remove_tree("a/w"))
    :link_repointed => return point_link("link", "b/w")
  }

  if self is :parent_moved { move("b", "a") } else { move("b/w", "a/w") }
}

test "a run keeps to its folder, whenever and however another takes the name" with scenarios {
  takeover = each(Takeover.all)
  (options, is_new) = each(("--size 2", true), ("--size 2 --masses 1 --face 1", false))
  with_tool(() => {
    make("wanted {options}")
    at_each_operation(operations_to_open, operation => {
      main_host().run_function(() => io.make_folders("a"))
      if not is_new or takeover is :link_repointed { write_planet("a/w", "earlier") }
      write_planet("b/w", "finished")
      point_link("link", "a/w")
      finished = files_in("b/w")

      (outcome, some(_)) = sim.pause_at_file_operation(
        operation,
        1m,
        () => run_command("{takeover.given} {options}"),
        _ => takeover.happen(),
      ) else return false

      expect files_in(takeover.other) == finished
      if takeover is not :folder_removed {
        expect outcome.exit_code == 0 and files_in(takeover.own) == files_in("wanted")
      } else if outcome.exit_code != 0 {
        expect outcome.exit_code == 1 and outcome.stderr.contains("\"a/w")
      }

      true
    })
  })
}
