// These tests run the real main on a simulated machine, and look only at what a user would see.
import file_details
import sim
import server/scenarios {
  CommandResult, check_concurrent, main_host, read_file, read_file_bytes, run_command,
}
import ./end_to_end/runs { file_names, files_in, make }

pub fn with_tool(scene: fn()) { scenarios.run(main, autostart: false, scene) }

// As a float, some of these are a little under their exact value, as 0.000249 is.
test "every fraction of six places is kept as it is" {
  for share in 0..=1_000_000 { expect to_share(F64(share) / 1e6) == share }
}

// Reads a number as it would be typed: so many millionths, and then more digits.
fn type_in(count: Int, more_digits: Str) -> F64 {
  "{count / 1_000_000}.{(count % 1_000_000).zero_pad(6)}{more_digits}".to_float()
    else panic("it's a number")
}

// Floats go wrong for only a few halves in a hundred, so each run tries a thousand in a row.
test "every option goes to the nearest millionth, up to 15 digits, and a half away from 0" (
  first: u32,
) {
  for next in Int(first)..Int(first) + 1000 {
    (share, north, east) = (next % 1_000_000, next % 90_000_000, next % 179_999_999)
    for (digits, added) in [("499999", 0), ("500000", 1), ("500001", 1)] {
      expect to_share(type_in(share, digits)) == share + added
      for sign in [1, -1] {
        (lat, lon) = (F64(sign) * type_in(north, digits), F64(sign) * type_in(east, digits))
        latitude = sign * (north + added) * sphere.microdegree
        longitude = sign * (east + added) * sphere.microdegree
        expect Position.from_degrees(lat, lon) == Position { latitude, longitude }
        expect sphere.longitude_from_degrees(lon) == longitude
      }
    }
  }
}

test "a folder that can't be made is reported" with scenarios {
  (text, size) = each(("", 2), ("mine\n", 8))
  with_tool(() => {
    scenarios.write_file("taken", text)
    expect run_command("taken --size {size}")
      == CommandResult { exit_code: 1, stderr: "planet: \"taken\": it isn't a folder\n" }
    expect read_file("taken") == text
  })
}

test "a folder's name can end in /., whether or not the folder exists yet" with scenarios {
  (given, folder) = each(
    ("world/.", "world"),
    ("world/./.", "world"),
    ("new/world/.", "new/world"),
    ("/here/world/.", "world"),
    ("./.", "/here"),
  )
  (options, reached) = each(
    ("--seed 3 --size 64", "0.299905"),
    ("--seed 6 --size 64 --masses 2 --face 2", "0.300061"),
    ("--size 8", "0.299093"),
  )
  exists = each(false, true)
  with_tool(() => {
    if exists {
      scenarios.write_file("{folder}/legend.txt", "Seed            77\n")
      scenarios.write_file("{folder}/notes.txt", "mine\n")
    }

    outcome = run_command("{given} {options}")
    expect outcome == run_command("plain {options}")
    expect outcome.stdout.lines()[3] == "Land reached    {reached}"
    expect files_in(folder) == files_in("plain")
    if exists { expect read_file("{folder}/notes.txt") == "mine\n" }
  })
}

test "two runs into one folder act as if one ran after the other" with scenarios {
  set_time_limit(120s)  // The second run tries the lock all through each pause of the first.
  (first, second) = (each("", " --masses 2"), each("", " --masses 3"))
  with_tool(() => check_concurrent("out --seed 1 --size 3{first}", "out --seed 2 --size 3{second}"))
}

test "a run that's cut short never leaves files of two planets side by side" with scenarios {
  (earlier, later) = (each("", " --masses 2"), each("", " --masses 3"))
  with_tool(() => {
    make("out --seed 1 --size 3{earlier}")
    make("old --seed 1 --size 3{earlier}")
    make("new --seed 2 --size 3{later}")
    outcome = simulate(() => run_command("out --seed 2 --size 3{later}"))

    var names: List<Text> = ["map.ppm", "globe.ppm", "legend.txt"]
    left = (names + ["masses.ppm"]).filter(name => read_file_bytes("out/{name}") is not none)
    if later != "" { names.push("masses.ppm") }
    is_old = left.all(name => read_file_bytes("out/{name}") == read_file_bytes("old/{name}"))
    is_new = left.all(name => read_file_bytes("out/{name}") == read_file_bytes("new/{name}"))
    expect is_old or is_new
    if outcome.exit_code == 0 { expect is_new and left == names }
  })
}

fn move(from: Path, to: Path) { main_host().run_function(() => io.rename(from, to)) }

test "a run whose folder is moved aside finishes there, and leaves the next run's planet alone"
    with scenarios {
  with_tool(() => {
    make("first --seed 1 --size 3")
    make("second --seed 2 --size 4")

    // By then, it has begun to save the map.
    (outcome, _) = sim.pause_at_file_operation(
      30,
      1m,
      () => run_command("w --size 3"),
      _ => {
        move("w", "old")
        make("w --seed 2 --size 4")
      },
    )

    expect files_in("w") == files_in("second")
    expect outcome.exit_code == 0 and files_in("old") == files_in("first")
  })
}

fn point_link(at: Path, to: Path) {
  main_host().run_function(() => {
    io.remove(at)
    file_details.make_symlink(to, at)
  })
}

// The ways for the folder b/w to take the name that a run was given for a/w, and where each is
// then.
table Takeover   | given: Str | own: Str | other: Str {
  folder_moved   | "a/w"      | "old"    | "a/w"
  parent_moved   | "a/w"      | "old/w"  | "a/w"
  folder_removed | "a/w"      | "old"    | "a/w"
  link_repointed | "link"     | "a/w"    | "b/w"
}

fn Takeover.happen(self) {
  match self {
    :folder_moved => move("a/w", "old")
    :parent_moved => move("a", "old")
    :folder_removed => main_host().run_function(() => io.remove_tree("a/w"))
    :link_repointed => return point_link("link", "b/w")
  }

  if self is :parent_moved { move("b", "a") } else { move("b/w", "a/w") }
}

// Fills the folder with files that stand for a finished planet.
fn write_planet(folder: Str, text: Str) {
  for name in file_names { scenarios.write_file("{folder}/{name}", text) }
}

// A run's first few file operations make its folder and open it. They're the moment that it starts.
const operations_to_open = 5

// Calls `attempt` with the number of each file operation of a run after the first few, until it
// returns false for one that the run doesn't reach. The folders a, b and old go between calls.
fn at_each_operation(skipped: Int, attempt: fn(Int) -> Bool) {
  var operation = skipped + 1
  while attempt(operation) {
    operation += 1
    main_host().run_function(() => for name in ["a", "b", "old"] { io.remove_tree("./{name}") })
  }

  expect operation > 30  // So the run did get as far as saving.
}

test "a run keeps to its folder, whenever and however another takes the name" with scenarios {
  takeover = each(Takeover.all)
  (options, is_new) = each(("--size 2", true), ("--size 2 --masses 1 --face 1", false))
  with_tool(() => {
    make("wanted {options}")
    at_each_operation(operations_to_open, operation => {
      main_host().run_function(() => io.make_folders("a"))
      if not is_new or takeover is :link_repointed { write_planet("a/w", "earlier") }
      write_planet("b/w", "finished")
      point_link("link", "a/w")
      finished = files_in("b/w")

      (outcome, some(_)) = sim.pause_at_file_operation(
        operation,
        1m,
        () => run_command("{takeover.given} {options}"),
        _ => takeover.happen(),
      ) else return false

      expect files_in(takeover.other) == finished
      if takeover is not :folder_removed {
        expect outcome.exit_code == 0 and files_in(takeover.own) == files_in("wanted")
      } else if outcome.exit_code != 0 {
        expect outcome.exit_code == 1 and outcome.stderr.contains("\"a/w")
      }

      true
    })
  })
}

test "a --face run into a missing folder leaves alone a planet that has come there since"
    with scenarios {
  name = each(file_names)
  with_tool(() => {
    scenarios.write_file("b/{name}", "finished")
    finished = files_in("b")

    // Its first operation finds that the folder is missing.
    (outcome, _) = sim.pause_at_file_operation(
      2,
      1m,
      () => run_command("w --size 2 --face 1"),
      _ => move("b", "w"),
    )

    expect outcome == gave_way("w") and files_in("w") == finished
  })
}

fn gave_way(folder: Str) -> CommandResult {
  reason = "another run has saved there since this one began, so nothing was changed"
  CommandResult { exit_code: 1, stderr: "planet: {folder}: {reason}\n" }
}

test "a link in a file's place is replaced, so the planet that it leads to stays whole"
    with scenarios {
  with_tool(() => {
    write_planet("w/kept", "finished")
    finished = files_in("w/kept")
    for name in file_names { point_link("w/{name}", system.any_path("kept/{name}")) }

    expect run_command("w --size 2 --masses 1") == run_command("plain --size 2 --masses 1")
    expect files_in("w") == files_in("plain") and files_in("w/kept") == finished
  })
}

// Locking the folder takes three more: to open it again, to look at it, and to lock it.
const operations_to_lock = operations_to_open + 3

test "a run that starts at any point of another leaves its own planet" with scenarios {
  (earlier, later) = (each("", " --face 1"), each("", " --face 1"))
  is_new = each(true, false)
  with_tool(() => {
    make("wanted --seed 2 --size 3{later}")
    at_each_operation(operations_to_lock, operation => {
      if not is_new { write_planet("a", "earlier") }

      (outcome, some(second)) = sim.pause_at_file_operation(
        operation,
        1m,
        () => run_command("a --size 2 --masses 1{earlier}"),
        _ => start_for("a --seed 2 --size 3{later}", 100ms),
      ) else return false

      expect second.wait_for_exit(1m) == 0 and files_in("a") == files_in("wanted")
      expect outcome.exit_code == 0 or (is_new and earlier != "" and outcome == gave_way("a"))
      true
    })
  })
}

// Starts a run, and gives it this long. One that needn't wait takes about 60 ms.
fn start_for(arguments: Str, time: Duration) -> scenarios.HostProcess {
  process = scenarios.start_command(arguments)
  _ = process.wait_for_exit(time)
  process
}

test "a --face run into a missing folder gives way to a later run that has saved there"
    with scenarios {
  with_tool(() => {
    make("wanted --seed 2 --size 3")
    (outcome, _) = sim.pause_at_file_operation(
      2,
      1m,
      () => run_command("w --size 2 --face 1"),
      _ => make("w --seed 2 --size 3"),
    )

    expect outcome == gave_way("w") and files_in("w") == files_in("wanted")
  })
}

test "a slow disk doesn't let a later run get ahead" with scenarios {
  with_tool(() => {
    make("wanted --seed 2 --size 3")
    scenarios.set_disk_fault(:slow(2s))
    first = start_for("w --size 2", 500ms)
    scenarios.set_disk_fault(:ok)
    make("w --seed 2 --size 3")
    expect first.wait_for_exit(1m) == 0 and files_in("w") == files_in("wanted")
  })
}

test "a run that has been waiting goes before one that starts just after the folder comes free"
    with scenarios {
  with_tool(() => {
    make("wanted --seed 3 --size 3")
    waited = each(500ms, 3s, 8s, 12s)
    (_, some(second)) = sim.pause_at_file_operation(
      30,
      1m,
      () => run_command("w --size 2"),
      _ => start_for("w --seed 2 --size 2", waited),
    ) else panic("a run has more operations than that")

    scenarios.wait(2ms)
    make("w --seed 3 --size 3")
    expect second.wait_for_exit(1m) == 0 and files_in("w") == files_in("wanted")
    expect second.stderr()
      == if waited > 10s { "planet: waiting for another run to finish in w\n" } else { "" }
  })
}

test "runs into different folders don't wait for each other" with scenarios {
  other = each("a/v", "a", "a/w/inner")
  with_tool(() => {
    (outcome, code) = sim.pause_at_file_operation(
      30,
      1m,
      () => run_command("a/w --size 2"),
      _ => scenarios.start_command("{other} --size 2").wait_for_exit(1s) else -1,
    )

    expect outcome.exit_code == 0 and code == 0
  })
}

test "a run without --masses removes an earlier masses.ppm" with scenarios {
  with_tool(() => {
    make("out --size 3 --masses 1")
    expect read_file_bytes("out/masses.ppm") is not none
    make("out --size 3")
    expect read_file_bytes("out/masses.ppm") is none
  })
}

test "a run without --masses removes a half-saved masses.ppm, and no other file" with scenarios {
  with_tool(() => {
    half_saved = "out/.masses.ppm.0da1e4ff72638a34.saving~"
    others = ["out/.masses.ppm.bak", "out/.notes.txt.0da1e4ff72638a34.saving~"]
    make("out --size 1")
    scenarios.write_file(half_saved, "P6")
    for name in others { scenarios.write_file(name, "mine") }

    make("out --size 1")
    expect read_file(half_saved) is none and others.all(name => read_file(name) == "mine")
  })
}
