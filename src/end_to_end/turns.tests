// How several runs take turns at a folder.
import sim
import server/scenarios { CommandResult, check_concurrent, run_command }
import ../main { with_tool }
import ./folders { at_each_operation, operations_to_lock, while_saving_the_map, write_planet }
import ./runs { file_names, files_in, make }

test "two runs into one folder act as if one ran after the other" with scenarios {
  set_time_limit(120s)  // The second run tries the lock all through each pause of the first.
  (first, second) = (each("", " --masses 2"), each("", " --masses 3"))
  with_tool(() => check_concurrent("out --seed 1 --size 3{first}", "out --seed 2 --size 3{second}"))
}

test "runs into different folders don't wait for each other" with scenarios {
  other = each("a/v", "a", "a/w/inner")
  with_tool(() => {
    (outcome, code) = while_saving_the_map("a/w", "--size 2", () => {
      scenarios.start_command("{other} --size 2").wait_for_exit(1s) else -1
    })

    expect outcome.exit_code == 0 and code == 0
  })
}

fn gave_way(folder: Str) -> CommandResult {
  reason = "another run has saved there since this one began, so nothing was changed"
  CommandResult { exit_code: 1, stderr: "planet: {folder}: {reason}\n" }
}

// `save_in` fills the folder after a --face run has found it missing, which is its first operation.
fn expect_face_run_to_give_way(save_in: concurrent fn(Str)) {
  save_in("wanted")
  (outcome, _) =
    sim.pause_at_file_operation(2, 1m, () => run_command("w --size 2 --face 1"), _ => save_in("w"))
  expect outcome == gave_way("w") and files_in("w") == files_in("wanted")
}

test "a --face run into a missing folder gives way to a later run that has saved there"
    with scenarios {
  with_tool(() => expect_face_run_to_give_way(folder => make("{folder} --seed 2 --size 3")))
}

test "a --face run into a missing folder gives way to any one of a planet's files" with scenarios {
  name = each(file_names)
  with_tool(() => {
    expect_face_run_to_give_way(folder => scenarios.write_file("{folder}/{name}", "finished"))
  })
}

// Starts a run, and gives it this long. One that needn't wait takes about 60 ms.
fn start_for(arguments: Str, time: Duration) -> scenarios.HostProcess {
  process = scenarios.start_command(arguments)
  _ = process.wait_for_exit(time)
  process
}

test "a run that starts at any point of another leaves its own planet" with scenarios {
  (earlier, later) = (each("", " --face 1"), each("", " --face 1"))
  is_new = each(true, false)
  with_tool(() => {
    make("wanted --seed 2 --size 3{later}")
    at_each_operation(operations_to_lock, operation => {
      if not is_new { write_planet("a", "earlier") }

      (outcome, some(second)) = sim.pause_at_file_operation(
        operation,
        1m,
        () => run_command("a --size 2 --masses 1{earlier}"),
        _ => start_for("a --seed 2 --size 3{later}", 100ms),
      ) else return false

      expect second.wait_for_exit(1m) == 0 and files_in("a") == files_in("wanted")
      expect outcome.exit_code == 0 or (is_new and earlier != "" and outcome == gave_way("a"))
      true
    })
  })
}

test "a slow disk doesn't let a later run get ahead" with scenarios {
  with_tool(() => {
    make("wanted --seed 2 --size 3")
    scenarios.set_disk_fault(:slow(2s))
    first = start_for("w --size 2", 500ms)
    scenarios.set_disk_fault(:ok)
    make("w --seed 2 --size 3")
    expect first.wait_for_exit(1m) == 0 and files_in("w") == files_in("wanted")
  })
}

test "a run that has been waiting goes before one that starts just after the folder comes free"
    with scenarios {
  with_tool(() => {
    make("wanted --seed 3 --size 3")
    waited = each(500ms, 3s, 8s, 12s)
    (_, second) =
      while_saving_the_map("w", "--size 2", () => start_for("w --seed 2 --size 2", waited))

    scenarios.wait(2ms)
    make("w --seed 3 --size 3")
    expect second.wait_for_exit(1m) == 0 and files_in("w") == files_in("wanted")
    expect second.stderr()
      == if waited > 10s { "planet: waiting for another run to finish in w\n" } else { "" }
  })
}
