// Builds that are stopped, killed or raced, or that meet a failing disk.
import sim
import tasks
import unix
import server/scenarios {
  check_all_or_nothing, check_concurrent, read_file_bytes, run_command, write_file,
}
import /src/main { file_names, first_after_search, with_five_built, with_sample_boards }

// Finds the first file operation after the search at which a build has its hidden file.
fn first_while_saving() -> Int {
  names = file_names()
  var operation = first_after_search
  loop {
    (_, seen) = sim.pause_at_file_operation(
      operation,
      1m,
      () => run_command("build twins new"),
      _ => file_names(),
    )
    scenarios.remove_file("new")
    during = seen else panic("the build ended without making a file")
    if during != names { return operation }
    operation += 1
  }
}

// Calls `try_build` with 1, 2, 3 and so on, until it says that its build of `twins` went
// undisturbed. Each time, the name has what it had or the whole new table, and no other file is
// new.
fn expect_tidy_builds(name: Str, try_build: fn(Int) -> Bool) {
  expect run_command("build twins whole").exit_code == 0
  (names, before, whole) = (file_names(), read_file_bytes(name), read_file_bytes("whole"))
  for step in 1..=40 {
    was_disturbed = try_build(step)
    expect read_file_bytes(name) == before or read_file_bytes(name) == whole
    if before is some(contents) {
      write_file(name, contents)
    } else if read_file_bytes(name) is not none {
      scenarios.remove_file(name)
    }

    expect file_names() == names
    if not was_disturbed {
      expect step > 3
      return
    }
  }

  panic("some of the build's steps were left out")
}

test "whatever stops a build, the table is the old one or the new one" with scenarios {
  with_five_built(() => {
    check_all_or_nothing("build twins table", reads: ["check five table", "check twins table"])
  })
}

test "Ctrl-C while the table is being saved leaves no hidden file" with scenarios {
  with_sample_boards(() => {
    (names, operation) = (file_names(), first_while_saving())
    process = scenarios.start_command("build twins new")
    _ = sim.pause_at_file_operation(
      operation,
      1m,
      () => process.wait_for_exit(1m),
      _ => {
        expect file_names() != names and read_file_bytes("new") is none
        process.signal(:int)
      },
    )

    expect process.exit_code() == 130
    expect file_names().filter(name => name != "new") == names
  })
}

test "a signal at any step stops a build tidily, even if it's sent again" with scenarios {
  signal: unix.SignalKind = each(:int, :term, :hup, :quit, :xcpu)
  (name, times) = (each("table", "new"), each(1, 3))
  with_five_built(() => expect_tidy_builds(name, operation => {
    process = scenarios.start_command("build twins {name}")
    (exit_code, sent) = sim.pause_at_file_operation(
      operation,
      5m,
      () => process.wait_for_exit(5m),
      _ => for _ in 0..times {
        if process.exit_code() is none { process.signal(signal) }
        _ = tasks.sleep(20s)  // The disk is slow, and the tutor loses patience.
      },
    )

    if sent is not none {
      expect (exit_code, process.stdout()) == (128 + signal.number, "")
    }

    // A signal that comes by the time the save begins mustn't wait for the table to be done.
    if operation <= first_after_search { expect read_file_bytes(name) != read_file_bytes("whole") }
    sent is not none
  }))
}

test "a disk that fails at any step stops a build tidily" with scenarios {
  name = each("table", "new")
  with_five_built(() => expect_tidy_builds(name, change => {
    scenarios.main_host().edit_disk(disk => { disk.failing_changes = [change - 1] })
    _ = run_command("build twins {name}")
    scenarios.main_host().edit_disk(disk => disk.failing_changes.pop()) is none
  }))
}

test "two commands at once act as if one ran after the other" with scenarios {
  with_five_built(() => {
    check_concurrent("build twins table", each("build five table", "check five table"))
  })
}
