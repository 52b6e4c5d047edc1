// Clearing up the hidden files that killed builds leave.
import file_details
import io
import random
import sim
import tasks
import server/scenarios { read_file, run_command, write_file }
import /src/main {
  builds, file_names, five, five_summary, with_files, with_five_built, with_sample_boards,
}

// The start of the hidden names that builds of `table` use.
const hidden = ".table.77203729b376a83f"

// Each looks like what a build of `name` might leave, but no such build did.
fn write_look_alikes(folder: Str, name: Str) {
  short = name.first_bytes(100)
  for file in [".{short}.txt", "{short}.saving~", ".{short}.1.saving~", ".{short}"] {
    write_file(folder + file, "slide table 1\n\0")
  }

  write_file("{folder}.{short}.old.0123456789abcdef-2.saving~", "slide table 1\n\0")
}

// Does as a save that needs this name would, and returns its file if the name wasn't in use.
fn take_hidden_name(path: Path) -> io.File? {
  leftover = io.open_to_write(path)
  if Disk.lock(leftover.handle, 1 << 62, 1, :exclusive) is not :done { return none }
  io.remove(path)
  file = io.create_new(path, replacing: none)
  expect Disk.lock(file.handle, 1 << 62, 1, :exclusive) is :done
  file
}

test "a build removes every leftover of its table, but no text" with scenarios {
  with_five_built(() => {
    write_file("{hidden}-3.saving~", "my notes")
    write_file(".table.0123456789abcdef.saving~", "my\0photo")
    write_file("{hidden}-4.saving~/inside", "")
    names = file_names()
    write_file("{hidden}-2.saving~", "")
    write_file("{hidden}-500.saving~", "slide table 1\n\0")
    expect run_command("build five table") == builds(five_summary, five)
    expect run_command("check five table").exit_code == 0
    expect file_names() == names and read_file("{hidden}-3.saving~") == "my notes"
  })
}

test "a hidden file is kept if its first page is text, whatever follows" with scenarios {
  (zero_at, is_kept) = each((4095, false), (4096, true))
  with_sample_boards(() => {
    write_file("{hidden}-2.saving~", " ".repeat(zero_at) + "\0")
    expect run_command("build five table") == builds(five_summary, five)
    expect file_names().has("{hidden}-2.saving~") == is_kept
  })
}

test "however builds overlap and are killed, the next clears up after them and harms nothing" (
  seed: Int,
) with scenarios {
  set_time_limit(120s)
  var rng = random.new(seed)
  long = "t".repeat(250)
  (typed, folder, name) = [
    ("table", "", "table"),
    ("sub/a.table", "sub/", "a.table"),
    ("link", "sub/", "a.table"),
    (long[..], "", long[..]),
  ][rng.below(4)]
  with_five_built(() => {
    write_file("sub/a.table", "")
    scenarios.main_host().run_function(() => file_details.make_symlink("sub/a.table", "link"))
    expect run_command("build five {typed}").exit_code == 0
    write_look_alikes(folder, name)
    names = file_names()

    // With slow syncs, each save lasts while several more builds begin, or are killed.
    scenarios.set_disk_fault(:slow(1s))
    var running = List<scenarios.HostProcess>()
    simulate(only: [], () => {
      for _ in 0..12 {
        if running.is_empty() or rng.below(3) > 0 {
          running.push(scenarios.start_command("build twins {typed}"))
        } else {
          victim = running.remove(rng.below(running.size))
          if victim.exit_code() is none { victim.signal(:kill) }
        }

        _ = tasks.sleep(Duration.from_ms(rng.below(200)))
      }

      for survivor in running {
        expect (survivor.wait_for_exit(10m), survivor.stderr()) == (0, "")
      }
    })

    expect run_command("build five {typed}") == builds(five_summary, five)

    // This also has the fake disk drop a removed file, which it lists without a name until then.
    expect run_command("check five {typed}").exit_code == 0
    expect file_names() == names
  })
}

test "a save that takes a leftover's name, at any step of the clearing, keeps its file"
    with scenarios {
  with_five_built(() => {
    for operation in 1..=60 {
      write_file("{hidden}-2.saving~", "")
      (result, taken) = sim.pause_at_file_operation(
        operation,
        1m,
        () => run_command("build five table"),
        _ => scenarios.main_host().run_function(() => take_hidden_name("./{hidden}-2.saving~")),
      )

      expect result == builds(five_summary, five)
      in_use = taken else break
      expect operation < 60  // So no operation is left out.
      expect (read_file("{hidden}-2.saving~") is none) == (in_use is none)
    }
  })
}

test "a build reads its board from a hidden file beside the table, and keeps it" with scenarios {
  with_files([("tables/.a.table.txt", "A . . . . . . . .\n")], () => {
    board = "tables/.a.table.txt tables/a.table"
    expect run_command("build {board}") == builds(
      "9 of 9 arrangements can be solved. The hardest takes 8 moves.",
      "A . . . . . . . .\n",
    )
    expect run_command("sheet {board} --grade expert --count 3 --seed 5").stdout.ends_with("""
      1. expert                2. expert
      7 moves                  8 moves
      +-------------------+    +-------------------+
      | . . . . . . . A . |    | . . . . . . . . A |
      +-------------------+    +-------------------+

      The board has no other puzzles like these.

      """)
  })
}
