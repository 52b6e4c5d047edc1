// Which files a build may replace, and where it can save.
import file_details
import sim
import server/scenarios { read_file, read_file_bytes, run_command, write_file }
import /src/main {
  builds, file_names, first_after_search, five, five_summary, refuses, with_files, with_five_built,
  with_sample_boards,
}

// Its search would take far longer than a test may.
const endless = "1 2 3 4\n5 6 7 8\n9 10 11 .\n"

fn expect_replaced_only_if_table(contents: [u8]) {
  is_table = contents.starts_with("slide table 1\n") and contents.has(0)
  with_files([("five", five), ("file", contents)], () => {
    result = run_command("build five file")
    if contents.is_empty() or is_table {
      expect result == builds(five_summary, five)
      expect run_command("check five file").exit_code == 0
    } else {
      expect result == refuses(2, "file isn't a table, so it wasn't replaced")
      expect read_file_bytes("file") == contents
    }
  })
}

test "a build doesn't replace a file that isn't a table" with scenarios {
  with_sample_boards(() => {
    expect run_command("build {each("five", "twins")} five")
      == refuses(2, "five isn't a table, so it wasn't replaced")
    expect read_file("five") == five
  })
}

test "a build doesn't replace a text file that begins as a table does" with scenarios {
  (board, notes) = ("slide table 1\n. . .\n", "slide table 1\nis the one for Tuesday.\n")
  with_files([("s.txt", board), ("notes.txt", notes), ("a.txt", "A . .\n")], () => {
    expect run_command("build s.txt s.txt")
      == refuses(2, "s.txt isn't a table, so it wasn't replaced")
    expect run_command("build a.txt notes.txt")
      == refuses(2, "notes.txt isn't a table, so it wasn't replaced")
    expect read_file("s.txt") == board and read_file("notes.txt") == notes

    expect run_command("build s.txt s.table") == builds(
      "120 of 120 arrangements can be solved. The hardest takes 8 moves.",
      "slide table     1\n    .     .     .\n",
    )

    write_file("empty.table", "")
    expect run_command("build a.txt empty.table")
      == builds("3 of 3 arrangements can be solved. The hardest takes 2 moves.", "A . .\n")
  })
}

test "a build replaces no text, however much it looks like a table" (rest: List<u8>)
    with scenarios {
  set_time_limit(120s)
  start = each("", "slide table 1", "slide table 1\n")
  expect_replaced_only_if_table(concat([start, rest]))
  expect_replaced_only_if_table(concat([start, rest.filter(byte => byte != 0)]))
}

test "a file is text only if it has no zero byte, however long it is" with scenarios {
  text = "slide table 1\n".pad_end(each(14, 4095, 4096, 65_536, 300_000))
  expect_replaced_only_if_table(text)
  expect_replaced_only_if_table(concat([text, [u8(0)]]))
}

test "five's table, cut short, is replaced only if it has more than 16 bytes" with scenarios {
  with_five_built(() => {
    table = read_file_bytes("table") else panic("the table was built")
    write_file("table", table[..each(1, 14, 16)])
    expect run_command("build five table")
      == refuses(2, "table isn't a table, so it wasn't replaced")

    write_file("table", table[..17])
    expect run_command("build five table") == builds(five_summary, five)
  })
}

test "a file that's saved under the table's name during the search is kept" with scenarios {
  with_sample_boards(() => {
    (result, _) = sim.pause_at_file_operation(
      first_after_search,
      1m,
      () => run_command("build twins new"),
      _ => { write_file("new", "my notes") },
    )

    expect result == refuses(2, "new isn't a table, so it wasn't replaced")
    expect read_file("new") == "my notes"
  })
}

test "a file that's saved during a build is kept, but for the last instant" with scenarios {
  before = each("missing", "empty", "table")
  with_sample_boards(() => {
    var refused = List<Int>(), lost = List<Int>()
    for operation in 1..=40 {
      name = "file{operation}"
      if before == "empty" { write_file(name, "") }
      if before == "table" { expect run_command("build five {name}").exit_code == 0 }
      (result, saved) = sim.pause_at_file_operation(
        operation,
        1m,
        () => run_command("build twins {name}"),
        _ => { write_file(name, "my notes") },
      )

      if saved is none { break }
      expect operation < 40  // So no operation is left out.
      if result.exit_code != 0 {
        expect result == refuses(2, "{name} isn't a table, so it wasn't replaced")
        expect read_file(name) == "my notes"
        refused.push(operation)
      } else if read_file(name) != "my notes" {
        lost.push(operation)
      }
    }

    // No look can come during the save's last three steps: its last write, its sync and its rename.
    expect lost == [refused.size + 1, refused.size + 2, refused.size + 3]
  })
}

test "a place where no table can be saved is refused before the search" with scenarios {
  in_shut_folder = " (it's writable, but its replacement couldn't be created in the same folder)"
  (name, detail, reason) = each(
    ("no/table", "", "no such file or folder"),
    ("open/no/table", "", "no such file or folder"),
    ("five/table", "", "it isn't a folder"),
    ("shut/new", "", "access is denied"),
    ("shut/table", in_shut_folder, "access is denied"),
    ("open/read_only", "", "access is denied"),
  )
  with_five_built(() => {
    table = read_file_bytes("table") else panic("the table was built")
    write_file("endless", endless)
    write_file("bad", "1 2 3\n")
    write_file("shut/table", table)
    write_file("open/read_only", table)
    scenarios.main_host().run_function(() => {
      file_details.chmod("shut", 0o555)
      file_details.chmod("open/read_only", 0o444)
    })

    names = file_names()
    expect run_command("build endless {name}") == refuses(2, "\"{name}{detail}\": {reason}")
    expect run_command("build bad {name}")
      == refuses(2, "the board has no gap to slide into. Mark one with a dot")
    expect file_names() == names
  })
}
