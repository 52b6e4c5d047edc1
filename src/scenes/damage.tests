// Tables that are damaged, or were made for another board.
import server/scenarios { CommandResult, read_file_bytes, run_command, write_file }
import /src/board { Board }
import /src/main { advice, five, refuses, with_board_built, with_files, with_five_built }
import /src/model
import /src/printed { follow, spelled }

// It has 207,900 arrangements, whose marks fill 13 pages.
const large = "AAB#/ACB./ACD."
const page_size = 4096
const marks_per_page = 4 * (page_size - 24)

type Damage = wrong_marks | next_page

// Each command that reads the table.
fn each_reader(board: Str) -> Text {
  each(
    "check {board} table",
    "hint {board} table 123/.45",
    "hint {board} table 123/.45 --tile 4",
    "solve {board} table 123/.45",
    "sheet {board} table",
  )
}

// The pages that a solution needs: those of each position that it leaves, and of their neighbors.
fn pages_along(start: Str, steps: [Text], table: [u8]) -> Set<Int> {
  board = Board.parse(model.board_file(large))
  header_pages = table.size / page_size - board.numbering.size().ceil_div(marks_per_page)
  var pages = Set<Int>(), position = "{start}"
  for number in 0..header_pages { pages.add(number) }
  for words in steps {
    for seen in model.neighbors(position) + [position] {
      pages.add(header_pages + board.place_of(board.parse_position(seen)) / marks_per_page)
    }

    position = follow(position, words) else panic("'{words}' can't be played on {position}")
  }

  pages
}

fn write_damaged(table: [u8], number: Size, damage: Damage) {
  var contents = copy table
  edit victim = contents[number * page_size..(number + 1) * page_size]
  match damage {
    :wrong_marks => victim[20..page_size - 24].fill(0xff)
    :next_page => victim.copy_from(table.chunk((number + 1) % (table.size / page_size), page_size))
  }

  write_file("table", contents)
}

fn damaged(number: Size, damage: Damage) -> CommandResult {
  if number == 0 and damage is :next_page {
    return refuses(3, "that file isn't a table, or its first page is damaged")
  }

  refuses(3, "page {number} of the table is damaged. Build it again")
}

test "another board's table supplies no answer" with scenarios {
  with_five_built(() => {
    write_file("other", "2 1 3\n4 5 .")
    expect run_command(each_reader("other")) == refuses(3, "the table was made for another board")
  })
}

test "a text file supplies no answer" with scenarios {
  with_files([("five", five), ("table", "The circle meets on Tuesday.\n")], () => {
    expect run_command(each_reader("five"))
      == refuses(3, "that file isn't a table, or its first page is damaged")
  })
}

test "a table with a changed byte supplies no answer" (at: u16, change: u8) with scenarios {
  with_five_built(() => {
    var contents = read_file_bytes("table") else panic("the table was built")
    contents[Int(at) % contents.size] ^= change % 255 + 1
    write_file("table", contents)
    result = run_command(each_reader("five"))
    expect (result.exit_code, result.stdout) == (3, "")
  })
}

test "damage anywhere along a solution stops it, and damage elsewhere doesn't" with scenarios {
  set_time_limit(120s)
  (command, exit_code) = each(("hint", 0), ("solve", 0), ("hint --tile A", 0), ("hint --tile C", 1))
  damage = each(Damage.all)
  with_board_built(spelled(large), () => {
    table = read_file_bytes("table") else panic("the table was built")
    sheet = run_command("sheet board table --grade expert --count 1 --seed 1").stdout
    start = printed.cards_on(sheet, height: 3)[1].position
    steps = printed.steps_in(advice("solve", start).stdout)
    needed = pages_along(start, steps, table)

    // Some pages come only after the first move, and some never.
    expect pages_along(start, steps[..1], table).size < needed.size < table.size / page_size

    sound = advice(command, start)
    expect sound.exit_code == exit_code
    for number in 0..table.size / page_size {
      write_damaged(table, number, damage)
      expect advice(command, start)
        == if needed.has(number) { damaged(number, damage) } else { sound }
    }
  })
}

test "damage along any puzzle's answer stops a sheet, and none changes it" with scenarios {
  set_time_limit(120s)
  damage = each(Damage.all)
  with_board_built(spelled(large), () => {
    table = read_file_bytes("table") else panic("the table was built")
    command = "sheet board table --count 3 --seed 1 --answers"
    sound = run_command(command)
    (sheet, some(answer_page)) = sound.stdout.cut('\u{c}') else panic("the answers begin a page")
    (cards, answers) = (printed.cards_on(sheet, height: 3), printed.answers_on(answer_page))
    needed = [1, 2, 3].map(at => pages_along(cards[at].position, answers["{at}."], table))
    expect not needed[0].has_all(needed[2])  // The last puzzle needs pages that the first doesn't.

    for number in 0..table.size / page_size {
      write_damaged(table, number, damage)
      expect run_command("check board table") == damaged(number, damage)

      // The walks that look for puzzles may come across other pages too.
      result = run_command(command)
      expect result == damaged(number, damage)
        or result == sound and needed.all(pages => not pages.has(number))
    }
  })
}

test "a sheet that draws from the whole table is stopped by damage to any page" with scenarios {
  set_time_limit(120s)
  damage = each(Damage.all)
  with_board_built("1 2 3 4 5 6 7 .\ngoal: 4", () => {
    table = read_file_bytes("table") else panic("the table was built")
    expect run_command("sheet board table --seed 1").exit_code == 0
    for number in 0..table.size / page_size {
      write_damaged(table, number, damage)
      expect run_command("sheet board table --seed 1") == damaged(number, damage)
    }
  })
}
