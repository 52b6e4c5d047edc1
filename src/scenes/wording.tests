// What each command prints, word for word.
import server/scenarios { CommandResult, run_command, write_file }
import /src/main {
  advice, builds, five, hint_about, impossible, no_hint, prints, refuses, with_board_built,
  with_files, with_five_built,
}

const klotski = "V V V V\nV V V V\ns H H s\ns K K s\n. K K .\n"
const klotski_sizes = "K = 2x2\nV = 2x1\nH = 1x2\n"

fn unknown_tile(word: Str) -> CommandResult {
  refuses(2, "--tile: the board has no tile called '{word}'")
}

test "a build replaces an old table, and check lists its distances" with scenarios {
  with_five_built(() => {
    write_file("row", "A A . .")
    summary = "6 of 6 arrangements can be solved. The hardest takes 4 moves."
    expect run_command("build row table") == builds(summary, "A A . .\n")
    expect run_command("check row table") == prints("""
      All 2 pages are sound.
      {summary}

      Moves    Positions
          0            1
          1            1
          2            2
          3            1
          4            1

      """)
  })
}

test "a hint gives one move, and a solution gives them all" with scenarios {
  with_five_built(() => {
    expect run_command("hint five table '1 . 2/4 5 3'")
      == prints("Slide 2 left. That leaves 1 move.\n\n1 2 .\n4 5 3\n")
    expect run_command("hint five table 12./453")
      == prints("Slide 3 up. That solves it.\n\n1 2 3\n4 5 .\n")
    expect run_command("solve five table 1.2/453")
      == prints("The shortest solution takes 2 moves.\n  1. Slide 2 left\n  2. Slide 3 up\n")
  })
}

test "a solved, impossible or mistyped position gets no move" with scenarios {
  with_five_built(() => {
    command = "{each("hint", "solve")} five table"
    expect run_command("{command} 123/45.") == prints("This position is the goal already.\n")
    expect run_command("{command} 213/45.") == impossible()
    expect run_command("{command} 123/46.") == refuses(2, "the board has no tile called '6'")
  })
}

test "a sheet shows the goal, the puzzles and their answers" with scenarios {
  with_files([("row", "A . . #")], () => {
    expect run_command("build row table").exit_code == 0
    expect run_command("sheet row table --seed 7 --answers") == prints("""
      SLIDING PUZZLES (seed 7)

      A move slides one tile one square into a gap (.). Walls (#) stay put.
      Each puzzle shows the fewest moves that reach this goal:

      +---------+
      | A . . # |
      +---------+

      1. medium      2. expert
      1 move         2 moves
      +---------+    +---------+
      | . A . # |    | . . A # |
      +---------+    +---------+

      The board has no other puzzles like these.
      \u{c}
      ANSWERS

      1. A left

      2. A left, A left

      """)
  })
}

test "a goal line places only some tiles" with scenarios {
  with_five_built(() => {
    write_file("board", "{five}goal: 3 1\n")
    expect run_command("check board table") == refuses(3, "the table was made for another board")
    expect run_command("build board table") == builds(
      "720 of 720 arrangements can be solved. The hardest takes 13 moves.",
      "{five}\nOnly these must be in place: 1, 3.\n",
    )

    // No moves lead from this position to the picture.
    expect run_command("{each("hint", "solve")} board table 123/54.")
      == prints("This position is the goal already.\n")
    expect run_command("hint board table 12./543")
      == prints("Slide 3 up. That solves it.\n\n1 2 3\n5 4 .\n")
    expect run_command("sheet board table").stdout
      .contains("| 4 5 . |\n+-------+\n\nOnly these must be in place: 1, 3.\n\n1. easy")
  })
}

test "build and check count the ways to lay the tiles, and a build shows their sizes"
    with scenarios {
  set_time_limit(120s)
  (picture, lines, summary, notes) = each(
    (
      "{klotski}",
      "{klotski_sizes}goal: K\n",
      "53,954 of 65,880 arrangements can be solved. The hardest takes 126 moves.",
      "Each V tile is 2 high and 1 wide.\nEach H tile is 1 high and 2 wide.\n"
        + "Each K tile is 2 high and 2 wide.\nOnly these must be in place: K.\n",
    ),
    (
      "A A b #\nc . . .\n# . D D\n",
      "A = 1x2\n",
      "5,880 of 5,880 arrangements can be solved. The hardest takes 20 moves.",
      "Each A tile is 1 high and 2 wide.\n",
    ),
  )
  with_files([("board", picture + lines)], () => {
    expect run_command("build board table") == builds(summary, "{picture}\n{notes}")
    expect run_command("check board table").stdout.lines()[1] == summary
  })
}

test "Klotski gets hints, solutions and sheets" with scenarios {
  set_time_limit(120s)
  opening = "VKKV/VKKV/VHHV/VssV/s..s"
  with_board_built("{klotski}{klotski_sizes}goal: K\n", () => {
    expect run_command("check board table").stdout.contains("\n    0        6,795\n")
    expect advice("solve", opening).stdout.starts_with("The shortest solution takes 116 moves.")
    expect advice("hint", "VKKV/VKKV/VHHs/Vs.V/ss.V") == prints(
      "Slide V (row 4, column 4) left. That leaves 104 moves.\n\n"
        + "V K K V\nV K K V\nV H H s\nV s V .\ns s V .\n"
    )
    expect advice("hint", "VVVV/VVVV/HHss/.KKs/.KKs")
      == prints("This position is the goal already.\n")
    expect advice("hint", "VKKV/VKKV/VHsV/VHsV/s..s") == refuses(
      2,
      "in the position, the squares of 'H' don't divide into whole tiles 1 high and 2 wide",
    )
    expect run_command("sheet board table").stdout.contains("""
      | . K K . |
      +---------+

      Each V tile is 2 high and 1 wide.
      Each H tile is 1 high and 2 wide.
      Each K tile is 2 high and 2 wide.
      Only these must be in place: K.

      1. easy
      """)

    write_file("tidy", "goal: K  // the king\nH = 1x2\nK = 2x2\n\n{klotski}\nV  =  2x1\n")
    expect run_command("solve tidy table VVV./VVVV/sHHV/ssKK/s.KK") == prints("""
      The shortest solution takes 4 moves.
        1. Slide V (row 2, column 4) up
        2. Slide H right
        3. Slide s (row 4, column 2) up
        4. Slide K left

      """)

    others: List<Text> = [
      "{klotski_sizes}goal: K H",
      klotski_sizes,
      "K = 2x2\nV = 1x2\nH = 1x2\ngoal: K",
    ]
    for lines in others {
      write_file("other", klotski + lines)
      expect run_command("hint other table {opening}")
        == refuses(3, "the table was made for another board")
    }
  })
}

test "Klotski gets hints about one tile" with scenarios {
  set_time_limit(120s)
  (midway, solved) = ("VsVV/V.VV/ssKK/VsKK/VHH.", "VVVV/VVVV/ssHH/sKKs/.KK.")
  with_board_built("{klotski}{klotski_sizes}goal: K\n", () => {
    expect hint_about("H", midway) == prints(
      "Slide H right. That leaves 40 moves.\n\nV s V V\nV . V V\ns s K K\nV s K K\nV . H H\n"
    )
    expect hint_about("s", midway) == prints(
      "Slide s (row 3, column 2) up. That leaves 40 moves.\n\n"
        + "V s V V\nV s V V\ns . K K\nV s K K\nV H H .\n"
    )
    expect hint_about("K", "VVVV/VVVV/ssHH/s.KK/s.KK")
      == prints("Slide K left. That solves it.\n\nV V V V\nV V V V\ns s H H\ns K K .\ns K K .\n")
    expect hint_about("K", "VKKV/VKKV/VHHV/VssV/s..s") == no_hint("K")
    expect hint_about("s", solved) == prints("This position is the goal already.\n")
    expect hint_about("S", solved) == unknown_tile("S")
    expect hint_about("s", "VVVV/VVVV/sss./HHKK/s.KK") == impossible()
  })
}

test "a tile that can only slide farther from the goal gets no hint" with scenarios {
  with_board_built(five, () => {
    expect hint_about("5", "123/4.5") == prints("Slide 5 left. That solves it.\n\n{five}")
    expect hint_about("4", "123/4.5") == no_hint("4")
  })
}

test "a tile whose move leaves the goal just as far gets no hint" with scenarios {
  with_board_built("A . . C\ngoal: A", () => {
    expect hint_about("A", ".A.C") == prints("Slide A left. That solves it.\n\nA . . C\n")
    expect hint_about("C", ".A.C") == no_hint("C")
  })
}

test "--tile takes only a label, whether or not the position is solved or can be" with scenarios {
  with_board_built("A C #\nD . #", () => {
    for position in ["AC#/D.#", "AC#/.D#", "CA#/D.#"] {
      for word in [".", "#", "a", "E", "AC", " A", "", "-A"] {
        expect hint_about(word, position) == unknown_tile(word)
      }
    }
  })
}
