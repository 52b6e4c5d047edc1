// The ways that a board or a position may be typed, and the boards that are refused.
import random
import server/scenarios { read_file_bytes, run_command, write_file }
import /src/main {
  advice, builds, five, five_summary, prints, refuses, with_board_built, with_files,
  with_five_built,
}
import /src/model
import /src/printed { spelled }

const spaces: List<Text> = [" ", "  ", "\t", "\u{a0}", "\u{2009}", "\u{202f}", "\u{3000}"]

const line_ends: List<Text> = [
  "\n",
  "\r\n",
  "\r",
  "\n\n",
  "\u{b}",
  "\u{c}",
  "\u{85}",
  "\u{2028}",
  "\u{2029}",
]

// `five`, as other editors save it.
fn expect_same_board(contents: [u8]) {
  with_five_built(() => {
    write_file("saved", contents)
    expect run_command("solve saved table 1.2/453") == run_command("solve five table 1.2/453")
  })
}

// Writes a position with any spaces and line ends, and with `comment` after some of its rows.
fn retyped(position: Str, comment: [u8], edit rng: random.Rng) -> List<u8> {
  var typed = List<u8>()
  for line in spelled(position).lines() {
    for word in line.words() { typed.extend(word + spaces[rng.below(spaces.size)]) }
    if rng.below(2) == 0 { typed.extend(comment) }
    typed.extend(line_ends[rng.below(line_ends.size)])
  }

  typed
}

test "a build shows a title that it took for a row" with scenarios {
  with_files([("board", "# Five puzzle\n{five}")], () => {
    expect run_command("build board table") == builds(
      "20,160 of 40,320 arrangements can be solved. The hardest takes 34 moves.",
      "     #   Five puzzle\n     1      2      3\n     4      5      .\n",
    )
  })
}

test "a build shows a goal line without its colon that it took for a row" with scenarios {
  with_files([("board", "A .\ngoal A\n")], () => {
    expect run_command("build board table") == builds(
      "12 of 12 arrangements can be solved. The hardest takes 6 moves.",
      "   A    .\ngoal    A\n",
    )
  })
}

test "a build shows two pictures as one board" with scenarios {
  with_files([("board", "A B\n# .\n\nB A\n# .\n")], () => {
    expect run_command("build board table") == builds(
      "30 of 90 arrangements can be solved. The hardest takes 9 moves.",
      "A B\n# .\nB A\n# .\n",
    )
  })
}

test "a build shows the goal without its comments and spacing" with scenarios {
  with_files([("board", "// Five puzzle\n1  2  3\n\n4  5  .\n")], () => {
    expect run_command("build board new") == builds(five_summary, five)
    expect run_command("hint board new 123/4.5")
      == prints("Slide 5 left. That solves it.\n\n{five}")
  })
}

test "a board's lines may end with a carriage return alone" with scenarios {
  expect_same_board("1 2 3\r4 5 .\r")
}

test "a board may have no-break spaces" with scenarios { expect_same_board("1\u{a0}2 3\n4 5 .\n") }

test "a board's comment may be in Windows-1252" with scenarios {
  expect_same_board(concat(["// Ren", [u8(0xe9)], "'s board\n", five]))
}

test "spaces, line ends and comments change no board or position" (seed: Int, words: List<u8>)
    with scenarios {
  set_time_limit(120s)
  goal = model.drawn_goal(seed, limit: 1000)
  var rng = random.new(seed)

  // A comment may have any bytes but a zero and those that can begin a line end.
  comment = concat(["//", words.filter(byte => byte is not 0 | 0x0a..=0x0d | 0xc2 | 0xe2)])
  with_board_built(spelled(goal), () => {
    write_file("retyped", retyped(goal, comment, edit rng))
    expect run_command("build retyped again").exit_code == 0
    expect read_file_bytes("again") == read_file_bytes("table")

    position = model.shuffled(goal, edit rng)
    typed = retyped(position, "", edit rng).utf8_lossy()
    expect run_command("solve board table '{typed}'") == advice("solve", position)
  })
}

test "a build shows the goal that its table is for, however it was typed" (seed: Int)
    with scenarios {
  set_time_limit(120s)
  goal = model.drawn_goal(seed, limit: 1000)
  var rng = random.new(seed)
  typed = retyped(goal, "// A . B", edit rng)
  with_files([("board", typed)], () => {
    output = run_command("build board table").stdout
    shown = output.cut_text("\n\nThe goal, as it was read:\n\n").1 else ""
    expect printed.position_in(shown.lines()) == goal

    write_file("shown", shown)
    expect run_command("check shown table").exit_code == 0
  })
}

test "a line that changes nothing doesn't make another board" with scenarios {
  with_five_built(() => {
    write_file("board", five + each("1 = 1x1", "goal: 5 4 3 2 1"))
    expect run_command("hint board table 123/4.5")
      == prints("Slide 5 left. That solves it.\n\n{five}")
    expect run_command("build board new").exit_code == 0
    expect read_file_bytes("new") == read_file_bytes("table")
  })
}

test "a mistake in a rule names its line or label, and nothing is written" with scenarios {
  (lines, message) = each(
    ("6 = 1x1", "line 3: the picture has no tile called '6'"),
    ("1 = 0x1", "line 3: the size of '1' needs two whole numbers of at least 1, as in 2x1"),
    ("1 = 1x1\n1 = 1x1", "line 4: '1' already has a size"),
    (
      "1 = 1x2",
      "in the picture, the squares of '1' don't divide into whole tiles 1 high and 2 wide",
    ),
    ("goal: 6", "line 3: the picture has no tile called '6'"),
    ("goal: 1\ngoal: 2", "line 4: the board already has a goal line"),
    ("goal:", "line 3: the goal needs at least one label"),
    ("goal: 1 1", "line 3: the goal lists '1' twice"),
  )
  with_files([("board", five + lines)], () => {
    expect run_command("build board new") == refuses(2, message)
    expect read_file_bytes("new") is none
  })
}

test "a board with too many arrangements is refused, and nothing is written" with scenarios {
  with_files([("fifteen", "1 2 3 4\n5 6 7 8\n9 10 11 12\n13 14 15 .")], () => {
    expect run_command("build fifteen new") == refuses(
      2,
      "the board has more than 500,000,000 arrangements. "
        + "Use fewer squares, or make more tiles look alike",
    )
    expect read_file_bytes("new") is none
  })
}

test "a board with large tiles is refused for its pieces' orders" with scenarios {
  picture = "V V V V V\nV V V V V\nH H H H x\nH H H H y\nH H H H s\nR R H H .\n"
  with_files([("crowd", "{picture}V = 2x1\nH = 1x2\nR = 1x2\ngoal: R\n")], () => {
    expect run_command("build crowd new") == refuses(
      2,
      "the board's pieces have more than 500,000,000 orders. "
        + "Use fewer squares, or make more tiles look alike",
    )
    expect read_file_bytes("new") is none
  })
}

test "a table that's given in place of the board is refused" with scenarios {
  with_five_built(() => {
    expect run_command(each("build table five", "check table five"))
      == refuses(2, "the board's file isn't plain text. Save it as UTF-8")
  })
}
