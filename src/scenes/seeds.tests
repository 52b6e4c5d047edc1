// A tutor prints a sheet again by its seed, so no change to the program may alter these.
import server/scenarios { run_command, write_file }
import /src/main { builds, no_hint, prints, refuses, with_files }

test "the eight puzzle keeps its answers, and a sheet that's drawn from examples" with scenarios {
  set_time_limit(120s)
  eight = "1 2 3\n4 5 6\n7 8 .\n"
  with_files([("board", eight)], () => {
    expect run_command("build board table")
      == builds("181,440 of 362,880 arrangements can be solved. The hardest takes 31 moves.", eight)
    expect run_command("sheet board table --count 4 --seed 7 --answers") == prints("""
      SLIDING PUZZLES (seed 7)

      A move slides one tile one square into a gap (.).
      Each puzzle shows the fewest moves that reach this goal:

      +-------+
      | 1 2 3 |
      | 4 5 6 |
      | 7 8 . |
      +-------+

      1. easy      2. medium    3. hard      4. expert
      7 moves      13 moves     23 moves     28 moves
      +-------+    +-------+    +-------+    +-------+
      | 5 1 3 |    | 2 . 3 |    | 6 7 3 |    | 6 1 . |
      | . 2 6 |    | 7 8 5 |    | 4 8 1 |    | 5 3 4 |
      | 4 7 8 |    | 1 4 6 |    | 5 . 2 |    | 8 2 7 |
      +-------+    +-------+    +-------+    +-------+
      \u{c}
      ANSWERS

      1. 5 down, 1 left, 2 up, 5 right, 4 up, 7 left, 8 left

      2. 8 up, 7 right, 1 up, 4 left, 7 down, 8 down, 2 right, 1 up, 4 up,
         7 left, 8 down, 5 left, 6 up

      3. 8 down, 7 down, 6 right, 4 up, 7 left, 1 left, 3 down, 6 right, 1 up,
         3 left, 2 up, 8 right, 5 right, 7 down, 4 down, 1 left, 3 up, 2 left,
         6 down, 3 right, 2 up, 5 up, 8 left

      4. 4 up, 3 right, 2 up, 7 left, 3 down, 2 right, 7 up, 8 right, 5 down,
         7 left, 1 down, 4 left, 2 up, 3 up, 8 right, 5 right, 7 down, 6 down,
         4 left, 1 up, 6 right, 4 down, 1 left, 2 left, 3 up, 6 right, 5 up,
         8 left

      """)
    expect run_command("sheet board table --moves 32")
      == refuses(1, "the board has no such puzzles. Its hardest takes 31 moves")

    write_file("same", "{eight}7 = 1x1\ngoal: 8 7 6 5 4 3 2 1\n")
    expect run_command("hint same table 123/.46/758 --tile 7") == no_hint("7")
  })
}

test "a board with a goal line keeps its answers, and a sheet that's drawn from marks"
    with scenarios {
  set_time_limit(120s)
  picture = "1 2 3 4\n5 6 7 .\n"
  summary = "40,320 of 40,320 arrangements can be solved. The hardest takes 15 moves."
  with_files([("board", "{picture}goal: 1\n")], () => {
    expect run_command("build board table")
      == builds(summary, "{picture}\nOnly these must be in place: 1.\n")
    expect run_command("sheet board table --grade hard --count 3 --seed 11") == prints("""
      SLIDING PUZZLES (seed 11)

      A move slides one tile one square into a gap (.).
      Each puzzle shows the fewest moves that reach this goal:

      +---------+
      | 1 2 3 4 |
      | 5 6 7 . |
      +---------+

      Only these must be in place: 1.

      1. hard        2. hard        3. hard
      8 moves        8 moves        8 moves
      +---------+    +---------+    +---------+
      | 7 6 4 3 |    | 5 4 1 2 |    | 3 6 1 4 |
      | . 2 1 5 |    | 3 7 . 6 |    | 2 7 . 5 |
      +---------+    +---------+    +---------+

      """)
    expect run_command("check board table") == prints("""
      All 4 pages are sound.
      {summary}

      Moves    Positions
          0        5,040
          1        1,440
          2        1,440
          3        2,160
          4        3,600
          5        3,600
          6        2,880
          7        2,880
          8        2,880
          9        2,160
         10        1,440
         11        1,440
         12        2,160
         13        3,600
         14        2,880
         15          720

      """)
  })
}
