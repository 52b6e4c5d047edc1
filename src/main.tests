// Tests of the command line, and the helpers that they share with those in scenes/. All of them run
// the real main on a simulated machine.
import server/scenarios { CommandResult, run_command }
import ./printed { spelled }

pub const five = "1 2 3\n4 5 .\n"
pub const five_summary = "360 of 720 arrangements can be solved. The hardest takes 21 moves."
const twins = "A A #\nB . .\n"

pub fn with_files(files: [(Str, [u8])], scene: fn()) {
  scenarios.run(main, autostart: false, files: files, scene)
}

// The machine has the boards "five" and "twins", and no table.
pub fn with_sample_boards(scene: fn()) { with_files([("five", five), ("twins", twins)], scene) }

// It has those boards, and five's table in "table".
pub fn with_five_built(scene: fn()) {
  with_sample_boards(() => {
    expect run_command("build five table") == builds(five_summary, five)
    scene()
  })
}

// It has just this text in "board", and its table in "table".
pub fn with_board_built(board_file: Str, scene: fn()) {
  with_files([("board", board_file)], () => {
    expect run_command("build board table").exit_code == 0
    scene()
  })
}

// A build of a new table reads its board and tries a save before it searches. This is the number of
// the file operation that comes next.
pub const first_after_search = 8

pub fn file_names() -> List<Text> {
  scenarios.main_host().edit_disk(disk => disk.files.keys().sorted())
}

pub fn prints(stdout: Str) -> CommandResult { CommandResult { stdout } }

pub fn builds(summary: Str, goal: Str) -> CommandResult {
  prints("{summary}\n\nThe goal, as it was read:\n\n{goal}")
}

pub fn refuses(exit_code: u8, message: Str) -> CommandResult {
  CommandResult { exit_code, stderr: "slide: {message}\n" }
}

pub fn impossible() -> CommandResult { refuses(1, "no moves lead from this position to the goal") }

pub fn no_hint(label: Str) -> CommandResult {
  refuses(1, "no move of '{label}' leads closer to the goal")
}

// Asks about a position, in the model's form, on the machine that `with_board_built` makes.
pub fn advice(command: Str, position: Str) -> CommandResult {
  run_command("{command} board table '{spelled(position).replace("\n", "/")}'")
}

pub fn hint_about(label: Str, position: Str) -> CommandResult {
  advice("hint --tile '{label}'", position)
}

test "only hint takes --tile" with scenarios {
  command =
    each("build five new", "solve five table 123/4.5", "sheet five table", "check five table")
  with_five_built(() => {
    expect run_command("{command} --tile 5") == refuses(2, "unknown option --tile (see --help)")
  })
}

test "a sheet has the chosen difficulty, or is refused" with scenarios {
  with_five_built(() => {
    expect run_command("sheet five table --moves 9 --count 5").stdout.count("9 moves") == 5
    expect run_command("sheet five table --grade hard").stdout.count(". hard") == 8
    expect run_command("sheet five table --moves 22")
      == refuses(1, "the board has no such puzzles. Its hardest takes 21 moves")

    mistake = each("--moves 0", "--count 0", "--count 101", "--moves 3 --grade easy")
    expect run_command("sheet five table {mistake}").exit_code == 2
  })
}

test "a missing file is reported" with scenarios {
  with_sample_boards(() => {
    expect run_command(each("build x table", "check five x"))
      == refuses(2, "\"x\": no such file or folder")
  })
}

test "a reader that goes away ends the tool quietly" with scenarios {
  with_five_built(() => {
    process = scenarios.start_command("sheet five table")
    process.close_output()
    expect process.wait_for_exit(1m) == 141
  })
}
