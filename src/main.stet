// The command line: it reads the arguments and the files, and turns failures into exit codes.
import cli
import io
import system
import ./board { BadBoard, BadPosition, Board }
import ./distances { has_no_closer_move, solves, takes }
import ./moves { Move, is_legal, is_move_of, slid }
import ./report
import ./rules { BadRule }
import ./saving { Destination, WouldOverwrite }
import ./search
import ./sheet { Difficulty, Grade, PuzzleCount }
import ./solver
import ./stopping { Stopped }
import ./table_file { BadTable, Table }

// Except to tell whether it is one, a table is only read a checked page at a time.
claim never uses files except [
  read_board,
  saving.may_replace,
  io.save_with,
  saving.remove_leftovers,
  io.open,
  io.File.size,
  table_file.has_signature,
  table_file.Pages.payload,
]

// A file is only ever replaced whole, and only what killed builds left is removed.
claim never uses files except [files.read, io.save_with, saving.remove_leftovers]

// Gives exact hints and graded sheets for small sliding puzzles.
type Command =
  | build(board: cli.File, table: cli.File)  // search, and write the table
  | hint(board: cli.File, table: cli.File, position: Text, HintOptions)  // show the next move
  | solve(board: cli.File, table: cli.File, position: Text)  // list a shortest solution
  | sheet(board: cli.File, table: cli.File, SheetOptions)  // print puzzles, the easiest first
  | check(board: cli.File, table: cli.File)  // check each page, and list the distances

data HintOptions {
  tile: cli.AnyText?,  // only a move of a tile with this label
}

data SheetOptions {
  grade: Grade?,           // only puzzles of this grade
  moves: MoveCount?,       // only puzzles that take exactly N moves
  count: PuzzleCount = 8,  // how many puzzles
  seed: Int?,              // repeat the sheet that has this seed
  answers: Bool,           // add a page of solutions
} where grade is none or moves is none, "give --grade or --moves, but not both"

type MoveCount = Int where it >= 1

Command is cli.Cli
HintOptions is cli.Cli { tile as "--tile LABEL" }
SheetOptions is cli.Cli { grade as "--grade" }

fn HintOptions.help(self) -> Help {
  if @tile is some(label) { :move_of(label.text()) } else { :next_move }
}

fn SheetOptions.difficulty(self) -> Difficulty {
  if @grade is some(grade) { return :grade(grade) }
  if @moves is some(count) { :moves(count) } else { :mixed }
}

type Unsolvable {}
type UnknownTile { label: Text }
type NoHint { label: Text }
type NoPuzzles { hardest: Int }

fn read_board(file: cli.File) -> Board { Board.from_file(io.read(file.path())) }

fn open_table(board: cli.File, table: cli.File) -> Table {
  Table.open(table.path(), read_board(board))
}

fn build(board: Board, table: cli.File) -> Text {
  claim before table_file.write(written_for, survey, _) {
    written_for == board and search.has_true_marks(board, survey.marks)
  }

  // No search is wasted on a place where a save hasn't been tried.
  claim before search.explore(_) { io.save_with called }

  // What's replaced was looked at after all the slow work, and not only before it.
  claim if succeeds {
    after table_file.write returned _ { saving.may_replace returned true }
  }

  destination = Destination { path: table.path(), name: table.text() }
  saving.check_destination(destination)
  survey = search.explore(board)
  saving.save_table(destination, board, survey)
  report.summary(survey.arrangements, survey.levels) + report.goal_as_read(board)
}

type Help = next_move | move_of(label: Text) | whole_solution

fn advise(take table: Table, typed: Str, help: Help) -> Text {
  // The hint's move is one closer, and the moves that it says are left are the fewest.
  claim before report.hint(board, position, move, left) {
    if table.reads_true_file() {
      board == table.board
        and is_legal(board, position, move)
        and takes(board, position, left + 1)
        and takes(board, slid(position, move), left)
    }
  }

  // Whatever the table holds, a hint about one label never moves a tile with another.
  claim before report.hint(board, position, move, _) {
    if help is :move_of(label) { is_move_of(board, position, label, move) }
  }

  claim before report.solution(board, position, steps) {
    if table.reads_true_file() {
      board == table.board and solves(board, position, steps) and takes(board, position, steps.size)
    }
  }

  claim if fails Unsolvable and (old table).reads_true_file() {
    any Board.parse_position(_, _) returned position {
      every steps: List<Move> { not solves((old table).board, position, steps) }
    }
  }

  // A label goes without a hint only if none of its moves leads closer.
  claim if fails NoHint and (old table).reads_true_file() and help is :move_of(label) {
    any Board.parse_position(_, _) returned position {
      has_no_closer_move((old table).board, position, label)
    }
  }

  if help is :move_of(label) and not table.board.has_tile(label) { fail UnknownTile { label } }
  position = table.board.parse_position(typed)
  solution = solver.solve(edit table, position) else fail Unsolvable {}
  if solution.is_empty() { return "This position is the goal already.\n" }
  match help {
    :next_move => report.hint(table.board, position, solution[0], solution.size - 1)
    :move_of(label) => {
      move = solver.closer_move_of(edit table, position, label) else fail NoHint { label }
      report.hint(table.board, position, move, solution.size - 1)
    }
    :whole_solution => report.solution(table.board, position, solution)
  }
}

fn make_sheet(take table: Table, options: SheetOptions) -> Text {
  claim before report.puzzle_sheet(board, puzzles, _, _) {
    sheet.are_different(puzzles)
      and if table.reads_true_file() { board == table.board and sheet.are_exact(board, puzzles) }
  }

  claim before report.answer_page(board, puzzles) {
    last report.puzzle_sheet(board, puzzles, _, _) returned _
  }

  seed = options.seed else Random.below(1_000_000)
  hardest = table.levels.size - 1
  puzzles = sheet.choose(edit table, options.difficulty(), options.count, seed)
  if puzzles.is_empty() { fail NoPuzzles { hardest } }

  var text = report.puzzle_sheet(table.board, puzzles, hardest, seed)
  if puzzles.size < options.count { text.add("\nThe board has no other puzzles like these.\n") }
  if options.answers { text.add(report.answer_page(table.board, puzzles)) }
  text
}

fn check(table: Table) -> Text {
  table.check_every_page()
  "All {table.page_count.with_commas()} pages are sound.\n"
    + report.summary(table.arrangements, table.levels)
    + report.distances(table.levels)
}

// Returns all of the output, so that a command that fails partway prints none of it.
fn run(command: Command) -> Text {
  match command {
    :build(board, table) => build(read_board(board), table)
    :hint(board, table, position, options) =>
      advise(open_table(board, table), position, options.help())
    :solve(board, table, position) => advise(open_table(board, table), position, :whole_solution)
    :sheet(board, table, options) => make_sheet(open_table(board, table), options)
    :check(board, table) => check(open_table(board, table))
  }
}

fn complain(exit_code: u8, message: Str) -> u8 {
  io.report(exit_code, "slide: {system.unquoted_line(message)}")
}

const no_answer: u8 = 1
const bad_input: u8 = 2
const bad_table: u8 = 3

fn main() -> u8 {
  command = cli.read<Command>("slide") catch e { return cli.report(e) }
  io.with_stdout(print => print(run(command))) catch failure {
    return match failure {
      Unsolvable(_) => complain(no_answer, "no moves lead from this position to the goal")
      NoHint(tile) => complain(no_answer, "no move of '{tile.label}' leads closer to the goal")
      NoPuzzles(found) => complain(
        no_answer,
        "the board has no such puzzles. Its hardest takes {report.count_moves(found.hardest)}",
      )
      UnknownTile(tile) =>
        complain(bad_input, "--tile: the board has no tile called '{tile.label}'")
      BadPosition(reason) => complain(bad_input, "{reason}")
      BadBoard(reason) => complain(bad_input, "{reason}")
      BadRule(reason) => complain(bad_input, "{reason}")
      WouldOverwrite(file) =>
        complain(bad_input, "{file.name} isn't a table, so it wasn't replaced")
      io.Error(reason) => complain(bad_input, "{reason}")
      BadTable(reason) => complain(bad_table, "{reason}")
      Stopped(stopped) => stopped.end_program()
    }
  }

  0
}
