// What the commands print.
import ./board { Board }
import ./drawing { Puzzle }
import ./layout { Block, framed }
import ./moves { Move, after_move, describe }
import ./numbering { Kind }
import ./search { Level }
import ./sheet { grade_of }

pub fn count_moves(count: Int) -> Text { count.with_noun("move", "moves") }

pub fn summary(arrangements: Size, levels: [Level]) -> Text {
  solvable = levels.sum(level => Int(level.count))
  "{solvable.with_commas()} of {arrangements.with_commas()} arrangements can be solved. "
    + "The hardest takes {count_moves(levels.size - 1)}.\n"
}

fn picture_text(board: Board, position: [Kind]) -> Text {
  board.picture(position).join("\n") + "\n"
}

// What the goal's picture can't show. It goes under the picture, after an empty line.
fn goal_notes(board: Board) -> Text {
  var notes = ""
  for (label, shape) in board.large_tiles() { notes.add("Each {label} tile is {shape}.\n") }
  if board.goal_kinds is some(kinds) {
    notes.add("Only these must be in place: {kinds.map(kind => board.labels[kind]).join(", ")}.\n")
  }

  if notes.is_empty() { "" } else { "\n{notes}" }
}

// A title or a second picture can pass for rows, so the tutor has to see what was read.
pub fn goal_as_read(board: Board) -> Text {
  "\nThe goal, as it was read:\n\n{picture_text(board, board.goal)}{goal_notes(board)}"
}

pub fn distances(levels: [Level]) -> Text {
  var text = "\nMoves    Positions\n"
  for distance, level in levels {
    text.add("{"{distance}".pad_start(5)}{level.count.with_commas().pad_start(13)}\n")
  }

  text
}

// Gives away only one move and how many are left, and shows the board after it.
pub fn hint(board: Board, position: [Kind], move: Move, left: Size) -> Text {
  outlook = if left == 0 { "That solves it." } else { "That leaves {count_moves(left)}." }
  picture = picture_text(board, after_move(position, move))
  "Slide {describe(board, position, move)}. {outlook}\n\n{picture}"
}

pub fn solution(board: Board, position: [Kind], steps: [Move]) -> Text {
  var text = "The shortest solution takes {count_moves(steps.size)}.\n"
  for index, step in describe_all(board, position, steps) {
    text.add("{"{index + 1}".pad_start(3)}. Slide {step}\n")
  }

  text
}

fn describe_all(board: Board, start: [Kind], steps: [Move]) -> List<Text> {
  var position = copy start, described = List<Text>()
  for move in steps {
    described.push(describe(board, position, move))
    position = after_move(position, move)
  }

  described
}

pub fn puzzle_sheet(board: Board, puzzles: [Puzzle], hardest: Int, seed: Int) -> Text {
  var cards = List<Block>()
  for index, puzzle in puzzles {
    distance = puzzle.solution.size
    title: Block = ["{index + 1}. {grade_of(distance, hardest).name}", count_moves(distance)]
    cards.push(title + framed(board.picture(puzzle.position)))
  }

  has_walls = board.tiling.spots.size < board.height * board.width
  walls = if has_walls { " Walls (#) stay put." } else { "" }
  "SLIDING PUZZLES (seed {seed})\n\n"
    + "A move slides one tile one square into a gap (.).{walls}\n"
    + "Each puzzle shows the fewest moves that reach this goal:\n"
    + layout.grid([framed(board.picture(board.goal))])
    + goal_notes(board)
    + layout.grid(cards)
}

// Begins with a form feed, so that a printer keeps the answers off the puzzles' page.
pub fn answer_page(board: Board, puzzles: [Puzzle]) -> Text {
  var text = "\u{c}\nANSWERS\n"
  for index, puzzle in puzzles {
    steps = describe_all(board, puzzle.position, puzzle.solution)
    text.add("\n" + layout.wrapped_list("{index + 1}.", steps))
  }

  text
}
