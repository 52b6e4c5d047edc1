// Follows a table's marks to the goal. One move changes the distance by at most one, so among a
// position's neighbors, the distance modulo three is enough to tell closer from farther.
import ./board { Board }
import ./distances { all_take_fewer, is_true_mark, is_within, played, solves, takes }
import ./marks { Mark, unreachable }
import ./moves { Move, after_move, is_legal, is_move_of, legal_moves, slid }
import ./numbering { Kind }
import ./table_file { BadTable, Table }
import ./tiling { Position }

// A legal move, and the mark of the position that it leads to.
pub data Choice { move: Move, mark: Mark }

spec fn offers_every_move(board: Board, position: [Kind], choices: [Choice]) -> Bool {
  every move: Move {
    is_legal(board, position, move) == choices.map(choice => choice.move).has(move)
  }
}

spec fn are_true_choices(board: Board, position: [Kind], choices: [Choice]) -> Bool {
  every choice in choices {
    is_legal(board, position, choice.move)
      and is_true_mark(board, slid(position, choice.move), choice.mark)
  }
}

pub fn mark_of(edit table: Table, position: [Kind]) -> Mark {
  proved require table.board.is_arrangement(position)
  claim table.follows(old table)
  claim if succeeds and table.is_truthful() { is_true_mark(table.board, position, result) }
  claim never fails BadTable.inconsistent

  table.mark(table.board.place_of(position))
}

fn choices_from(edit table: Table, position: [Kind]) -> List<Choice> {
  proved require table.board.is_arrangement(position)
  claim table.follows(old table)
  claim if succeeds { offers_every_move(table.board, position, result) }
  claim if succeeds and table.is_truthful() { are_true_choices(table.board, position, result) }
  claim never fails BadTable.inconsistent

  options = legal_moves(table.board, position)
  var choices = List<Choice>()
  for done, move in options {
    invariant table.follows(old table) and choices.map(choice => choice.move) == options[..done]

    choices.push(Choice { move, mark: mark_of(edit table, after_move(position, move)) })
  }

  choices
}

fn closer_move(mark: Mark, choices: [Choice]) -> Move? {
  choices.first_where(choice => choice.mark == (mark + 2) % 3)?.move
}

proof fn marks_tell_closer(
  board: Board,
  position: [Kind],
  count: Size,
  mark: Mark,
  choices: [Choice],
) {
  require takes(board, position, count), is_true_mark(board, position, mark)
  require offers_every_move(board, position, choices), are_true_choices(board, position, choices)

  // A neighbor's mark is one lower exactly when it's one move closer.
  claim every choice in choices {
    (choice.mark == (mark + 2) % 3) == takes(board, slid(position, choice.move), count - 1)
  }

  // So there's always a hint, and it leads exactly one move closer.
  claim if not board.is_solved(position) {
    count > 0
      and closer_move(mark, choices) is some(move)
      and is_legal(board, position, move)
      and takes(board, slid(position, move), count - 1)
  }

  distances.true_mark_is_distance(board, position, mark, count)
  prove every choice in choices {
    (choice.mark == (mark + 2) % 3) == takes(board, slid(position, choice.move), count - 1)
  } by {
    distances.one_move_changes_little(board, position, choice.move, count)
    prove every left: Int {
      if takes(board, slid(position, choice.move), left) { choice.mark == left % 3 }
    } by {
      distances.true_mark_is_distance(board, slid(position, choice.move), choice.mark, left)
    }
  }

  if count > 0 { distances.some_move_is_closer(board, position, count) }
}

// Returns a shortest solution, or none if the position can't be solved.
pub fn solve(edit table: Table, start: [Kind]) -> List<Move>? {
  proved require table.board.is_arrangement(start)
  claim table.follows(old table)

  // Whatever the table holds, the moves are legal and end at a solved position.
  claim if succeeds and result is some(steps) { solves(table.board, start, steps) }

  // Given true marks, the solution is a shortest one, and there's none only if no moves would do.
  claim if succeeds and table.is_truthful() {
    if result is some(steps) {
      takes(table.board, start, steps.size)
    } else {
      every steps: List<Move> { not solves(table.board, start, steps) }
    }
  }

  // So its first move, which is the hint, leads exactly one move closer.
  claim if succeeds and table.is_truthful() and result is some(steps) and steps.size > 0 {
    is_legal(table.board, start, steps[0])
      and takes(table.board, slid(start, steps[0]), steps.size - 1)
  }

  // A true table is never accused of contradicting itself.
  claim if table.is_truthful() and all_take_fewer(table.board, table.levels.size) {
    never fails BadTable.inconsistent
  }

  if mark_of(edit table, start) == unreachable {
    prove every steps: List<Move> {
      if solves(table.board, start, steps) { is_within(table.board, start, steps.size) }
    } by {
      distances.no_solution_is_shorter(table.board, start, steps)
    }

    return none
  }

  var position: Position = copy start
  var solution = List<Move>()
  while not table.board.meets_goal(position) {
    invariant table.follows(old table) and table.board.is_arrangement(position)
    invariant played(table.board, start, solution) is some(end) and end == position
    invariant if table.is_truthful() {
      any total: Size {
        takes(table.board, start, total) and takes(table.board, position, total - solution.size)
      }
    }

    // Marks that were sealed wrongly could lead nowhere, or round in a circle.
    if solution.size + 1 >= table.levels.size { fail BadTable.inconsistent }
    mark = mark_of(edit table, position)
    choices = choices_from(edit table, position)
    prove every total: Size {
      if table.is_truthful() and takes(table.board, position, total - solution.size) {
        closer_move(mark, choices) is some(closer)
          and takes(table.board, slid(position, closer), total - solution.size - 1)
      }
    } by {
      marks_tell_closer(table.board, position, total - solution.size, mark, choices)
    }

    move = closer_move(mark, choices) else fail BadTable.inconsistent
    position = after_move(position, move)
    solution.push(move)
  }

  proof distances.first_move_is_closer(table.board, start, solution)
  solution
}

// Returns a move that leads closer, by a tile with this label, or none if they have no such move.
pub fn closer_move_of(edit table: Table, position: [Kind], label: Str) -> Move? {
  proved require table.board.is_arrangement(position)
  claim table.follows(old table)

  // Whatever the table holds, no tile with another label is moved.
  claim if succeeds and result is some(move) { is_move_of(table.board, position, label, move) }

  // Given true marks, it leads exactly one closer, and there's none only if no such move does.
  claim every count: Size {
    if succeeds and table.is_truthful() and takes(table.board, position, count) {
      if result is some(move) {
        takes(table.board, slid(position, move), count - 1)
      } else {
        every move: Move {
          if is_move_of(table.board, position, label, move) {
            not takes(table.board, slid(position, move), count - 1)
          }
        }
      }
    }
  }

  mark = mark_of(edit table, position)
  choices = choices_from(edit table, position)
  prove every count: Size {
    every choice in choices {
      if table.is_truthful() and takes(table.board, position, count) {
        (choice.mark == (mark + 2) % 3)
          == takes(table.board, slid(position, choice.move), count - 1)
      }
    }
  } by {
    marks_tell_closer(table.board, position, count, mark, choices)
  }

  wanted = choices.filter(choice => table.board.labels[position[choice.move.from]] == label)
  closer_move(mark, wanted)
}
