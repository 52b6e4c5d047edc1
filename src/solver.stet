// Follows a table's marks to the goal. One move changes the distance by at most one, so among a
// position's neighbors, the distance modulo three is enough to tell closer from farther.
import random { Rng }
import ./board { Board }
import ./distances { played, takes }
import ./marks { Mark, mark_for, unreachable }
import ./moves { Move, after_move, is_legal, legal_moves, slid }
import ./numbering { Kind, Position }
import ./table_file { BadTable, Table }

// A legal move, and the mark of the position that it leads to.
pub data Choice { move: Move, mark: Mark }

spec fn offers_every_move(board: Board, position: [Kind], choices: [Choice]) -> Bool {
  every move: Move {
    is_legal(board, position, move) == choices.map(choice => choice.move).has(move)
  }
}

fn mark_of(edit table: Table, position: [Kind]) -> Mark {
  proved require table.board.numbering.covers(position)

  table.mark(table.board.numbering.place_of(position))
}

fn choices_from(edit table: Table, position: [Kind]) -> List<Choice> {
  proved require table.board.numbering.covers(position)
  claim if succeeds { offers_every_move(table.board, position, result) }

  legal_moves(table.board, position).map(move => {
    Choice { move, mark: mark_of(edit table, after_move(position, move)) }
  })
}

fn closer_move(mark: Mark, choices: [Choice]) -> Move? {
  choices.first_where(choice => choice.mark == (mark + 2) % 3)?.move
}

// Given true marks, there's always a hint, and it leads exactly one move closer.
pub proof fn hint_is_one_closer(board: Board, position: [Kind], count: Size, choices: [Choice]) {
  require count > 0, takes(board, position, count), offers_every_move(board, position, choices)
  require every choice in choices {
    is_legal(board, position, choice.move) and every left: Int {
      if takes(board, slid(position, choice.move), left) { choice.mark == left % 3 }
    }
  }

  claim closer_move(mark_for(count), choices) is some(move)
    and is_legal(board, position, move)
    and takes(board, slid(position, move), count - 1)

  prove every choice in choices {
    (choice.mark == (count + 2) % 3) == takes(board, slid(position, choice.move), count - 1)
  } by {
    distances.one_move_changes_little(board, position, choice.move, count)
  }

  distances.some_move_is_closer(board, position, count)
}

// Returns a shortest solution, or none if the position can't be solved.
pub fn solve(edit table: Table, start: [Kind]) -> List<Move>? {
  proved require table.board.numbering.covers(start)

  // Whatever the table holds, the moves are legal and end at the goal.
  claim if succeeds and result is some(steps) {
    played(table.board, start, steps) is some(end) and end == table.board.goal
  }

  if mark_of(edit table, start) == unreachable { return none }

  var position: Position = copy start
  var solution = List<Move>()
  while position != table.board.goal {
    invariant played(table.board, start, solution) is some(end) and end == position

    // Marks that were sealed wrongly could lead nowhere, or round in a circle.
    if solution.size + 1 >= table.levels.size { fail BadTable.inconsistent }
    mark = mark_of(edit table, position)
    move = closer_move(mark, choices_from(edit table, position)) else fail BadTable.inconsistent
    position = after_move(position, move)
    solution.push(move)
  }

  solution
}

// Makes random moves that each lead farther from the goal. Returns none at a dead end.
pub fn walk_outward(edit table: Table, distance: Size, edit rng: Rng) -> Position? {
  claim if succeeds and result is some(found) { table.board.numbering.covers(found) }

  var position = copy table.board.goal
  for reached in 1..=distance {
    farther = choices_from(edit table, position).filter(choice => choice.mark == mark_for(reached))
    choice = try rng.choice(farther)
    position = after_move(position, choice.move)
  }

  position
}
