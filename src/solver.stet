// Follows a table's marks to the goal. One move changes the distance by at most one, so among a
// position's neighbors, the distance modulo three is enough to tell closer from farther.
import random { Rng }
import ./marks { Mark, mark_for, unreachable }
import ./moves { Move, after_move, legal_moves }
import ./numbering { Kind, Position }
import ./table_file { BadTable, Table }

// A legal move, and the mark of the position that it leads to.
data Choice { move: Move, mark: Mark }

fn mark_of(edit table: Table, position: [Kind]) -> Mark {
  proved require table.board.numbering.covers(position)

  table.mark(table.board.numbering.place_of(position))
}

fn choices_from(edit table: Table, position: [Kind]) -> List<Choice> {
  proved require table.board.numbering.covers(position)

  legal_moves(table.board, position).map(move => {
    Choice { move, mark: mark_of(edit table, after_move(position, move)) }
  })
}

fn closer_move(mark: Mark, choices: [Choice]) -> Move? {
  choices.first_where(choice => choice.mark == (mark + 2) % 3)?.move
}

// Returns a shortest solution, or none if the position can't be solved.
pub fn solve(edit table: Table, start: [Kind]) -> List<Move>? {
  proved require table.board.numbering.covers(start)

  if mark_of(edit table, start) == unreachable { return none }

  var position: Position = copy start
  var solution = List<Move>()
  while position != table.board.goal {
    // Marks that were sealed wrongly could lead nowhere, or round in a circle.
    if solution.size + 1 >= table.levels.size { fail BadTable.inconsistent }
    mark = mark_of(edit table, position)
    move = closer_move(mark, choices_from(edit table, position)) else fail BadTable.inconsistent
    position = after_move(position, move)
    solution.push(move)
  }

  solution
}

// Makes random moves that each lead farther from the goal. Returns none at a dead end.
pub fn walk_outward(edit table: Table, distance: Size, edit rng: Rng) -> Position? {
  claim if succeeds and result is some(found) { table.board.numbering.covers(found) }

  var position = copy table.board.goal
  for reached in 1..=distance {
    farther = choices_from(edit table, position).filter(choice => choice.mark == mark_for(reached))
    choice = try rng.choice(farther)
    position = after_move(position, choice.move)
  }

  position
}
