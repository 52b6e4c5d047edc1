// What the commands print.
import ./board { Board }
import ./search { Level }

pub fn count_moves(count: Int) -> Text { count.with_noun("move", "moves") }

pub fn summary(board: Board, levels: [Level]) -> Text {
  solvable = levels.sum(level => Int(level.count))
  "{solvable.with_commas()} of {board.numbering.size().with_commas()} arrangements can be solved. "
    + "The hardest takes {count_moves(levels.size - 1)}.\n"
}

pub fn distances(levels: [Level]) -> Text {
  var text = "\nMoves    Positions\n"
  for distance, level in levels {
    text.add("{"{distance}".pad_start(5)}{level.count.with_commas().pad_start(13)}\n")
  }

  text
}
