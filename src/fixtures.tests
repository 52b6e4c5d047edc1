// Tables for the tests of other modules, which have to provide a disk.
import io
import ./board { Board }
import ./model { Rules }
import ./numbering { Kind }
import ./search { Survey }
import ./table_file { Table }

pub fn saved_table(board: Board, survey: Survey) -> Table {
  io.save_with("table", add => { _ = table_file.write(board, survey, add) })
  Table.open("table", board)
}

// The goal is in the model's form.
pub fn table_for(goal: Str, rules: Rules = Rules {}) -> Table {
  board = Board.parse(model.board_file(goal, rules))
  saved_table(board, search.explore(board))
}

pub fn in_model_form(board: Board, position: [Kind]) -> Text {
  board.picture(position).join("/").replace(" ", "")
}
