// Draws positions straight from a table's marks, so it doesn't matter whether any moves join them.
import random { Rng }
import ./marks { Mark, count_marks, find_mark, mark_for }
import ./numbering { Position }
import ./search { Level }
import ./table_file { BadTable, Table, marks_per_page }

// For one table. It knows how many places have a mark before each page, once that mark is drawn.
pub type Hat { counts_before: Map<Mark, List<Size>> }

pub fn Hat.new() -> Hat { Hat { counts_before: Map() } }

// Returns a position that has this distance's mark, each with the same chance. Only solving it
// tells whether it's at this very distance.
pub fn Hat.draw(edit self, table: Table, distance: Size, edit rng: Rng) -> Position {
  claim if succeeds { table.board.is_arrangement(result) }

  mark = mark_for(distance)
  counts_before = @counts_before.get_or_insert_by(mark, () => count_before_each_page(table, mark))

  // The header has the total. The pages' own would include the zeros that pad the last one.
  earlier = rng.below(sharing_a_mark(table.levels, distance).sum(at => Int(table.levels[at].count)))
  page = counts_before.partition_point(count => count <= earlier) - 1
  on_page = find_mark(table.page_of_marks(page), mark, earlier - counts_before[page])
    else fail BadTable.inconsistent
  table.board.position_at(page * marks_per_page + on_page)
}

// The work of solving every position that might be drawn for a distance. A draw counts as a move.
pub fn moves_to_solve_all(levels: [Level], distance: Size) -> Int {
  sharing_a_mark(levels, distance).sum(at => levels[at].count * (at + 1))
}

fn sharing_a_mark(levels: [Level], distance: Size) -> List<Int> {
  List.filled_by(levels.size, at => at).filter(at => mark_for(at) == mark_for(distance))
}

fn count_before_each_page(table: Table, mark: Mark) -> List<Size> {
  var counts = List<Size>(), total: Size = 0
  for page in 0..table.board.numbering.size().ceil_div(marks_per_page) {
    counts.push(total)
    total += count_marks(table.page_of_marks(page), mark)
  }

  counts
}
