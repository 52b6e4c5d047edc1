import system { FakeDisk }
import ./fixtures { in_model_form, table_for }
import ./model { Rules }

with Fs, Disk, FileInfo, FileControl = FakeDisk.new()

test "a hat holds just the positions with a mark, and gives each about the same chance" {
  set_time_limit(120s)

  // Its solvable positions are on each of three pages, and the last page is half padding.
  (goal, rules) = ("1234567.", Rules { placed: ['2', '3', '5', '7'] })
  (table, distance) = (table_for(goal, rules), each(0, 1, 2))
  expected = model.distances(goal, rules).filter_map((position, moves) => {
    if moves % 3 == distance { copy position } else { none }
  })

  var hat = Hat.new(), rng = random.new(1), draws = Map<Text, Int>()
  for _ in 0..100 * expected.size {
    draws.increment(in_model_form(table.board, hat.draw(table, distance, edit rng)))
  }

  expect draws.keys().sorted() == expected.sorted()
  expect draws.all((_, count) => 60 <= count <= 140)
}
