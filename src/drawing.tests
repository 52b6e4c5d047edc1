import system { FakeDisk }
import ./fixtures { in_model_form, table_for }
import ./model { Rules }

with Fs, Disk, FileInfo, FileControl = FakeDisk.new()

test "a sampler draws just the positions with a mark, and gives each about the same chance" {
  set_time_limit(120s)

  // Its solvable positions are on each of three pages, and the last page is half padding.
  (goal, rules) = ("1234567.", Rules { goal_labels: ['2', '3', '5', '7'] })
  (table, distance) = (table_for(goal, rules), each(0, 1, 2))
  expected = model.distances(goal, rules).filter_map((position, moves) => {
    if moves % 3 == distance { copy position } else { none }
  })

  var sampler = MarkSampler.new(), rng = random.new(1), draws = Map<Text, Int>()
  for _ in 0..100 * expected.size {
    draws.increment(in_model_form(table.board, sampler.draw(table, distance, edit rng)))
  }

  expect draws.keys().sorted() == expected.sorted()
  expect draws.all((_, count) => 60 <= count <= 140)
}

// These boards are so small that their sheets can always afford the marks, so no sheet tests this.
test "positions from examples are at their distance, and vary with the free tiles" {
  set_time_limit(120s)
  sizes = Map.of_pairs([('H', (1, 2)), ('J', (1, 2)), ('L', (1, 3))])
  (goal, rules, distance) = each(
    (
      "1HH/JJ2/3..",
      Rules { sizes: sizes.filter((label, _) => label != 'L'), goal_labels: ['1'] },
      2,
    ),
    ("123/4#5/67.", Rules { goal_labels: ['1'] }, 10),
    ("1HHJJLLL234..", Rules { sizes, goal_labels: ['1'] }, 2),
  )
  var table = table_for(goal, rules), rng = random.new(1)
  distances = model.distances(goal, rules)
  drawn = List.filled_by(416, _ => position_from_examples(edit table, distance, [], edit rng))
  expect drawn.all(position => distances[in_model_form(table.board, position)] == distance)

  available = table.levels[distance].count
  expect available > 100
  from_hat = model.different_from_hat(available, drawn: drawn.size, sheets: drawn.size)
  expect F64(Set.of(drawn).size) >= 0.75 * from_hat
}
