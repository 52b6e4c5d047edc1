// What the commands print is played on the model.
import random
import server/scenarios { CommandResult, run_command }
import /src/main { advice, hint_about, impossible, no_hint, prints, with_board_built }
import /src/model { Rules }
import /src/printed { follow, follow_all, moves_text, spelled }

// Returns the position that the hint leads to.
fn expect_true_hint(
  hint: CommandResult,
  position: Str,
  distances: Map<Text, Int>,
  rules: Rules,
) -> Text {
  expect hint.exit_code == 0
  lines = hint.stdout.lines().map(line => "{line}")
  (move, outlook) = lines[0].trim_prefix("Slide ").cut_text(". ")
  next = follow(position, move, rules) else panic("'{move}' can't be played on {position}")
  left = distances[position] - 1
  expect distances[next] == left
  expect outlook == if left == 0 { "That solves it." } else { "That leaves {moves_text(left)}." }
  expect printed.position_in(lines[2..].map(line => line[..])) == next
  next
}

fn expect_true_hint_about(tile: Char, position: Str, distances: Map<Text, Int>, rules: Rules) {
  label = spelled("{tile}").trim()
  hint = hint_about(label, position)
  match distances.get(position) {
    none => expect hint == impossible()
    some(0) => expect hint == prints("This position is the goal already.\n")
    some(_) => {
      closer = model.closer_by(position, "{tile}", distances, rules)
      if closer.is_empty() {
        expect hint == no_hint(label)
      } else {
        expect closer.has(expect_true_hint(hint, position, distances, rules))
      }
    }
  }
}

fn expect_true_solution(position: Str, goal: Str, distance: Int, rules: Rules) {
  solution = advice("solve", position).stdout
  expect solution.starts_with("The shortest solution takes {moves_text(distance)}.\n")
  expect printed.steps_in(solution).size == distance
  expect follow_all(position, printed.steps_in(solution), rules) is some(end)
    and model.is_solved(end, goal, rules)
}

// Tries the hardest position, some other solvable ones, and some that are set out at random.
fn expect_true_advice(goal: Str, seed: Int, rules: Rules = Rules {}) {
  distances = model.distances(goal, rules)
  solvable = distances.keys()
  var rng = random.new(seed), positions = copy solvable.last_items(1)
  for _ in 0..3 {
    positions.push(solvable[rng.below(solvable.size)])
    positions.push(model.shuffled(goal, edit rng, rules))
  }

  with_board_built(spelled(goal, rules), () => {
    for position in positions {
      match distances.get(position) {
        none => expect advice("hint", position) == advice("solve", position) == impossible()
        some(0) => expect advice("hint", position) == prints("This position is the goal already.\n")
        some(distance) => {
          _ = expect_true_hint(advice("hint", position), position, distances, rules)
          expect_true_solution(position, goal, distance, rules)
        }
      }

      for tile in Set.of(model.pieces_in(goal, rules).filter(piece => piece != '.')) {
        expect_true_hint_about(tile, position, distances, rules)
      }
    }
  })
}

fn expect_true_sheet(goal: Str, count: Int, seed: Int, rules: Rules = Rules {}) {
  distances = model.distances(goal, rules)
  hardest = distances.values().max() else panic("the goal is always reached")
  with_board_built(spelled(goal, rules), () => {
    result = run_command("sheet board table --answers --count {count} --seed {seed}")
    expect result.exit_code == if hardest == 0 { 1 } else { 0 }
    if hardest == 0 { return }

    (sheet, some(answer_page)) = result.stdout.cut('\u{c}') else panic("the answers begin a page")
    cards = printed.cards_on(sheet, height: goal.count("/") + 1)
    answers = printed.answers_on(answer_page)
    expect cards[0].position == goal
    expect cards.size - 1
      == answers.size
      == min(count, distances.count((_, distance) => distance > 0))
    expect Set.of(cards.map(card => card.position)).size == cards.size
    for number in 1..cards.size {
      card = cards[number]
      distance = distances[card.position]
      grade = ["easy", "medium", "hard", "expert"][(4 * distance - 1) / hardest]
      expect (card.title, card.moves) == ("{number}. {grade}", moves_text(distance))
      expect answers["{number}."].size == distance
      expect follow_all(card.position, answers["{number}."], rules) is some(end)
        and model.is_solved(end, goal, rules)
    }
  })
}

test "printed hints and solutions can be played, and are the shortest" (seed: Int) with scenarios {
  set_time_limit(120s)
  expect_true_advice(model.drawn_goal(seed, limit: 1000), seed)
}

test "a printed sheet is true, and its answers can be played" (seed: Int, count: u8)
    with scenarios {
  set_time_limit(120s)
  expect_true_sheet(model.drawn_goal(seed, limit: 1000), 1 + count % 20, seed)
}

test "hints and solutions are true on boards with rules" (seed: Int) with scenarios {
  set_time_limit(120s)
  (goal, rules) = model.drawn_game(seed, limit: 1000)
  expect_true_advice(goal, seed, rules)
}

test "sheets are true on boards with rules" (seed: Int, count: u8) with scenarios {
  set_time_limit(120s)
  (goal, rules) = model.drawn_game(seed, limit: 1000)
  expect_true_sheet(goal, 1 + count % 20, seed, rules)
}

test "a yard with walls and look-alikes gets true advice" with scenarios {
  expect_true_advice("AA#B/A..B/#CB#", seed: 1)
}

test "a yard with walls and look-alikes gets a true sheet of the largest size" with scenarios {
  expect_true_sheet("AA#B/A..B/#CB#", count: 100, seed: 1)
}
