// Reads what the commands print as a member of the circle would, and plays it on the model. It uses
// none of the program's code.
import ./model { Direction, Rules }

// On the boards that these tests write, the model's B has a longer label, so that the pictures have
// columns of more than one character.
pub fn spelled(position: Str, rules: Rules = Rules {}) -> Text {
  model.board_file(position, rules).replace("B", "B12")
}

fn unspelled(words: Str) -> Text { words.replace("B12", "B").replace(" ", "") }

pub fn position_in(picture: [Str]) -> Text { picture.map(line => unspelled(line)).join("/") }

// Follows words such as "A left" or "A (row 1, column 4) left". Returns none unless they single out
// one tile, which can slide that way.
pub fn follow(position: Str, words: Str, rules: Rules = Rules {}) -> Text? {
  (tile, some(way)) = words.cut_last(' ') else return none
  var named = List<(Int, Int)>()
  for row, line in position.split('/').list() {
    for column, char in line.char_list() {
      if not model.is_corner(position, row, column, rules) { continue }
      label = spelled("{char}").trim()
      if tile == label or tile == "{label} (row {row + 1}, column {column + 1})" {
        named.push((row, column))
      }
    }
  }

  [(row, column)] = named else return none
  model.slide(position, row, column, try Direction.from_name(way), rules)
}

pub fn follow_all(start: Str, steps: [Text], rules: Rules = Rules {}) -> Text? {
  var position = "{start}"
  for words in steps { position = try follow(position, words, rules) }
  position
}

// The numbered moves that `solve` lists below its first line.
pub fn steps_in(solution: Str) -> List<Text> {
  lines = solution.lines()
  List.filled_by(
    lines.size - 1,
    done => "{lines[done + 1].trim().trim_prefix("{done + 1}. Slide ")}",
  )
}

pub fn moves_text(count: Int) -> Text {
  if count == 1 { "1 move" } else { "{count} moves" }
}

// A framed picture on a sheet, and the two lines above it.
pub data Card { title: Text, moves: Text, position: Text }

// Returns a sheet's cards in reading order. The first is the goal.
pub fn cards_on(sheet: Str, height: Size) -> List<Card> {
  lines = sheet.lines()
  var cards = List<Card>()
  for top in 2..lines.size - 1 {
    if not (lines[top].starts_with("+") and lines[top + 1].starts_with("|")) { continue }
    corners = List.filled_by(lines[top].size, at => at).filter(at => lines[top][at] == '+')
    for pair in corners.chunks(2) {
      (left, right) = (pair[0], pair[1])
      cards.push(Card {
        title: caption_at(lines[top - 2], left),
        moves: caption_at(lines[top - 1], left),
        position: position_in(lines[top + 1..=top + height].map(line => line[left + 1..right])),
      })
    }
  }

  cards
}

fn caption_at(line: Str, column: Size) -> Text { line[column..].cut_text("  ").0 }

// Returns the moves that an answer page lists under each number.
pub fn answers_on(page: Str) -> Map<Text, List<Text>> {
  var answers = Map<Text, List<Text>>()
  for paragraph in page.split_text("\n\n").list()[1..] {
    (number, some(list)) = paragraph.cut(' ') else panic("an answer begins with its number")
    steps = list.words().list().join(" ").replace(", column", "; column")
    answers[number] = steps.split_text(", ").map(step => step.replace(";", ","))
  }

  answers
}

test "words have to single out a tile that can move" {
  expect follow("A.A", "A (row 1, column 3) left") == "AA."
  expect follow("A.B", "B12 left") == "AB."
  expect follow("A.A", each("A left", "A (row 1, column 1) left", "C (row 1, column 3) left"))
    is none
}
